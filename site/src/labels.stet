// Small pieces that several screens show.
import ../../share/calendars { Calendar }
import ../../share/outline { Card }
import ../../share/status { Status }

pub table status_name(state: Status) -> Str {
  :working      => "In progress"
  :returned     => "Returned"
  :submitted(_) => "Submitted"
  :accepted(_)  => "Accepted"
  :taken_back   => "Taken back"
}

table status_tone(state: Status) -> Literal {
  :returned               => "warning"
  :submitted(_)           => "primary"
  :accepted(_)            => "success"
  :working or :taken_back => ""
}

pub view StatusBadges(status: Status, days_late: Int, calendar: Calendar) {
  <span class="badge {status_tone(status)}">{status_name(status)}</span>
  if days_late > 0 {
    <span class="badge" class.danger={status.is_in_hand()}>"{calendar.count(days_late)} late"</span>
  }
}

// How many of a part's late days are its holder's. There's nothing to say if they all are.
pub fn own_share(card: Card) -> Text? {
  if card.own_days == card.days_late { return none }
  if card.own_days == 0 { "none" } else { "{card.own_days}" }
}

pub view OwnDays(card: Card, names_holder: Bool = false) {
  share = own_share(card) else return

  <small class="own-days">
    if names_holder { "{card.holder.name} answers" } else { "Answers" }
    " for {share} of {card.days_late.with_noun("late day", "late days")}"
  </small>
}

// A part's title, which is a link for those who may open it.
pub view PartLink(chain_id: Str, card: Card) {
  if card.may_open {
    <a href="/work/{chain_id}/{card.number}">{card.title}</a>
  } else {
    <span>{card.title}</span>
  }
}
