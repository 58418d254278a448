// Shows what has become of the days that someone reserved for review.
import icons { Icon }
import ../../share/days
import ../../share/outline { Card, Level, Outline }
import ./labels { own_share, PartLink }

// A block for each reserved day. Those that are lost are marked.
pub view ReviewMeter(level: Level) {
  <div class="meter">
    <span class="blocks" aria-hidden="true">
      for day in 0..level.review_days { <span class.lost={day < level.days_lost}></span> }
    </span>
    if level.days_lost > 0 {
      <small class="danger">"{level.days_lost} of {reserved(level)} lost"</small>
    } else {
      <small class="muted">{reserved(level)}</small>
    }
  </div>
}

fn reserved(level: Level) -> Text { level.review_days.with_noun("review day", "review days") }

// Says who is losing review time, and which late parts are the cause.
pub view Squeeze(chain: Outline, level: Level, names_the_work: Bool = false) {
  <div class="squeeze">
    <Icon name={icons.hourglass}/>
    <div>
      <strong>
        if level.is_me { "You've" } else { "{level.name} has" }
        " lost {level.days_lost} of {reserved(level)}"
        if names_the_work { " on “{chain.cards[0].title}”" }
      </strong>
      for number in level.causes {
        cause = chain.cards[number]
        <p>
          <PartLink chain_id={chain.chain_id} card={cause}/>
          {delay(chain, cause)}
        </p>
      }
    </div>
  </div>
}

// The rest of a notice, after the part's title.
fn delay(chain: Outline, card: Card) -> Text {
  verb = if card.status.is_in_hand() { "is" } else { "came in" }
  how_late = "{verb} {chain.calendar.count(card.days_late)} late"
  share = own_share(card) else return ", from {card.holder.name}, {how_late}."
  gave_it = if card.returned_on is none { "handed it down" } else { "returned it" }
  given_on = days.label(card.returned_on else card.handed_on, chain.today)
  " {how_late}. {chain.asker(card).name} {gave_it} on {given_on}. {card.holder.name} answers for {share} of those days."
}
