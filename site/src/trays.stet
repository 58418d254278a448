// The four trays on someone's desk. Each unfinished part that they hold, or asked for, is in one.
import avatar { Avatar }
import ../../share/days
import ../../share/days { Day }
import ../../share/outline { Card, Outline }
import ../../share/status { Status }
import ./labels { OwnDays }

pub table Tray | title: Str    | when_empty: Str {
  to_do        | "To do"       | "Nobody is waiting for anything from you."
  to_review    | "To review"   | "Nothing has come back for you to review."
  handed_down  | "Handed down" | "You aren't waiting for anyone."
  sent_up      | "Sent up"     | "None of your results is waiting to be reviewed."
}

table tray_for(state: Status, is_holder: Bool, is_asker: Bool) -> Tray? {
  :working or :returned | true | _    => :to_do
  :working or :returned | _    | true => :handed_down
  :submitted(_)         | true | _    => :sent_up
  :submitted(_)         | _    | true => :to_review
  _                     | _    | _    => none
}

data Slip {
  chain_id: Text,
  card: Card,
  person: Text,
  about: Text,
  due: Day,
  today: Day,
  days_left: Int,
  countdown: Text,
}

// The most urgent comes first.
fn slips_in(tray: Tray, chains: [Outline]) -> List<Slip> {
  var slips = List<Slip>()
  for chain in chains {
    for card in chain.cards {
      if tray_for(card.status, card.holder.is_me, chain.asker(card).is_me) == tray {
        slips.push(slip_of(chain, card))
      }
    }
  }

  slips.sorted_by(slip => (slip.due, slip.card.title[..]))
}

fn slip_of(chain: Outline, card: Card) -> Slip {
  asker = chain.asker(card)
  person = if card.holder.is_me { asker.name } else { card.holder.name }
  var about: List<Text> = [if card.holder.is_me { "For {person}" } else { "From {person}" }]
  if card.parent is not none { about.push(chain.cards[0].title) }

  below = chain.parts_of(card.number).filter(part => part.status is not :taken_back)
  if card.status.is_in_hand() and not below.is_empty() {
    accepted = below.count(part => part.status is :accepted(_))
    about.push("{accepted} of {below.size.with_noun("part", "parts")} accepted")
  }

  // Once a result is in, what's due is its review.
  due = if card.status.is_in_hand() { card.holder.due } else { asker.due }
  days_left =
    chain.calendar.days_between(chain.today, due) - chain.calendar.days_between(due, chain.today)
  Slip {
    chain_id: chain.chain_id,
    card,
    person,
    about: about.join(" · "),
    due,
    today: chain.today,
    days_left,
    countdown: countdown(chain, due, days_left),
  }
}

pub view TrayCard(tray: Tray, chains: List<Outline>) {
  live slips = slips_in(tray, chains)

  <div class="card tray tray-{tray.name}">
    <h2>"{tray.title} " <span class="badge">{@slips.size}</span></h2>
    if @slips.is_empty() { <p class="muted">{tray.when_empty}</p> }
    <ul>
      for slip in @slips key (slip.chain_id, slip.card.number) { <SlipRow slip={slip}/> }
    </ul>
  </div>
}

view SlipRow(slip: Slip) {
  <li>
    <Avatar name={slip.person}/>
    <div>
      <span>
        <a href="/work/{slip.chain_id}/{slip.card.number}">{slip.card.title}</a>
        if slip.card.status is :returned { " " <span class="badge warning">"Returned"</span> }
      </span>
      <small class="about muted">{slip.about}</small>
      <OwnDays card={slip.card} names_holder={true}/>
    </div>
    <div class="when">
      <strong class.danger={slip.days_left < 0} class.warning={0 <= slip.days_left <= 1}>
        {slip.countdown}
      </strong>
      <small class="muted">
        if slip.card.status.is_in_hand() { "Due " } else { "Review by " }
        {days.label(slip.due, slip.today)}
      </small>
    </div>
  </li>
}

fn countdown(chain: Outline, due: Day, days_left: Int) -> Text {
  if days_left > 0 { return "{chain.calendar.count(days_left)} left" }
  if days_left < 0 { return "{chain.calendar.count(-days_left)} late" }
  if due == chain.today { "Today" } else { "Due now" }
}
