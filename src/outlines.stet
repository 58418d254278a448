// What everyone in a chain may see of it: its titles, people, deadlines and progress.
import server/backend { Now, ServerZone, User }
import ../share/days
import ../share/days { Day }
import ../share/status { Status }
import ./access
import ./account
import ./chains { Chain, Place }
import ./deadlines
import ./state { State }

// One person's step in the line. `due` is their own deadline, or the final date for the director.
pub data Level { name: Text, is_me: Bool, due: Day, review_days: Int }

pub data Card {
  key number: Size,
  parent: Size?,
  title: Text,
  holder: Level,
  handed_on: Day,
  status: Status,
  may_open: Bool,
}

pub data Outline { key chain_id: Text, today: Day, director: Level, cards: List<Card> }

export query around(user: User, db: State, now: Now, zone: ServerZone, place: Place) -> Outline {
  chain = access.chain_for(db, user, place, :open)
  outline_of(db, user, place.chain_id, chain, days.at(now, zone))
}

pub fn outline_of(db: State, user: User, chain_id: Str, chain: Chain, today: Day) -> Outline {
  // The rule about deadlines holds among the figures that the page is sent.
  claim every card in result.cards {
    above = if card.parent is some(parent) { result.cards[parent].holder } else { result.director }
    card.holder.due == above.due - above.review_days
  }

  due = deadlines.of(chain)
  cards = List.filled_by(chain.parts.size, number => {
    part = chain.parts[number]
    Card {
      number,
      parent: part.parent,
      title: part.title,
      holder: level(db, user, part.holder_id, due[number], part.review_days),
      handed_on: part.handed_on,
      status: part.status,
      may_open: access.refusal(chain, number, user, :open) is none,
    }
  })

  needed_by = chain.plan.needed_by.day_number()
  director = level(db, user, chain.director_id, needed_by, chain.plan.review_days)
  Outline { chain_id, today, director, cards }
}

fn level(db: State, user: User, person_id: Str, due: Day, review_days: Int) -> Level {
  Level { name: account.name_of(db, person_id), is_me: person_id == user.id, due, review_days }
}
