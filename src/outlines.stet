// What everyone in a chain may see of it: its titles, people, deadlines and progress.
import server/backend { Now, ServerZone, User }
import ../share/days
import ../share/days { Day }
import ../share/outline { Card, Level, Outline }
import ./access
import ./account
import ./chains { Chain, Place }
import ./deadlines
import ./review_time
import ./state { State }

export query around(user: User, db: State, now: Now, zone: ServerZone, place: Place) -> Outline {
  chain = access.chain_for(db, user, place, :open)
  outline_of(db, user, place.chain_id, chain, days.at(now, zone))
}

pub fn outline_of(db: State, user: User, chain_id: Str, chain: Chain, today: Day) -> Outline {
  // The rule about deadlines holds among the figures that the page is sent.
  claim every card in result.cards {
    above = if card.parent is some(parent) { result.cards[parent].holder } else { result.director }
    card.holder.due == above.due - above.review_days and card.holder.due < above.due
  }

  // Those figures start from the final date and the review days that were saved.
  claim result.director.due == chain.plan.needed_by.day_number()
  claim result.director.review_days == chain.plan.review_days
  claim every number, part in chain.parts {
    result.cards[number].parent == part.parent
      and result.cards[number].holder.review_days == part.review_days
  }

  due = deadlines.of(chain)
  late = List.filled_by(
    chain.parts.size,
    number => review_time.days_late(chain.parts[number].status, due[number], today),
  )

  cards = List.filled_by(chain.parts.size, number => {
    part = chain.parts[number]
    Card {
      number,
      parent: part.parent,
      title: part.title,
      holder: level_of(db, user, chain, late, number, due[number]),
      handed_on: part.handed_on,
      status: part.status,
      days_late: late[number],
      may_open: access.refusal(chain, number, user, :open) is none,
    }
  })

  director = level_of(db, user, chain, late, none, chain.plan.needed_by.day_number())
  Outline { chain_id, today, director, cards }
}

fn level_of(db: State, user: User, chain: Chain, late: [Int], level: Size?, due: Day) -> Level {
  (person_id, review_days) = match level {
    some(number) => (chain.parts[number].holder_id, chain.parts[number].review_days)
    none => (chain.director_id, chain.plan.review_days)
  }

  Level {
    name: account.name_of(db, person_id),
    is_me: person_id == user.id,
    due,
    review_days,
    has_delegated: level.map(number => chain.has_delegated(number)) else true,
    days_lost: review_time.days_lost(chain, late, level, review_days),
    causes: review_time.causes(chain, late, level),
    may_reschedule: access.may_reschedule(chain, level, user),
  }
}
