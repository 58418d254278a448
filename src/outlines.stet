// What everyone in a chain may see of it: its titles, people, deadlines and progress.
import time
import server/backend { Now, Request, ServerZone, User }
import server/members { Members }
import server/saved_state { Store }
import ../share/days
import ../share/days { Day }
import ../share/leaving
import ../share/leaving { is_gone }
import ../share/outline { Card, Level, Outline }
import ./access
import ./account
import ./chains { Chain, Place }
import ./deadlines
import ./own_days
import ./review_time
import ./state { database, State }

export query around(
  user: User,
  request: Request,
  now: Now,
  zone: ServerZone,
  place: Place,
) -> Outline {
  // It sends what `outline_around` makes of the work and the accounts that the store has now.
  claim if succeeds {
    last Store<State>.state() returned saved
      and last Store<State>.members() returned members
      and any outline_around(db, accounts, reader, at, office, asked) returned shown {
        identical(db, saved.value)
          and identical(accounts, members.value)
          and identical((shown, reader, at, office, asked), (result, user, now, zone, place))
      }
  }

  accounts = database.members()
  database.read(request, db => outline_around(db, accounts, user, now, zone, place))
}

pub fn outline_around(
  db: State,
  accounts: Members,
  user: User,
  now: Now,
  zone: ServerZone,
  place: Place,
) -> Outline {
  claim if succeeds {
    result.chain_id == place.chain_id and is_current(db, accounts, user, days.at(now, zone), result)
  }

  chain = access.chain_for(db, user, place, :open)
  outline_of(db, accounts, user, place.chain_id, chain, days.at(now, zone))
}

// Whether this is today's outline of a saved chain that the user is in.
pub spec fn is_current(
  db: State,
  accounts: Members,
  user: User,
  today: time.DayNumber,
  shown: Outline,
) -> Bool {
  db.chains.row(shown.chain_id) is some(saved)
    and saved.has_in_it(user.id)
    and shown == outline_of(db, accounts, user, shown.chain_id, saved, today)
}

pub fn outline_of(
  db: State,
  accounts: Members,
  user: User,
  chain_id: Str,
  chain: Chain,
  today: Day,
) -> Outline {
  // The rule about deadlines holds among the figures that the page is sent.
  claim every card in result.cards {
    above = if card.parent is some(parent) { result.cards[parent].holder } else { result.director }
    deadlines.leaves_exactly(chain.calendar, card.holder.due, above.review_days, above.due)
      and card.holder.due < above.due
  }

  // Those figures start from the final date, the review days and the holidays that were saved.
  claim result.calendar == chain.calendar
  claim result.director.due == chain.plan.needed_by.day_number()
  claim result.director.review_days == chain.plan.review_days
  claim every number, part in chain.parts {
    result.cards[number].parent == part.parent
      and result.cards[number].holder.review_days == part.review_days
  }

  // There's a card for each part, which has its title and status, and says how late it is today.
  claim result.chain_id == chain_id and result.today == today
  claim result.cards.size == chain.parts.size
  claim every number, part in chain.parts {
    card = result.cards[number]
    card.number == number
      and card.title == part.title
      and card.status == part.status
      and card.holder.due == deadlines.due(chain, number)
      and card.days_late
        == review_time.lateness(chain.calendar, part.status, card.holder.due, today)
  }

  // It also says how many of those days its holder answers for, and when they were last given it.
  claim every number, part in chain.parts {
    card = result.cards[number]
    card.own_days == own_days.answered_for(chain.calendar, part, card.holder.due, today)
      and 0 <= card.own_days <= card.days_late
      and card.handed_on == part.handed_on
      and card.returned_on == part.returned_on
  }

  // Each person's loss and its causes follow from those days late, and are shown under their name.
  claim shows_loss(chain, result.cards, none, result.director)
  claim every number, card in result.cards { shows_loss(chain, result.cards, number, card.holder) }
  claim is_for(db, user, chain.director_id, result.director)
  claim every number, part in chain.parts {
    is_for(db, user, part.holder_id, result.cards[number].holder)
  }

  // The page only draws the review days of those who have delegated, so nobody's are left out.
  claim result.director.has_delegated
  claim every number, card in result.cards {
    card.holder.has_delegated
      == any part in chain.parts { part.parent == number and part.status is not :taken_back }
  }

  claim result.director.has_left == is_gone(accounts, chain.director_id)
  claim every number, part in chain.parts {
    result.cards[number].holder.has_left == is_gone(accounts, part.holder_id)
  }

  // A part is called stuck just when it's still to be done by someone with no account to sign in
  // to, unless the work is on nobody's desk.
  claim every number, part in chain.parts {
    leaving.is_stuck(result, result.cards[number])
      == (part.status is :working | :returned
        and is_gone(accounts, part.holder_id)
        and not leaving.is_shelved(result))
  }

  due = deadlines.of(chain)
  late = List.filled_by(
    chain.parts.size,
    number => review_time.days_late(chain.calendar, chain.parts[number].status, due[number], today),
  )

  cards = List.filled_by(chain.parts.size, number => {
    part = chain.parts[number]
    Card {
      number,
      parent: part.parent,
      title: part.title,
      holder: level_of(db, accounts, user, chain, late, number, due[number]),
      handed_on: part.handed_on,
      returned_on: part.returned_on,
      status: part.status,
      days_late: late[number],
      own_days: own_days.count(chain.calendar, part, due[number], today),
      may_open: access.refusal(chain, number, user, :open) is none,
    }
  })

  director = level_of(db, accounts, user, chain, late, none, chain.plan.needed_by.day_number())
  Outline { chain_id, today, calendar: chain.calendar, director, cards }
}

spec fn is_for(db: State, user: User, person_id: Str, shown: Level) -> Bool {
  shown.name == (db.names.row(person_id) else "") and shown.is_me == (person_id == user.id)
}

// They've lost as many days as their latest part is late, up to all of them, and the causes are
// just the parts that are to blame.
spec fn shows_loss(chain: Chain, cards: [Card], level: Size?, shown: Level) -> Bool {
  (lost, late) = (shown.days_lost, cards.map(card => card.days_late))
  0 <= lost <= shown.review_days
    and every card in cards {
      card.parent != level or lost >= min(card.days_late, shown.review_days)
    }
    and (lost == 0 or any card in cards { card.parent == level and card.days_late >= lost })
    and every number: Size {
      shown.causes.has(number) == review_time.is_to_blame(chain, late, level, number)
    }
}

fn level_of(
  db: State,
  accounts: Members,
  user: User,
  chain: Chain,
  late: [Int],
  level: Size?,
  due: Day,
) -> Level {
  (person_id, review_days) = match level {
    some(number) => (chain.parts[number].holder_id, chain.parts[number].review_days)
    none => (chain.director_id, chain.plan.review_days)
  }

  Level {
    name: account.name_of(db, person_id),
    is_me: person_id == user.id,
    has_left: leaving.has_left(accounts, person_id),
    due,
    review_days,
    has_delegated: level.map(number => chain.has_delegated(number)) else true,
    days_lost: review_time.days_lost(chain, late, level, review_days),
    causes: review_time.causes(chain, late, level),
    may_reschedule: access.may_reschedule(chain, level, user),
  }
}
