// Work on its way down the line.
import calls { Seen }
import codec
import unicode
import server/backend { ServerZone, Tx, User }
import ../share/calendars
import ../share/calendars { Counting }
import ../share/days
import ../share/days { Day }
import ../share/leaving
import ./access
import ./account
import ./chains { Chain, Part, Place, Plan, ReviewDays, Title }
import ./deadlines
import ./history
import ./holidays
import ./mornings
import ./parts
import ./parts { Version }
import ./rules
import ./state { database, Note, State }

// A chain is saved and drawn whole, so it mustn't grow without end.
const max_parts = 200

// What's being asked for, and of whom.
pub data Request { title: Title, brief: Note, holder_id: Text }

pub data Colleague { key id: Text, name: Text }

// The people who can be given a part of the work at `below`, or with none, new work.
export query colleagues(user: User, below: Place?) -> List<Colleague> {
  db = database.state()
  var people = database.members().list().items.filter(it => not it.disabled and it.id != user.id)
  if below is some(place) {
    chain = access.chain_for(db, user, place, :open)
    people.retain(person => not chain.is_above(place.number, person.id))
  } else {
    access.check_may_assign(user.role)
  }

  people
    .map(person => Colleague { id: person.id, name: account.name_of(db, person.id) })
    .sorted_by(colleague => unicode.lower(colleague.name))
}

// Starts a chain, and returns its id.
export mutation assign(
  edit db: State,
  edit tx: Tx,
  zone: ServerZone,
  request: Request,
  plan: Plan,
  counting: Counting,
) -> Text {
  claim if succeeds {
    is_active(old tx, request.holder_id)
      and was_given(db, Place { chain_id: result, number: 0 }, request, days.at(old tx.now, zone))
  }

  // New work never starts out late.
  claim if succeeds {
    db.chains.row(result) is some(saved) and deadlines.due(saved, 0) >= days.at(old tx.now, zone)
  }

  // It counts the days that were asked for, with the holidays that the office has now.
  claim if succeeds {
    db.chains.row(result) is some(saved) and every day: Int {
      calendars.works_on(saved.calendar, day)
        == (counting is :calendar_days or holidays.is_open_on(old db, day))
    }
  }

  access.check_may_assign(tx.role)
  check_is_available(tx, request.holder_id)
  if request.holder_id == tx.user_id {
    fail calls.invalid("You can't assign work to yourself.", field: "holder_id")
  }

  today = days.at(tx.now, zone)
  calendar = calendars.for_new_work(counting, holidays.of_office(db))
  chain = Chain { director_id: tx.user_id, plan, parts: [new_part(none, request, today)], calendar }
  check_not_past(deadlines.of(chain)[0], today)

  // An id from `tx` starts with a counter, which would tell people how much other work there is.
  id = codec.hex(Random.bytes(10))
  db.chains.insert(id, chain)
  history.record(edit db, edit tx, Place { chain_id: id, number: 0 }, :handed_down, request.brief)
  id
}

// Adds a part below the one at `place`, and returns where it is. The first part that someone hands
// down sets their review days, and the later ones have to agree. It may start out late.
export mutation hand_down(
  user: User,
  edit db: State,
  edit tx: Tx,
  zone: ServerZone,
  place: Place,
  request: Request,
  review_days: ReviewDays,
) -> Place {
  claim if succeeds {
    is_active(old tx, request.holder_id)
      and was_given(db, result, request, days.at(old tx.now, zone))
  }

  // Work never goes back up the line, where someone would end up reviewing what they'd done.
  claim if succeeds {
    (old db).chains.row(place.chain_id) is some(earlier)
      and request.holder_id != user.id
      and not earlier.has_in_line_above(place.number, request.holder_id)
  }

  // `State.invariants` shows that the condition here is always met.
  claim if succeeds and rules.is_orderly((old db).chains.row(place.chain_id)) {
    mornings.are_kept(old db, db, place.chain_id, days.at(old tx.now, zone))
  }

  var chain = access.chain_for(db, user, place, :hand_down)
  spec earlier = chain
  check_is_available(tx, request.holder_id)
  check_fits(chain, place.number, request.holder_id, review_days)

  (today, number) = (days.at(tx.now, zone), chain.parts.size)
  chain.parts[place.number].review_days = review_days
  chain.parts.push(new_part(place.number, request, today))
  prove every other, part in earlier.parts {
    if rules.is_orderly(earlier) and part.status.is_in_hand() {
      deadlines.due(chain, other) == deadlines.due(earlier, other)
    }
  } by {
    moves_no_work_in_hand(earlier, chain, other)
  }

  db.chains.put(place.chain_id, chain)

  below = Place { ..place, number }
  history.record(edit db, edit tx, below, :handed_down, request.brief)
  below
}

// A first part sets someone's review days, but then nothing else below them is being worked on.
proof fn moves_no_work_in_hand(earlier: Chain, later: Chain, number: Size) {
  require number < earlier.parts.size <= later.parts.size and later.plan == earlier.plan
  require later.calendar == earlier.calendar
  require every i, part in earlier.parts {
    later.parts[i].parent == part.parent
      and (later.parts[i].review_days == part.review_days or not earlier.has_delegated(i))
  }

  decreases number
  claim if rules.is_orderly(earlier) and earlier.parts[number].status.is_in_hand() {
    deadlines.due(later, number) == deadlines.due(earlier, number)
  }

  if earlier.parts[number].parent is some(parent) { moves_no_work_in_hand(earlier, later, parent) }
}

spec fn is_active(tx: Tx, person_id: Str) -> Bool {
  tx.members.get(person_id) is some(member) and not member.disabled
}

// The part at `place` went today to the person who was asked for, and they answer for no day yet.
spec fn was_given(db: State, place: Place, request: Request, today: Int) -> Bool {
  db.chains.row(place.chain_id) is some(chain)
    and chain.parts.get(place.number) is some(part)
    and part.holder_id == request.holder_id
    and part.handed_on == today
    and mornings.are_none(part, today)
}

// The people further down are told too, but the note is only for this part's holder.
export mutation take_back(
  user: User,
  edit db: State,
  edit tx: Tx,
  seen: Seen<Version>,
  note: Note,
) {
  claim if succeeds {
    every today: Int {
      mornings.are_kept(old db, db, seen.value.place.chain_id, today)
    }
  }

  place = seen.value.place
  earlier = parts.chain_as_seen(db, user, seen, :take_back)
  var chain = copy earlier
  chain.take_back(place.number)
  proof deadlines.stay_the_same(earlier, chain)
  for number, part in chain.parts {
    invariant history.is_added_to_by(old db, db, tx.user_id)

    if part.status == earlier.parts[number].status { continue }
    text: Note = if number == place.number { note } else { "" }
    history.record(edit db, edit tx, Place { ..place, number }, :taken_back, text)
  }

  db.chains.put(place.chain_id, chain)
}

fn new_part(parent: Size?, request: Request, today: Day) -> Part {
  Part { parent, title: request.title, holder_id: request.holder_id, handed_on: today }
}

fn check_fits(chain: Chain, parent: Size, holder_id: Str, review_days: ReviewDays) {
  above = chain.parts[parent]
  if holder_id == above.holder_id or chain.is_above(parent, holder_id) {
    fail calls.invalid("A part can't go to you, or to anyone above you.", field: "holder_id")
  }

  if chain.has_delegated(parent) and review_days != above.review_days {
    fail calls.invalid(
      "You've already reserved {days.count(above.review_days)} to review the parts of this work."
    )
  }

  if chain.parts.size >= max_parts {
    fail calls.invalid("One piece of work can't have more than {max_parts} parts.")
  }
}

fn check_is_available(tx: Tx, holder_id: Str) {
  if leaving.has_left(tx.members, holder_id) {
    fail calls.invalid("That person has no active account.", field: "holder_id")
  }
}

fn check_not_past(due: Day, today: Day) {
  if due < today {
    fail calls.invalid("That would make it due on {days.label(due, today)}, which has passed.")
  }
}
