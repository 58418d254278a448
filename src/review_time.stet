// Whose review time is being eaten, and by what. Someone's review days come straight after their
// parts' deadline, and they lose each one that begins while a part is still out.
//
// A `level` here is a part's number, for its holder's review, or none for the director's.
import ../share/calendars
import ../share/calendars { Calendar, counted }
import ../share/days { Day }
import ../share/status { Status }
import ./chains { Chain }

// How late a part is, as NOTES.md defines it.
pub spec fn lateness(calendar: Calendar, status: Status, due: Int, today: Int) -> Int {
  match status {
    // A return doesn't restart the count.
    :working | :returned => counted(calendar, due, today)

    // A result is judged by its deadline then or its deadline now, whichever is kinder.
    :submitted(came) | :accepted(came) =>
      min(counted(calendar, came.due_then, came.day), counted(calendar, due, came.day))
    :taken_back => 0
  }
}

pub fn days_late(calendar: Calendar, status: Status, due: Day, today: Day) -> Int {
  claim result == lateness(calendar, status, due, today)
  claim result >= 0

  // It isn't late until the first working day after its deadline begins, and then it is.
  claim if status.is_in_hand() {
    (result > 0) == any day in due + 1..=today { calendars.works_on(calendar, day) }
  }

  // A result is never called later than it was on the day that it came in. So nobody who delivered
  // on time is called late, however their deadline is moved afterward.
  claim if status is :submitted(came) | :accepted(came) {
    result <= counted(calendar, came.due_then, came.day)
  }

  match status {
    :working | :returned => calendar.days_between(due, today)
    :submitted(delivery) | :accepted(delivery) =>
      calendar.days_between(max(due, delivery.due_then), delivery.day)
    :taken_back => 0
  }
}

// `late` has how many days late each part is.
pub fn days_lost(chain: Chain, late: [Int], level: Size?, reserved: Size) -> Int {
  require late.size == chain.parts.size
  claim 0 <= result <= reserved

  // Nobody's loss is hidden: each late part costs them a day for a day, until they've none left.
  claim every number, part in chain.parts {
    if part.parent == level { result >= min(late[number], reserved) }
  }

  // Nor is it overstated, as it would be if two parts' delays were added up.
  claim result == 0
    or any number, part in chain.parts { part.parent == level and late[number] >= result }

  var lost = 0
  for number, part in chain.parts {
    if part.parent == level { lost = max(lost, min(late[number], reserved)) }
  }

  lost
}

spec fn is_overdue(chain: Chain, late: [Int], number: Size) -> Bool {
  chain.parts.get(number)?.status is some(:working | :returned) and (late.get(number) else 0) > 0
}

// Whether this part is `top`, or is joined to it by parts that are all overdue, itself included.
spec fn holds_up(chain: Chain, late: [Int], number: Size, top: Size) -> Bool {
  decreases number

  number == top
    or (is_overdue(chain, late, number)
      and chain.parts[number].parent is some(parent)
      and holds_up(chain, late, parent, top))
}

spec fn is_waiting(chain: Chain, late: [Int], number: Size) -> Bool {
  any below, part in chain.parts { part.parent == number and is_overdue(chain, late, below) }
}

// A part is to blame if it holds up one of the level's late parts, and isn't waiting for another.
pub spec fn is_to_blame(chain: Chain, late: [Int], level: Size?, number: Size) -> Bool {
  not is_waiting(chain, late, number) and any top, part in chain.parts {
    part.parent == level and (late.get(top) else 0) > 0 and holds_up(chain, late, number, top)
  }
}

// The late parts that are behind a level's lost days. One that's only waiting for a late part of
// its own isn't blamed, and that part is listed instead.
pub fn causes(chain: Chain, late: [Int], level: Size?) -> List<Size> {
  require late.size == chain.parts.size
  claim every number: Size {
    result.has(number) == is_to_blame(chain, late, level, number)
  }

  late_parts(chain, late, level).flat_map(number => blamed_for(chain, late, number))
}

// The parts to blame for this late one: itself, or else those to blame for the ones that it awaits.
fn blamed_for(chain: Chain, late: [Int], number: Size) -> List<Size> {
  require late.size == chain.parts.size and number < late.size
  decreases late.size - number
  claim terminates
  claim every found: Size {
    result.has(found)
      == (holds_up(chain, late, found, number) and not is_waiting(chain, late, found))
  }

  prove every found: Size {
    holds_up(chain, late, found, number)
      == (found == number or holds_up_a_part_of(chain, late, found, number))
  } by {
    holds_up_from_above(chain, late, found, number)
  }

  awaited = late_parts(chain, late, number).filter(below => chain.parts[below].status.is_in_hand())
  if awaited.is_empty() { return [number] }

  var blamed = List<Size>()
  for done, below in awaited {
    invariant every found: Size {
      blamed.has(found)
        == (not is_waiting(chain, late, found)
          and any i in 0..done { holds_up(chain, late, found, awaited[i]) })
    }

    // allow(deep-input): a chain has at most 200 parts.
    blamed += blamed_for(chain, late, below)
  }

  blamed
}

spec fn holds_up_a_part_of(chain: Chain, late: [Int], number: Size, top: Size) -> Bool {
  any below, part in chain.parts {
    part.parent == top and is_overdue(chain, late, below) and holds_up(chain, late, number, below)
  }
}

// `holds_up` climbs the chain and `blamed_for` descends it, so this says what the top step is.
proof fn holds_up_from_above(chain: Chain, late: [Int], number: Size, top: Size) {
  decreases number
  claim holds_up(chain, late, number, top)
    == (number == top or holds_up_a_part_of(chain, late, number, top))

  if chain.parts.get(number)?.parent is some(parent) {
    holds_up_from_above(chain, late, parent, top)
  }
}

fn late_parts(chain: Chain, late: [Int], level: Size?) -> List<Size> {
  claim every number: Size {
    result.has(number)
      == (chain.parts.get(number) is some(part)
        and part.parent == level
        and (late.get(number) else 0) > 0)
  }

  var numbers = List<Size>()
  for number, part in chain.parts {
    if part.parent == level and late[number] > 0 { numbers.push(number) }
  }

  numbers
}
