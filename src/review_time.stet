// Whose review time is being eaten, and by what. Someone's review days come straight after their
// parts' deadline, and they lose each one that begins while a part is still out.
//
// A `level` here is a part's number, for its holder's review, or none for the director's.
import ../share/days { Day }
import ../share/status { Status }
import ./chains { Chain }

// How late a part is, as NOTES.md defines it.
pub spec fn lateness(status: Status, due: Int, today: Int) -> Int {
  match status {
    // A return doesn't restart the count.
    :working | :returned => if today > due { today - due } else { 0 }

    // A result is judged by its deadline then or its deadline now, whichever is kinder.
    :submitted(came) | :accepted(came) => max(0, min(came.day - came.due_then, came.day - due))
    :taken_back => 0
  }
}

pub fn days_late(status: Status, due: Day, today: Day) -> Int {
  claim result == lateness(status, due, today)
  claim result >= 0
  claim if status.is_in_hand() { (result > 0) == (today > due) }

  // Nobody who delivered on time is called late, however their deadline is moved afterward.
  claim if status.delivery() is some(came) and came.day <= came.due_then { result == 0 }

  // Nor is a result ever called later than it was on the day that it came in.
  claim if status is :submitted(came) | :accepted(came) {
    result <= max(0, came.day - came.due_then)
  }

  match status {
    :working | :returned => max(0, today - due)
    :submitted(delivery) | :accepted(delivery) => max(0, delivery.day - max(due, delivery.due_then))
    :taken_back => 0
  }
}

// `late` has how many days late each part is.
pub fn days_lost(chain: Chain, late: [Int], level: Size?, reserved: Size) -> Int {
  require late.size == chain.parts.size
  claim 0 <= result <= reserved

  // Nobody's loss is hidden: each late part costs them a day for a day, until they've none left.
  claim every number, part in chain.parts {
    if part.parent == level { result >= min(late[number], reserved) }
  }

  // Nor is it overstated, as it would be if two parts' delays were added up.
  claim result == 0
    or any number, part in chain.parts { part.parent == level and late[number] >= result }

  var lost = 0
  for number, part in chain.parts {
    if part.parent == level { lost = max(lost, min(late[number], reserved)) }
  }

  lost
}

// The late parts that are behind a level's lost days. One that's only waiting for a late part of
// its own isn't blamed, and that part is listed instead.
pub fn causes(chain: Chain, late: [Int], level: Size?) -> List<Size> {
  late_parts(chain, late, level).flat_map(number => stuck_at(chain, late, number))
}

fn stuck_at(chain: Chain, late: [Int], number: Size) -> List<Size> {
  awaited = late_parts(chain, late, number).filter(below => chain.parts[below].status.is_in_hand())
  if awaited.is_empty() { return [number] }

  // allow(may-not-terminate): each call goes one level further down the chain.
  awaited.flat_map(below => stuck_at(chain, late, below))
}

fn late_parts(chain: Chain, late: [Int], level: Size?) -> List<Size> {
  var numbers = List<Size>()
  for number, part in chain.parts {
    if part.parent == level and late[number] > 0 { numbers.push(number) }
  }

  numbers
}
