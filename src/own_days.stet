// How many of a part's late days its holder answers for: those that began with the part in their
// hands, and past the deadline that it had at that moment.
//
// The latest run of such days follows from the part's status and deadline. A return or a new
// deadline would lose it, so each of those saves it first. It's kept in the chain, and not worked
// out from the part's history, since everyone in the chain sees the figure and few may read that.
import ../share/days { Day }
import ./chains { Part, Stretch }
import ./review_time

pub fn count(part: Part, due: Day, today: Day) -> Int {
  last = part.status.delivery()?.day else today
  late = Stretch { first: last - review_time.days_late(part.status, due, today) + 1, last }
  part.held_overdue.sum(saved => days_in_both(late, saved))
    + (unsaved(part, due, today).map(latest => days_in_both(late, latest)) else 0)
}

// Call this before the part is returned, or its deadline moves from `due`.
pub fn save(edit part: Part, due: Day, today: Day) {
  if unsaved(part, due, today) is some(latest) { part.held_overdue.push(latest) }
}

// A result's deadline may have moved since it came in, so it goes by the one that it had then.
fn unsaved(part: Part, due: Day, today: Day) -> Stretch? {
  (deadline, last) = match part.status {
    :working | :returned => (due, today)
    :submitted(came) | :accepted(came) => (came.due_then, came.day)
    :taken_back => return none
  }

  var first = max(deadline, part.returned_on else part.handed_on) + 1
  for saved in part.held_overdue { first = max(first, saved.last + 1) }
  if first <= last { Stretch { first, last } } else { none }
}

fn days_in_both(one: Stretch, other: Stretch) -> Int {
  max(0, min(one.last, other.last) - max(one.first, other.first) + 1)
}
