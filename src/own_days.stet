// How many of a part's late days its holder answers for: the working days that began with the part
// in their hands, and past the deadline that it had at that moment.
//
// The latest run of such days follows from the part's status and deadline. A return or a new
// deadline would lose it, so each of those saves it first. It's kept in the chain, and not worked
// out from the part's history, since everyone in the chain sees the figure and few may read that.
import ../share/calendars
import ../share/calendars { Calendar }
import ../share/days { Day }
import ./chains { Part, Stretch }
import ./mornings
import ./review_time

// Goes through the part's late days one at a time, which end when it came in, or else today.
pub spec fn answered_for(calendar: Calendar, part: Part, due: Int, today: Int) -> Int {
  match part.status {
    :working | :returned => mornings.counted(calendar, part, due, today, due + 1, today)
    :submitted(came) | :accepted(came) =>
      mornings.counted(calendar, part, due, today, max(due, came.due_then) + 1, came.day)
    :taken_back => 0
  }
}

pub fn count(calendar: Calendar, part: Part, due: Day, today: Day) -> Int {
  claim result == answered_for(calendar, part, due, today)
  claim 0 <= result <= review_time.lateness(calendar, part.status, due, today)

  late = match part.status {
    :working | :returned => Stretch { first: due + 1, last: today }
    :submitted(came) | :accepted(came) => Stretch {
      first: max(due, came.due_then) + 1,
      last: came.day,
    }
    :taken_back => return 0
  }

  proof counts_each_day_once(calendar, part, due, today, late.first, late.last)
  part.held_overdue.sum(saved => days_in_both(calendar, late, saved))
    + (unsaved(part, due, today).map(latest => days_in_both(calendar, late, latest)) else 0)
}

// When a day off begins, no part gets any later, so nobody loses it, and nobody answers for it.
pub proof fn a_day_off_costs_nothing(calendar: Calendar, part: Part, due: Int, today: Int) {
  require mornings.is_dated_by(part, today - 1) and not calendars.works_on(calendar, today)
  claim review_time.lateness(calendar, part.status, due, today)
    == review_time.lateness(calendar, part.status, due, today - 1)
  claim answered_for(calendar, part, due, today) == answered_for(calendar, part, due, today - 1)
}

// Call this before the part is returned, or its deadline moves from `due`.
pub fn save(edit part: Part, due: Day, today: Day) {
  claim every day: Int {
    mornings.is_in(part.held_overdue, day) == mornings.is_held_against(old part, due, today, day)
  }

  claim if mornings.is_dated_by(old part, today) { mornings.is_dated_by(part, today) }

  if unsaved(part, due, today) is some(latest) { part.held_overdue.push(latest) }
}

// A result's deadline may have moved since it came in, so it goes by the one that it had then.
fn unsaved(part: Part, due: Day, today: Day) -> Stretch? {
  claim if result is some(latest) {
    latest.first <= latest.last and every saved in part.held_overdue { saved.last < latest.first }
  }

  claim every day: Int {
    mornings.is_held_against(part, due, today, day)
      == (mornings.is_in(part.held_overdue, day)
        or (result is some(latest) and latest.first <= day <= latest.last))
  }

  (deadline, last) = match part.status {
    :working | :returned => (due, today)
    :submitted(came) | :accepted(came) => (came.due_then, came.day)
    :taken_back => return none
  }

  var first = max(deadline, part.returned_on else part.handed_on) + 1
  for saved in part.held_overdue { first = max(first, saved.last + 1) }
  if first <= last { Stretch { first, last } } else { none }
}

fn days_in_both(calendar: Calendar, one: Stretch, other: Stretch) -> Int {
  calendar.days_between(max(one.first, other.first) - 1, min(one.last, other.last))
}

// The rest shows that adding up stretches gives the same as counting their days one at a time.
spec fn overlap(calendar: Calendar, first: Int, last: Int, stretch: Stretch) -> Int {
  calendars.counted(calendar, max(first, stretch.first) - 1, min(last, stretch.last))
}

proof fn counts_each_day_once(
  calendar: Calendar,
  part: Part,
  due: Day,
  today: Day,
  first: Int,
  last: Int,
) {
  decreases max(0, last - first + 1)
  claim mornings.counted(calendar, part, due, today, first, last)
    == part.held_overdue.sum(saved => overlap(calendar, first, last, saved))
      + if unsaved(part, due, today) is some(latest) {
        overlap(calendar, first, last, latest)
      } else {
        0
      }

  if first <= last {
    counts_each_day_once(calendar, part, due, today, first, last - 1)
  }
}
