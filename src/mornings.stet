// Defines, for the proofs, which mornings a saved part holds against its holder, and shows that
// those are the ones on which they really had it overdue. None of this runs.
//
// A new part has no such mornings, each midnight adds just the right one, and the mutations claim
// to keep those that have gone by. That assumes that the office's date never goes backward.
import ../share/calendars
import ../share/calendars { Calendar }
import ./chains { Chain, Part, Stretch }
import ./deadlines
import ./state { State }

pub spec fn is_held_against(part: Part, due: Int, today: Int, day: Int) -> Bool {
  is_recent = day > (part.returned_on else part.handed_on)
    and every saved in part.held_overdue { day > saved.last }

  is_in(part.held_overdue, day)
    or (is_recent and match part.status {
      :working | :returned => due < day <= today
      :submitted(came) | :accepted(came) => came.due_then < day <= came.day
      :taken_back => false
    })
}

pub spec fn is_in(stretches: [Stretch], day: Int) -> Bool {
  any stretch in stretches { stretch.first <= day <= stretch.last }
}

// Whether all that's saved of the part had happened by that day.
pub spec fn is_dated_by(part: Part, today: Int) -> Bool {
  (part.returned_on else part.handed_on) <= today
    and (if part.status is :submitted(came) | :accepted(came) { came.day <= today } else { true })
    and every saved in part.held_overdue { saved.last <= today }
}

// A new day is held against someone just if it begins with the part in their hands, and overdue.
pub proof fn at_midnight(part: Part, due: Int, today: Int, day: Int) {
  require is_dated_by(part, today - 1)
  claim is_dated_by(part, today)
  claim is_held_against(part, due, today, day)
    == if day == today {
      part.status is :working | :returned and today > due
    } else {
      is_held_against(part, due, today - 1, day)
    }
}

// Nothing is held against whoever has just been given this part, whenever it's due.
pub spec fn are_none(part: Part, today: Int) -> Bool {
  is_dated_by(part, today)
    and every due: Int, day: Int { not is_held_against(part, due, today, day) }
}

// Whether a change that was made today leaves the same mornings held against everyone in a chain,
// and the same days off among those that have begun.
pub spec fn are_kept(before: State, after: State, chain_id: Str, today: Int) -> Bool {
  before.chains.row(chain_id) is some(earlier)
    and after.chains.row(chain_id) is some(later)
    and are_kept_in(earlier, later, today)
}

pub spec fn are_kept_in(earlier: Chain, later: Chain, today: Int) -> Bool {
  calendars.agree_through(earlier.calendar, later.calendar, today)
    and every number, part in earlier.parts {
      are_same(
        part,
        deadlines.due(earlier, number),
        later.parts[number],
        deadlines.due(later, number),
        today,
      )
    }
}

// A part that's taken back is never late again, so its mornings don't matter.
pub spec fn are_same(was: Part, was_due: Int, now: Part, now_due: Int, today: Int) -> Bool {
  if not is_dated_by(was, today) or now.status is :taken_back { return true }
  is_dated_by(now, today) and every day: Int {
    is_held_against(now, now_due, today, day) == is_held_against(was, was_due, today, day)
  }
}

// How many of the working days from `first` to `last` are held against the part's holder.
pub spec fn counted(
  calendar: Calendar,
  part: Part,
  due: Int,
  today: Int,
  first: Int,
  last: Int,
) -> Int {
  decreases max(0, last - first + 1)
  claim 0 <= result <= calendars.counted(calendar, first - 1, last)

  if last < first { return 0 }
  counted(calendar, part, due, today, first, last - 1)
    + Int(calendars.works_on(calendar, last) and is_held_against(part, due, today, last))
}
