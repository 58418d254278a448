// Defines, for the proofs, which mornings a saved part holds against its holder, and shows that
// those are the ones on which they really had it overdue. None of this runs.
//
// Each midnight adds just the right one, so long as the office's date never goes backward.
import ./chains { Part, Stretch }

pub spec fn is_held_against(part: Part, due: Int, today: Int, day: Int) -> Bool {
  is_recent = day > (part.returned_on else part.handed_on)
    and every saved in part.held_overdue { day > saved.last }

  is_in(part.held_overdue, day)
    or (is_recent and match part.status {
      :working | :returned => due < day <= today
      :submitted(came) | :accepted(came) => came.due_then < day <= came.day
      :taken_back => false
    })
}

pub spec fn is_in(stretches: [Stretch], day: Int) -> Bool {
  any stretch in stretches { stretch.first <= day <= stretch.last }
}

// Whether all that's saved of the part had happened by that day.
pub spec fn is_dated_by(part: Part, today: Int) -> Bool {
  (part.returned_on else part.handed_on) <= today
    and (if part.status is :submitted(came) | :accepted(came) { came.day <= today } else { true })
    and every saved in part.held_overdue { saved.last <= today }
}

// A new day is held against someone just if it begins with the part in their hands, and overdue.
pub proof fn at_midnight(part: Part, due: Int, today: Int, day: Int) {
  require is_dated_by(part, today - 1)
  claim is_dated_by(part, today)
  claim is_held_against(part, due, today, day)
    == if day == today {
      part.status is :working | :returned and today > due
    } else {
      is_held_against(part, due, today - 1, day)
    }
}

// How many of the days from `first` to `last` are held against the part's holder.
pub spec fn counted(part: Part, due: Int, today: Int, first: Int, last: Int) -> Int {
  decreases max(0, last - first + 1)
  claim 0 <= result <= max(0, last - first + 1)

  if last < first { return 0 }
  counted(part, due, today, first, last - 1) + Int(is_held_against(part, due, today, last))
}
