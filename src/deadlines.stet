// Works out each level's deadline. None is ever saved, so when a final date, someone's review days
// or the work's holidays change, no deadline below can be left behind.
import ../share/calendars
import ../share/calendars { Calendar }
import ../share/days { Day }
import ./chains { Chain }

// A part's deadline, as the spec defines it.
pub spec fn due(chain: Chain, number: Size) -> Int {
  require number < chain.parts.size
  decreases number

  match chain.parts[number].parent {
    some(parent) =>
      calendars.reserving(chain.calendar, due(chain, parent), chain.parts[parent].review_days)
    none =>
      calendars.reserving(chain.calendar, chain.plan.needed_by.day_number(), chain.plan.review_days)
  }
}

// Whether `day` is a working day with just that many after it, up to and including `above`.
pub spec fn leaves_exactly(calendar: Calendar, day: Int, reserved: Int, above: Int) -> Bool {
  calendars.works_on(calendar, day)
    and calendars.counted(calendar, day, above) == reserved
    and (calendar is not :calendar_days or day == above - reserved)
}

// Whether two chains agree on all that their deadlines are worked out from.
pub spec fn have_same_dates(one: Chain, other: Chain) -> Bool {
  one.plan == other.plan
    and one.calendar == other.calendar
    and one.parts.size == other.parts.size
    and every number, part in one.parts {
      other.parts[number].parent == part.parent
        and other.parts[number].review_days == part.review_days
    }
}

// A mutation claims `mornings.are_kept`, which depends on every part's deadline. `due` is
// recursive, so the prover can't see by itself that a new status or title moves none of them. A
// mutation that makes such a change cites this to show it. It never runs.
pub proof fn stay_the_same(one: Chain, other: Chain) {
  require have_same_dates(one, other)
  claim every number, _ in one.parts { due(one, number) == due(other, number) }
}

// Returns each part's deadline, by its number.
pub fn of(chain: Chain) -> List<Day> {
  claim result.size == chain.parts.size
  claim every number, day in result { day == due(chain, number) }

  // Each deadline is exactly the one above it, minus the review days reserved there.
  claim every number, part in chain.parts {
    if part.parent is some(parent) {
      leaves_exactly(
        chain.calendar,
        result[number],
        chain.parts[parent].review_days,
        result[parent],
      )
    } else {
      leaves_exactly(
        chain.calendar,
        result[number],
        chain.plan.review_days,
        chain.plan.needed_by.day_number(),
      )
    }
  }

  // Nobody is due to hand in their work before, or on the day that, they're due to get its parts.
  claim every number, part in chain.parts {
    if part.parent is some(parent) { result[number] < result[parent] }
  }

  claim every day in result { day < chain.plan.needed_by.day_number() }

  var deadlines = List<Day>()
  for part in chain.parts {
    deadlines.push(match part.parent {
      some(parent) => chain.calendar.deadline(deadlines[parent], chain.parts[parent].review_days)
      none => chain.calendar.deadline(chain.plan.needed_by.day_number(), chain.plan.review_days)
    })
  }

  deadlines
}
