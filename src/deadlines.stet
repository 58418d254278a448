// Works out each level's deadline. None is ever saved, so when a final date or someone's review
// days change, no deadline below them can be left behind.
import ../share/days { Day }
import ./chains { Chain }

// A part's deadline, as the spec defines it.
pub spec fn due(chain: Chain, number: Size) -> Int {
  require number < chain.parts.size
  decreases number

  match chain.parts[number].parent {
    some(parent) => due(chain, parent) - chain.parts[parent].review_days
    none => chain.plan.needed_by.day_number() - chain.plan.review_days
  }
}

// Whether two chains agree on all that their deadlines are worked out from.
pub spec fn have_same_dates(one: Chain, other: Chain) -> Bool {
  one.plan == other.plan
    and one.parts.size == other.parts.size
    and every number, part in one.parts {
      other.parts[number].parent == part.parent
        and other.parts[number].review_days == part.review_days
    }
}

pub proof fn stay_the_same(one: Chain, other: Chain) {
  require have_same_dates(one, other)
  claim every number, _ in one.parts { due(one, number) == due(other, number) }
}

// Returns each part's deadline, by its number.
pub fn of(chain: Chain) -> List<Day> {
  claim result.size == chain.parts.size
  claim every number, day in result { day == due(chain, number) }

  // Each deadline is exactly the one above it, minus the review days reserved there.
  claim every number, part in chain.parts {
    if part.parent is some(parent) {
      result[number] == result[parent] - chain.parts[parent].review_days
    } else {
      result[number] == chain.plan.needed_by.day_number() - chain.plan.review_days
    }
  }

  // Nobody is due to hand in their work before, or on the day that, they're due to get its parts.
  claim every number, part in chain.parts {
    if part.parent is some(parent) { result[number] < result[parent] }
  }

  claim every day in result { day < chain.plan.needed_by.day_number() }

  var deadlines = List<Day>()
  for part in chain.parts {
    deadlines.push(match part.parent {
      some(parent) => deadlines[parent] - chain.parts[parent].review_days
      none => chain.plan.needed_by.day_number() - chain.plan.review_days
    })
  }

  deadlines
}
