// A chain is a piece of work that a director has assigned, with every part that has been handed
// down from it. A part is known by its number, which is its position in `parts`.
import time
import ../share/calendars { Calendar }
import ../share/days { Day }
import ../share/status { Status }

// A form shows the message that follows each `where`.
pub type Title = Text
  where not it.is_blank() and it.char_count() <= 120, "Enter a title of up to 120 characters."

// It's never 0, so that each deadline is earlier than the one above it.
pub type ReviewDays = Int where 1 <= it <= 60, "Reserve from 1 to 60 days."

pub type FinalDate = time.Date where 2000 <= it.year <= 2099, "Choose a date in this century."

// When the director needs the work, and how many days they reserve to review it.
pub data Plan { needed_by: FinalDate, review_days: ReviewDays }

// A run of days, which includes both of its ends.
pub data Stretch { first: Day, last: Day }

pub type Stretches = List<Stretch> where are_in_order(it)

// So no day is in two of them.
pub fn are_in_order(stretches: [Stretch]) -> Bool {
  every i, later in stretches {
    every j in 0..i { stretches[j].last < later.first }
  }
}

pub data Part {
  parent: Size?,  // This is none for part 0, which is the work that the director assigned.
  title: Title,
  holder_id: Text,
  handed_on: time.DayNumber,
  review_days: ReviewDays = 2,  // What its holder reserves, if they hand parts of it down.
  status: Status = :working,
  returned_on: Day? = none,  // The last time that it was returned or reopened.

  // The days that began with it past its deadline in its holder's hands, as far as `own_days.save`
  // has got. Only the working days among them count.
  held_overdue: Stretches = [],
}

pub data Chain {
  director_id: Text,
  plan: Plan,
  parts: List<Part>,
  calendar: Calendar = :calendar_days,  // This has its own copy of the holidays.
} where is_tree(parts)

// Names one part of one chain.
pub data Place { chain_id: Text, number: Size }

pub fn Place.key(self) -> Text { "{@chain_id}/{@number}" }

pub fn Place.from_key(key: Str) -> Place? {
  (chain_id, digits) = key.cut_last('/')
  Place { chain_id, number: try Size.of(try digits?.to_int()) }
}

// Each part comes after its parent, so there can't be a cycle.
fn is_tree(parts: [Part]) -> Bool {
  parts.size > 0 and every number, part in parts {
    if part.parent is some(parent) { parent < number } else { number == 0 }
  }
}

// The person who handed this part down.
pub fn Chain.asker_id(self, number: Size) -> Str {
  if @parts[number].parent is some(parent) { @parts[parent].holder_id } else { @director_id }
}

// Whether this part was handed down from `top`, in one step or several.
pub spec fn Chain.comes_from(self, number: Size, top: Size) -> Bool {
  require number < @parts.size
  decreases number

  @parts[number].parent is some(parent) and (parent == top or @comes_from(parent, top))
}

// The line above a part is the director, and the holder of each part that it comes from.
pub spec fn Chain.has_in_line_above(self, number: Size, person_id: Str) -> Bool {
  require number < @parts.size

  @director_id == person_id
    or any top, part in @parts { part.holder_id == person_id and @comes_from(number, top) }
}

// Whether this part came down through that person's hands.
pub fn Chain.is_above(self, number: Size, person_id: Str) -> Bool {
  require number < @parts.size
  decreases number
  claim result == @has_in_line_above(number, person_id)
  claim terminates
  claim never panics except ["deep recursion"]

  // allow(deep-input): a chain has at most 200 parts.
  @asker_id(number) == person_id
    or (@parts[number].parent is some(parent) and @is_above(parent, person_id))
}

// The people in a chain are its director, and everyone who has been given a part of it.
pub spec fn Chain.has_in_it(self, person_id: Str) -> Bool {
  @director_id == person_id or any part in @parts { part.holder_id == person_id }
}

pub fn Chain.involves(self, person_id: Str) -> Bool {
  @director_id == person_id or @parts.any(part => part.holder_id == person_id)
}

pub spec fn Chain.is_unfinished(self) -> Bool { @parts[0].status is not :accepted(_) | :taken_back }

pub fn Chain.has_delegated(self, number: Size) -> Bool {
  @parts.any(part => part.parent == number and part.status is not :taken_back)
}

pub fn Chain.has_outstanding_parts(self, number: Size) -> Bool {
  @parts.any(part => part.parent == number and part.status.is_outstanding())
}

// Calls off a part, and whatever is still outstanding below it.
pub fn Chain.take_back(edit self, top: Size) {
  earlier = copy @parts
  @parts[top].status = :taken_back
  for number in top + 1..earlier.size {
    invariant every i, part in @parts {
      part.status == earlier[i].status
        or (part.status is :taken_back and (i == top or has_lost_parent(earlier, @parts, i)))
    }

    invariant every i in 0..number {
      not (has_lost_parent(earlier, @parts, i) and @parts[i].status.is_outstanding())
    }

    if has_lost_parent(earlier, @parts, number) and earlier[number].status.is_outstanding() {
      @parts[number].status = :taken_back
    }
  }
}

fn has_lost_parent(earlier: [Part], later: [Part], number: Size) -> Bool {
  earlier[number].parent is some(parent) and later[parent].status != earlier[parent].status
}
