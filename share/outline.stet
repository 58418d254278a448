// A chain as the screens draw it. The server works out every figure in it.
import ./calendars { Calendar, Holidays, works_on }
import ./days { Day }
import ./status { Status }

// One person's step in the line.
pub data Level {
  name: Text,
  is_me: Bool,
  has_left: Bool,  // leaving.stet says what follows from that.
  due: Day,        // For the director, this is the final date.
  review_days: Int,
  has_delegated: Bool,  // Their review days mean nothing until they have.
  days_lost: Int,
  causes: List<Size>,  // The late parts that have cost them those days.
  may_reschedule: Bool,
}

pub data Card {
  key number: Size,
  parent: Size?,
  title: Text,
  holder: Level,
  handed_on: Day,
  returned_on: Day?,
  status: Status,
  days_late: Int,
  own_days: Int,  // How many of those its holder answers for.
  may_open: Bool,
}

pub fn Card.is_overdue(self) -> Bool { @status.is_in_hand() and @days_late > 0 }

pub data Outline {
  key chain_id: Text,
  today: Day,
  calendar: Calendar,
  director: Level,
  cards: List<Card>,
}

// Whether the reader could take up a change to the days off, on or before the final date. A holiday
// that only has a new name isn't one.
pub fn Outline.has_old_holidays(self, office: Holidays) -> Bool {
  claim result
    == (@director.may_reschedule
      and @calendar is :working_days(_)
      and any day in @today + 1..=@director.due {
        works_on(@calendar, day) != works_on(:working_days(office), day)
      })

  if not @director.may_reschedule { return false }
  :working_days(own) = @calendar else return false
  current = Calendar.working_days(office)
  (own + office).any(it => {
    @today < it.day <= @director.due and current.is_working(it.day) != @calendar.is_working(it.day)
  })
}

// The level of whoever handed this part down.
pub fn Outline.asker(self, card: Card) -> Level {
  if card.parent is some(parent) { @cards[parent].holder } else { @director }
}

// When the parts that this person hands down are due.
pub fn Outline.parts_due(self, level: Level) -> Day {
  @calendar.deadline(level.due, level.review_days)
}

// Everyone's level, starting with the director's.
pub fn Outline.levels(self) -> List<Level> { [@director] + @cards.map(card => card.holder) }

// The people who have lost review days to a part that's still to be accepted.
pub fn Outline.squeezed(self) -> List<Level> {
  @levels().filter(level => level.causes.any(number => @cards[number].status.is_outstanding()))
}

// The parts that this one came down through, from the top, and then itself.
pub fn Outline.line_to(self, number: Size) -> List<Card> {
  var line: List<Card> = [@cards[number]]
  while line[0].parent is some(parent) { line.insert(0, @cards[parent]) }
  line
}

pub fn Outline.parts_of(self, number: Size) -> List<Card> {
  @cards.filter(card => card.parent == number)
}
