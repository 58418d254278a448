// Lays a chain out against the calendar. Each day is a cell, and a span includes both of its ends.
import ./calendars { Calendar, Holiday }
import ./days
import ./days { Day }
import ./outline { Card, Level, Outline }

pub table Kind | label: Str {
  work         | "Time to work"
  review       | "Review days"
  lost         | "Review days lost"
  late         | "Late"
}

pub data Span { key kind: Kind, first: Day, last: Day }

pub fn review_spans(chain: Outline, level: Level) -> List<Span> {
  if not level.has_delegated { return [] }
  last_lost = chain.calendar.deadline(level.due, level.review_days - level.days_lost)
  spans = [
    Span { kind: :lost, first: chain.parts_due(level) + 1, last: last_lost },
    Span { kind: :review, first: last_lost + 1, last: level.due },
  ]

  spans.filter_map(span => trimmed(chain.calendar, span))
}

pub fn spans_of(chain: Outline, card: Card) -> List<Span> {
  holder = card.holder
  last_to_work = if holder.has_delegated { chain.parts_due(holder) } else { holder.due }
  work = Span { kind: :work, first: card.handed_on, last: last_to_work }
  var spans = [work].filter(span => span.first <= span.last) + review_spans(chain, holder)
  if card.days_late > 0 {
    last = card.status.delivery()?.day else chain.today
    on_time = max(holder.due, card.status.delivery()?.due_then else holder.due)
    late = Span { kind: :late, first: on_time + 1, last }
    spans += [late].filter_map(span => trimmed(chain.calendar, span))
  }

  spans
}

// Leaves off the days off at each end. That gives none if it has no working day.
fn trimmed(calendar: Calendar, span: Span) -> Span? {
  var first = span.first
  while not calendar.is_working(first) { first += 1 }
  last = calendar.last_working_day(span.last)
  if first <= last { Span { ..span, first, last } } else { none }
}

// The days that the drawing covers.
pub data Scale { first: Day, last: Day }

pub fn scale_of(chain: Outline) -> Scale {
  spans = chain.cards.flat_map(card => spans_of(chain, card)) + review_spans(chain, chain.director)
  deliveries = chain.cards.filter_map(card => card.status.delivery()?.day)
  var scale = Scale { first: chain.cards[0].handed_on, last: chain.director.due }
  if chain.cards.any(card => card.is_overdue()) { scale.last = max(scale.last, chain.today) }
  for day in spans.flat_map(span => [span.first, span.last]) + deliveries {
    scale = Scale { first: min(scale.first, day), last: max(scale.last, day) }
  }

  scale
}

pub fn Scale.day_count(self) -> Int { @last - @first + 1 }

// The Mondays to label. On a long scale, only some are.
pub fn Scale.mondays(self) -> List<Day> {
  var day = @first + (8 - days.date_of(@first).weekday()) % 7, mondays = List<Day>()
  while day <= @last {
    mondays.push(day)
    day += 7 * @day_count().ceil_div(7 * max_labels)
  }

  mondays
}

const max_labels = 7

// Where a day's label begins and ends on the screen, in pixels.
pub data Label { day: Day, left: Int, right: Int }

// The labels that can be read whole, from left to right. Part of one could read as another date.
pub fn legible(labels: [Label], edge: Int) -> List<Label> {
  claim every label in result { labels.has(label) and label.right <= edge }
  claim every i in 1..result.size { result[i - 1].right <= result[i].left }

  // A label is only left out if it passes the edge, or begins before an earlier one has ended.
  claim every i, label in labels {
    result.has(label)
      or label.right > edge
      or any j in 0..i { result.has(labels[j]) and label.left < labels[j].right }
  }

  var kept = List<Label>()
  for label in labels {
    is_clear = kept.last().map(before => before.right <= label.left) else true
    if is_clear and label.right <= edge { kept.push(label) }
  }

  kept
}

// An unbroken run of days off, such as a weekend.
pub data DaysOff { first: Day, last: Day }

pub fn Scale.days_off(self, calendar: Calendar) -> List<DaysOff> {
  if calendar is :calendar_days { return [] }
  var runs = List<DaysOff>()
  for day in @first..=@last {
    if calendar.is_working(day) { continue }
    if runs.last()?.last == day - 1 {
      runs[runs.size - 1].last = day
    } else {
      runs.push(DaysOff { first: day, last: day })
    }
  }

  runs
}

pub fn Scale.holidays(self, calendar: Calendar) -> List<Holiday> {
  :working_days(holidays) = calendar else return []
  holidays.filter(holiday => @first <= holiday.day <= @last)
}
