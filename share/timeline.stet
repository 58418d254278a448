// Lays a chain out against the calendar. Each day is a cell, and a span includes both of its ends.
import ./days
import ./days { Day }
import ./outline { Card, Level, Outline }

pub table Kind | label: Str {
  work         | "Time to work"
  review       | "Review days"
  lost         | "Review days lost"
  late         | "Late"
}

pub data Span { key kind: Kind, first: Day, last: Day }

pub fn review_spans(chain: Outline, level: Level) -> List<Span> {
  if not level.has_delegated { return [] }
  last_lost = chain.parts_due(level) + level.days_lost
  spans = [
    Span { kind: :lost, first: chain.parts_due(level) + 1, last: last_lost },
    Span { kind: :review, first: last_lost + 1, last: level.due },
  ]

  spans.filter(span => span.first <= span.last)
}

pub fn spans_of(chain: Outline, card: Card) -> List<Span> {
  holder = card.holder
  last_to_work = if holder.has_delegated { chain.parts_due(holder) } else { holder.due }
  last_late = card.status.delivery()?.day else (holder.due + card.days_late)
  work = Span { kind: :work, first: card.handed_on, last: last_to_work }
  late = Span { kind: :late, first: last_late - card.days_late + 1, last: last_late }
  ([work] + review_spans(chain, holder) + [late]).filter(span => span.first <= span.last)
}

// The days that the drawing covers.
pub data Scale { first: Day, last: Day }

pub fn scale_of(chain: Outline) -> Scale {
  spans = chain.cards.flat_map(card => spans_of(chain, card)) + review_spans(chain, chain.director)
  deliveries = chain.cards.filter_map(card => card.status.delivery()?.day)
  var scale = Scale { first: chain.cards[0].handed_on, last: chain.director.due }
  for day in spans.flat_map(span => [span.first, span.last]) + deliveries {
    scale = Scale { first: min(scale.first, day), last: max(scale.last, day) }
  }

  scale
}

pub fn Scale.day_count(self) -> Int { @last - @first + 1 }

// The Mondays to label. On a long scale, only some are.
pub fn Scale.mondays(self) -> List<Day> {
  var day = @first + (8 - days.date_of(@first).weekday()) % 7, mondays = List<Day>()
  while day <= @last {
    mondays.push(day)
    day += 7 * @day_count().ceil_div(7 * max_labels)
  }

  mondays
}

const max_labels = 7
