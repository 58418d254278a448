// Draws a chain against the calendar, with a row for each level.
import browser
import icons { Icon }
import locale
import router
import extra/tree_view
import ../../share/days
import ../../share/days { Day }
import ../../share/outline { Card, Level, Outline }
import ../../share/timeline
import ../../share/timeline { DaysOff, Kind, Label, Scale, Span }
import ./labels { OwnDays, status_name }

pub view ChainTimeline(chain: Outline, selected: Size) {
  live scale = timeline.scale_of(chain)
  live holidays = @scale.holidays(chain.calendar)
  live root = tree_view.Item {
    id: "director",
    label: "Final date",
    children: [item_of(chain, chain.cards[0])],
    starts_open: true,
  }

  fn open_part(id: Str) {
    if card_for(chain, id) is some(card) and card.may_open {
      router.push("/work/{chain.chain_id}/{card.number}")
    }
  }

  <div class="timeline" style.--days={@scale.day_count()}>
    <Calendar scale={@scale} days_off={@scale.days_off(chain.calendar)} today={chain.today}/>
    <tree_view.Tree
      items={[@root]}
      label="The timeline"
      selected="{selected}"
      selects_branches={true}
      on.select={open_part(value)}
    >
      view text(row) {
        card = card_for(chain, row.id)
        <span class="who">
          <strong>{row.label}</strong>
          <small class="muted">
            if card is some(part) {
              "{part.holder.name} · {status_name(part.status)}"
            } else {
              {chain.director.name}
            }
          </small>
          if card is some(part) { <OwnDays card={part}/> }
        </span>
        <Track chain={chain} card={card} scale={@scale} data-part={row.id}/>
      }

      // The keyboard can't reach the marks' own tooltips.
      view buttons(row) {
        <button
          class="ghost icon"
          aria-label="Dates of {row.label}"
          data-tip={all_dates(chain, card_for(chain, row.id))}
        >
          <Icon name={icons.info}/>
        </button>
      }
    </tree_view.Tree>
  </div>
  <ul class="legend">
    for kind in Kind.all {
      <li><span class="swatch kind-{kind.name}"></span>{kind.label}</li>
    }
    <li><span class="dot"></span>"Submitted"</li>
    if chain.calendar is :working_days(_) { <li><span class="swatch off"></span>"Days off"</li> }
  </ul>
  if not @holidays.is_empty() {
    <ul class="legend holidays" aria-label="Holidays">
      for holiday in @holidays {
        <li>
          <Icon name={icons.calendar_off}/>"{days.label(holiday.day, chain.today)}: {holiday.name}"
        </li>
      }
    </ul>
  }
}

fn item_of(chain: Outline, card: Card) -> tree_view.Item {
  // allow(may-not-terminate): each call goes one level further down the chain.
  children = chain.parts_of(card.number).map(below => item_of(chain, below))
  tree_view.Item { id: "{card.number}", label: card.title, children, starts_open: true }
}

// This is none for the director's row.
fn card_for(chain: Outline, id: Str) -> Card? { chain.cards.get(try id.to_int()) }

// The dates, the days off and the line for today, across all of the rows.
view Calendar(scale: Scale, days_off: List<DaysOff>, today: Day) {
  <div class="calendar" aria-hidden="true">
    for run in days_off key run.first {
      <span
        class="placed off"
        style.--from={run.first - scale.first}
        style.--length={run.last - run.first + 1}
      ></span>
    }
    <Weeks key={(scale.first, scale.last)} scale={scale}/>
    if scale.first <= today <= scale.last {
      <span class="placed today" style.--from={today - scale.first}><span>"Today"</span></span>
    }
  </div>
}

// A line for each of the scale's Mondays, with its date if there's room. How wide a date is depends
// on the reader's language and font, so each is measured.
view Weeks(scale: Scale) {
  var legible = List<Label>()

  fn watch(weeks: HTMLElement) {
    observer = ResizeObserver(_ => @legible = measure(weeks, scale.mondays()))
    observer.observe(weeks)
    for date in weeks.query_selector_all(".week > span") { observer.observe(date) }
  }

  <div on.mount={watch(element)}>
    for monday in scale.mondays() {
      <span
        class="placed week"
        class.undated={not @legible.any(label => label.day == monday)}
        style.--from={monday - scale.first}
      >
        <span>{locale.date(days.date_of(monday), :month_and_day)}</span>
      </span>
    }
  </div>
}

fn measure(weeks: HTMLElement, mondays: [Day]) -> List<Label> {
  frame = weeks.closest(".timeline") else return []
  dates = weeks.query_selector_all(".week > span")
  labels = List.filled_by(dates.size, i => {
    box = dates[i].get_bounding_client_rect()
    Label { day: mondays[i], left: pixel(box.left.floor()), right: pixel(box.right.ceil()) }
  })

  timeline.legible(labels, pixel(frame.get_bounding_client_rect().right.floor()))
}

fn pixel(x: F64) -> Int { x.to_int() else panic("a box has a finite position") }

fn spans_in_row(chain: Outline, card: Card?) -> List<Span> {
  card.map(part => timeline.spans_of(chain, part)) else timeline.review_spans(chain, chain.director)
}

view Track(chain: Outline, card: Card?, scale: Scale, ...span) {
  <span class="track" class.dropped={card?.status == :taken_back} ...>
    for span in spans_in_row(chain, card) {
      <span
        class="placed span kind-{span.kind.name}"
        role="img"
        aria-label={describe(span, chain.today)}
        data-tip={describe(span, chain.today)}
        style.--from={span.first - scale.first}
        style.--length={span.last - span.first + 1}
      ></span>
    }
    if card?.status.delivery() is some(delivery) {
      label = describe_delivery(delivery.day, chain.today)
      <span
        class="placed delivery"
        role="img"
        aria-label={label}
        data-tip={label}
        style.--from={delivery.day - scale.first}
      >
        <span class="dot"></span>
      </span>
    }
  </span>
}

fn describe(span: Span, today: Day) -> Text {
  start = "{span.kind.label}: {days.label(span.first, today)}"
  if span.first == span.last { start } else { "{start} to {days.label(span.last, today)}" }
}

fn describe_delivery(day: Day, today: Day) -> Text { "Submitted on {days.label(day, today)}" }

fn all_dates(chain: Outline, card: Card?) -> Text {
  var dates = spans_in_row(chain, card).map(span => describe(span, chain.today))

  // A part that started out late has no time to work, which would begin on this day.
  if card is some(part) and part.handed_on > part.holder.due {
    dates.insert(0, "Handed down on {days.label(part.handed_on, chain.today)}")
  }

  if card?.status.delivery() is some(delivery) {
    dates.push(describe_delivery(delivery.day, chain.today))
  }

  dates.join(" · ")
}
