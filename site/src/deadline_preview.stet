// Shows, in a form, the deadline that someone is about to set for the people below them.
import ../../share/calendars { Calendar }
import ../../share/days
import ../../share/days { Day }
import ../../src/chains { ReviewDays }

pub view DeadlinePreview(
  calendar: Calendar?,  // This is none until the office's holidays have come.
  above: Day?,
  review_days: ReviewDays?,
  today: Day,
  may_start_late: Bool = false,
) {
  <output class="preview">
    // A date field holds the year 2 while someone is still typing 2027.
    if calendar is some(work_calendar)
        and above is some(own)
        and own > 0
        and review_days is some(reserved) {
      due = work_calendar.deadline(own, reserved)
      days_late = work_calendar.days_between(due, today)
      <span>"{days.label(own, today)} − {work_calendar.count(reserved)} for your review"</span>
      <strong>"Due back on {days.label(due, today)}"</strong>
      if days_late > 0 and may_start_late {
        <span class="danger">
          "That day has passed, so it will start out {work_calendar.count(days_late)} late."
        </span>
      } else if due < today {
        <span class="danger">"That day has passed."</span>
        if not may_start_late {
          <span>"To make it later, you need fewer review days or a later date of your own."</span>
        }
      }
    } else {
      <span>"Their deadline will be yours, minus your review days."</span>
    }
  </output>
}
