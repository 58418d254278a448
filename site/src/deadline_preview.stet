// Shows, in a form, the deadline that someone is about to set for the people below them.
import ../../share/days
import ../../share/days { Day }
import ../../src/chains { ReviewDays }

pub view DeadlinePreview(
  above: Day?,
  review_days: ReviewDays?,
  today: Day,
  may_start_late: Bool = false,
) {
  <output class="preview">
    // A date field holds the year 2 while someone is still typing 2027.
    if above is some(due) and due > 0 and review_days is some(reserved) {
      <span>"{days.label(due, today)} − {days.count(reserved)} for your review"</span>
      <strong>"Due back on {days.label(due - reserved, today)}"</strong>
      days_past = today - (due - reserved)
      if days_past > 0 and may_start_late {
        <span class="danger">
          "That day has passed, so it will start out {days.count(days_past)} late."
        </span>
      } else if days_past > 0 {
        <span class="danger">"That day has passed."</span>
        <span>"To make it later, you need fewer review days or a later date of your own."</span>
      }
    } else {
      <span>"Their deadline will be yours, minus your review days."</span>
    }
  </output>
}
