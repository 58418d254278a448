// Deadlines are whole days, counted from January 1, 1970, so working one out is a subtraction.
import time
import zone

pub type Day = Int

// Such as "Mon, Mar 1". The year is added unless it's this one.
pub fn label(day: Day, today: Day) -> Text {
  is_this_year = date_of(day).year == date_of(today).year
  pattern = if is_this_year { "%a, %b %-d" } else { "%a, %b %-d, %Y" }
  zone.format(pattern, date_of(day).start_of_day())
}

pub fn date_of(day: Day) -> time.Date { time.Date.from_day_number(day) }

expect label(59, 0) == "Sun, Mar 1"
expect label(365, 364) == "Fri, Jan 1, 1971"
