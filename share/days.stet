// A day is a whole number, counted from January 1, 1970. Some days are off, so use calendars.stet
// to work out a deadline or count the days between two.
import time
import zone

pub type Day = Int

// The day that it is in the office's time zone.
pub fn at(now: Moment, office: zone.Zone) -> time.DayNumber {
  office.to_local(now).date.day_number()
}

// Such as "Mon, Mar 1". The year is added unless it's this one.
pub fn label(day: Day, today: Day) -> Text {
  if date_of(day).year != date_of(today).year { return label_with_year(day) }
  zone.format("%a, %b %-d", date_of(day).start_of_day())
}

pub fn label_with_year(day: Day) -> Text {
  zone.format("%a, %b %-d, %Y", date_of(day).start_of_day())
}

pub fn count(days: Int) -> Text { days.with_noun("day", "days") }

pub fn date_of(day: Day) -> time.Date { time.Date.from_day_number(day) }

expect label(59, 0) == "Sun, Mar 1"
expect label(365, 364) == "Fri, Jan 1, 1971"
