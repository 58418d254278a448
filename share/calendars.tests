import time

fn march(day: Int) -> Day { 20_877 + day }

expect days.date_of(march(1)) == time.Date.of(2027, 3, 1)
expect days.date_of(10_957) == time.Date.of(2000, 1, 1)
expect days.date_of(47_481) == time.Date.of(2099, 12, 31)

fn closed_on(dates: [Day]) -> Calendar {
  :working_days(dates.map(day => Holiday { day, name: "Closed" }))
}

test "a deadline leaves the reserved working days, even before a final date that's a day off" {
  (plain, easter) = (closed_on([]), closed_on([march(26), march(29)]))
  expect plain.deadline(march(each(26, 27, 28)), 3) == march(23)
  expect plain.deadline(march(17), 3) == march(12)
  expect easter.deadline(march(each(25, 26, 29)), 3) == march(22)
  expect easter.deadline(march(30), 1) == march(25)
  expect Calendar.calendar_days.deadline(march(17), 3) == march(14)
}

// This goes by std's weekdays, which the proofs know nothing of. Some of the days are before 1970.
test "the sums agree with a wall calendar" (offsets: List<u8>, from: u8, length: u8, reserved: u8) {
  start = each(march(1), -100)
  weekdays = offsets.map(offset => march(offset)).filter(day => days.date_of(day).weekday() <= 5)
  dates = Set.of(weekdays).keys().sorted()
  (calendar, first) = (closed_on(dates), start + from)
  var open = List<Day>()
  for day in first - 1_000..=first + length {
    expect is_weekday(day) == (days.date_of(day).weekday() <= 5)
    is_open = days.date_of(day).weekday() <= 5 and not dates.has(day)
    expect calendar.is_working(day) == is_open
    if is_open { open.push(day) }
  }

  expect calendar.days_between(first, first + length) == open.count(day => day > first)
  expect calendar.days_between(first + length, first) == 0
  expect calendar.deadline(first + length, reserved) == open[open.size - 1 - reserved]
}

test "a holiday that has a new name differs, and one that has begun doesn't" {
  renamed = Holiday { day: march(26), name: "Good Friday" }
  (own, office) = (
    closed_on([march(1), march(26), march(29)]),
    [
      Holiday { day: march(2), name: "Outing" },
      renamed,
      Holiday { day: march(29), name: "Closed" },
    ].list(),
  )
  expect own.differences(office, march(2)) == [
    Difference { holiday: Holiday { ..renamed, name: "Closed" }, is_added: false },
    Difference { holiday: renamed, is_added: true },
  ]
  expect own.taking_up(office, march(2)).differences(office, march(2)).is_empty()
}
