// Day 4 was a Monday.
expect Scale { first: 0, last: 18 }.mondays() == [4, 11, 18]
expect Scale { first: 4, last: 10 }.mondays() == [4]

test "a scale of any length has a few labels, all on Mondays" (first: u16, length: u16) {
  mondays = Scale { first, last: Int(first) + length }.mondays()
  expect mondays.size <= 7 and mondays.all(day => days.date_of(day).weekday() == 1)
}
