// Which days count for a piece of work, and the sums on them. The server and the forms both use
// these, so a form previews the deadline that will be saved.
import ./days
import ./days { Day }

pub table Counting | label: Str {
  working_days     | "Working days"
  calendar_days    | "Calendar days"
}

// A form shows the message that follows each `where`.
pub type HolidayName = Text
  where not it.is_blank() and it.char_count() <= 60, "Enter a name of up to 60 characters."

// A weekday from 2000 to 2099.
pub type HolidayDay = Day where 10_957 <= it <= 47_481 and is_weekday(it)

pub data Holiday { key day: HolidayDay, name: HolidayName }

pub type Holidays = List<Holiday> where every i in 1..it.size { it[i - 1].day < it[i].day }

pub type Calendar = calendar_days | working_days(Holidays)

pub fn for_new_work(counting: Counting, office: Holidays) -> Calendar {
  match counting {
    :working_days => :working_days(office)
    :calendar_days => :calendar_days
  }
}

// Day 0 was a Thursday.
pub fn is_weekday(day: Day) -> Bool { day.floor_mod(7) is not 2 | 3 }

// In calendar days, every day is a working day.
pub spec fn works_on(calendar: Calendar, day: Int) -> Bool {
  match calendar {
    :calendar_days => true
    :working_days(holidays) => (day + 3).floor_mod(7) < 5 and not holidays.any(it => it.day == day)
  }
}

// Whether they have the same days off, up to and including that day.
pub spec fn agree_through(one: Calendar, other: Calendar, last: Int) -> Bool {
  every day: Int { day > last or works_on(one, day) == works_on(other, day) }
}

// Counts the working days that come after one day, up to and including another.
pub spec fn counted(calendar: Calendar, after: Int, through: Int) -> Int {
  decreases max(0, through - after)
  claim 0 <= result <= max(0, through - after)
  claim if calendar is :calendar_days { result == max(0, through - after) }

  if through <= after { return 0 }
  counted(calendar, after, through - 1) + Int(works_on(calendar, through))
}

// The deadline for the parts of work that's due on `above`, as NOTES.md defines it.
pub spec fn reserving(calendar: Calendar, above: Int, reserved: Int) -> Int {
  decreases max(0, reserved)
  claim works_on(calendar, result) and counted(calendar, result, above) == max(0, reserved)
  claim result <= above - max(0, reserved)
  claim if calendar is :calendar_days { result == above - max(0, reserved) }

  if reserved <= 0 { return last_working(calendar, above) }
  last_working(calendar, reserving(calendar, above, reserved - 1) - 1)
}

// That day, or if it's a day off, the working day before it.
spec fn last_working(calendar: Calendar, day: Int) -> Int {
  // Before 2000 there are no holidays, and a weekend soon ends.
  decreases 3 * max(0, day - 10_956) + max(0, (day + 3).floor_mod(7) - 4)
  claim result <= day and works_on(calendar, result) and counted(calendar, result, day) == 0

  if works_on(calendar, day) { day } else { last_working(calendar, day - 1) }
}

pub fn Calendar.is_working(self, day: Day) -> Bool {
  claim result == works_on(self, day)

  proof is_numbered_in_turn(self, day)
  @number_of(day) > @number_of(day - 1)
}

pub fn Calendar.days_between(self, after: Day, through: Day) -> Int {
  claim result == counted(self, after, through)

  if through <= after { return 0 }
  proof numbers_subtract(self, after, through)
  @number_of(through) - @number_of(after)
}

// The working day that leaves `reserved` of them after it, up to and including `above`.
pub fn Calendar.deadline(self, above: Day, reserved: Size) -> Day {
  claim result == reserving(self, above, reserved)

  if self is :calendar_days { return above - reserved }
  var day = @last_working_day(above)
  for _ in 0..reserved { day = @last_working_day(day - 1) }
  day
}

pub fn Calendar.last_working_day(self, latest: Day) -> Day {
  claim result == last_working(self, latest)

  var day = latest
  while not @is_working(day) { day -= 1 }
  day
}

// Has the office's holidays after today, and its own until then.
pub fn Calendar.taking_up(self, office: Holidays, today: Day) -> Calendar {
  claim (result is :calendar_days) == (self is :calendar_days)
  claim agree_through(self, result, today)
  claim self is :calendar_days or every day: Int {
    day <= today or works_on(result, day) == works_on(:working_days(office), day)
  }

  :working_days(own) = self else return :calendar_days
  :working_days(own.filter(it => it.day <= today) + office.filter(it => it.day > today))
}

pub data Difference { holiday: Holiday, is_added: Bool }

// What `taking_up` would change, in date order. A holiday that has a new name is there twice.
pub fn Calendar.differences(self, office: Holidays, today: Day) -> List<Difference> {
  :working_days(own) = self else return []
  (had, listed) = (Set.of(own), Set.of(office))
  removed =
    own.filter(it => not listed.has(it)).map(holiday => Difference { holiday, is_added: false })
  added =
    office.filter(it => not had.has(it)).map(holiday => Difference { holiday, is_added: true })
  (removed + added).filter(it => it.holiday.day > today).sorted_by(it => it.holiday.day)
}

pub fn Calendar.counting(self) -> Counting {
  if self is :calendar_days { :calendar_days } else { :working_days }
}

pub fn Calendar.count(self, count: Int) -> Text { @counting().count(count) }

// Such as "3 working days".
pub fn Counting.count(self, count: Int) -> Text {
  if self is :calendar_days { return days.count(count) }
  count.with_noun("working day", "working days")
}

// Numbers the working days in turn, and gives a day off the number of the one before it. So a count
// is a subtraction, however many years it covers.
fn Calendar.number_of(self, day: Day) -> Int {
  claim result == number(self, day)

  :working_days(holidays) = self else return day
  passed = holidays.partition_point(holiday => holiday.day <= day)
  proof are_sorted(holidays)
  prove passed == holidays.count(holiday => holiday.day <= day)
  5 * (day + 3).floor_div(7) + min((day + 3).floor_mod(7), 4) - passed
}

// The rest shows that this gives the same as going through the days one at a time.
spec fn number(calendar: Calendar, day: Int) -> Int {
  :working_days(holidays) = calendar else return day
  5 * (day + 3).floor_div(7)
    + min((day + 3).floor_mod(7), 4)
    - holidays.count(holiday => holiday.day <= day)
}

proof fn are_sorted(holidays: Holidays) {
  claim every i, later in holidays {
    every j in 0..i { holidays[j].day < later.day }
  }
}

proof fn is_numbered_in_turn(calendar: Calendar, day: Int) {
  claim number(calendar, day) == number(calendar, day - 1) + Int(works_on(calendar, day))

  if calendar is :working_days(holidays) {
    are_sorted(holidays)
    prove holidays.count(it => it.day <= day)
      == holidays.count(it => it.day <= day - 1) + Int(holidays.any(it => it.day == day))
  }
}

proof fn numbers_subtract(calendar: Calendar, after: Int, through: Int) {
  require after <= through
  decreases through - after
  claim number(calendar, through) - number(calendar, after) == counted(calendar, after, through)

  is_numbered_in_turn(calendar, through)
  if after < through { numbers_subtract(calendar, after, through - 1) }
}
