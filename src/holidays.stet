// The office's list of holidays. Each piece of work has its own copy, so nothing here touches any.
import calls { Seen }
import time
import server/backend { Tx, User }
import ../share/calendars
import ../share/calendars { Holiday, HolidayDay, HolidayName, Holidays }
import ../share/days { Day }
import ./access
import ./roles { Role }
import ./state { State }

const max_holidays = 500

pub type HolidayDate = time.Date where 2000 <= it.year <= 2099, "Choose a date from 2000 to 2099."

export query list(_user: User, db: State) -> Holidays { of_office(db) }

// Whether this is a weekday that isn't on the list.
pub spec fn is_open_on(db: State, day: Day) -> Bool {
  calendars.is_weekday(day)
    and not (HolidayDay.of(day) is some(listed) and db.holidays.row(listed) is not none)
}

pub fn of_office(db: State) -> Holidays {
  claim every holiday: Holiday {
    result.has(holiday) == (db.holidays.row(holiday.day) == holiday.name)
  }

  db.holidays.all().to_list().map(((day, name)) => Holiday { day, name })
}

export mutation add(edit db: State, edit tx: Tx, date: HolidayDate, name: HolidayName) {
  // It's refused for just the reasons that NOTES.md gives.
  claim succeeds
    == (old tx.role >= Role.admin.rank()
      and is_open_on(old db, date.day_number())
      and (old db).holidays.size() < 500)
  claim if succeeds {
    every day: Int {
      is_open_on(db, day) == (is_open_on(old db, day) and day != date.day_number())
    }
  }

  access.check_may_keep_holidays(tx.role)
  day = HolidayDay.of(date.day_number())
    else fail calls.invalid("That's on a weekend, which is already off.", field: "date")
  if db.holidays.has(day) {
    fail calls.invalid("That date is already listed.", field: "date")
  }

  if db.holidays.size() >= max_holidays {
    fail calls.invalid("The office can't have more than {max_holidays} holidays.")
  }

  db.holidays.insert(day, name)
}

export mutation remove(edit db: State, edit tx: Tx, seen: Seen<Holiday>) {
  access.check_may_keep_holidays(tx.role)
  day = seen.value.day
  name = db.holidays.get(day) else fail calls.not_found("That holiday has been removed.")
  seen.check_unchanged(Holiday { day, name })
  db.holidays.remove(day)
}
