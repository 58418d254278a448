import tasks
import server/scenarios { anonymous, kill, start }
import ./main { play }
import ./team { hire, march }

fn date(text: Str) -> time.Date { time.Date.parse(text) else panic("not a date") }

test "everyone sees the holidays in date order, and only an admin changes them" with scenarios {
  play(() => {
    (omar, dana, sam) = (hire("omar", :admin), hire("dana", :director), hire("sam"))
    omar.add_holiday(26, "Good Friday")
    omar.send(Server.holidays.add(date("2099-12-31"), "Last"))
    omar.send(Server.holidays.add(date("2000-01-03"), "é".repeat(60)))
    kill()
    start([])
    listed = sam.send(Server.holidays.list())
    expect listed.map(it => it.name) == ["é".repeat(60), "Good Friday", "Last"]
    expect anonymous().post_call(Server.holidays.list()).status() == 401

    refusal = "Only an admin can change the office's holidays."
    for person in [dana, copy sam] {
      expect person.refusal(Server.holidays.add(march(29), "Easter Monday")) == refusal
      expect person.refusal(Server.holidays.remove(Seen.of(listed[1]))) == refusal
    }

    omar.remove_holiday(26)
    expect sam.send(Server.holidays.list()) == [listed[0], listed[2]]
  })
}

test "a weekend and a date that's listed are refused" with scenarios {
  play(() => {
    omar = hire("omar", :admin)
    omar.add_holiday(26, "Good Friday")
    expect omar.refusal(Server.holidays.add(march(26), "Again")) == "That date is already listed."
    for day in [27, 28] {
      expect omar.refusal(Server.holidays.add(march(day), "Easter"))
        == "That's on a weekend, which is already off."
    }

    expect omar.send(Server.holidays.list()).map(it => it.name) == ["Good Friday"]
  })
}

expect HolidayName.of(each("", " \u{a0}\u{200b}", "a".repeat(61))) is none
expect HolidayDate.of(date(each("1999-12-31", "2100-01-01"))) is none

test "a screen that's behind doesn't remove a holiday that has taken another's date"
    with scenarios {
  play(() => {
    omar = hire("omar", :admin)
    omar.add_holiday(26, "Outing")
    stale = Server.holidays.remove(Seen.of(omar.send(Server.holidays.list())[0]))
    omar.remove_holiday(26)
    expect omar.refusal(stale) == "That holiday has been removed."
    omar.add_holiday(26, "Good Friday")
    expect omar.send(stale) fails e and e.code == "changed_elsewhere"
  })
}

test "the office has room for 500 holidays, even if several admins add the last at once"
    with scenarios {
  set_time_limit(2m)
  play(() => {
    (omar, ada) = (hire("omar", :admin), hire("ada", :admin))
    weekdays = date("2030-01-01").through(date("2032-01-01")).filter(it => it.weekday() <= 5)
    for day in weekdays[..499] { omar.send(Server.holidays.add(day, "Closed")) }
    racing = [
      omar.client.new_call(Server.holidays.add(weekdays[499], "Closed")),
      ada.client.new_call(Server.holidays.add(weekdays[500], "Closed")),
    ]
    replies = simulate(only: [], () => tasks.map_index(2, i => racing[i].send()))
    expect replies.map(reply => reply.status()).sorted() == [200, 400]
    expect omar.send(Server.holidays.list()).size == 500
    expect omar.refusal(Server.holidays.add(march(29), "Easter Monday"))
      == "The office can't have more than 500 holidays."
  })
}
