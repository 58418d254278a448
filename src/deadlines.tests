// Work that's counted in working days. paper_office.tests has weeks more of it.
import server/scenarios
import ./chains { Part }
import ./delegating
import ./main { play }
import ./team { ask, by_march, hire, march, skip_days, working_line }

test "each deadline leaves the reserved working days, whether or not the final date is one"
    with scenarios {
  play(() => {
    line = working_line()
    expect line.sam.deadlines(line.figures) == [23, 17, 12]
    expect line.deadlines_of_more(by_march(28, 3), :working_days) == [23, 17, 12]
    expect line.deadlines_of_more(by_march(26, 3), :calendar_days) == [23, 19, 16]
  })
}

test "new work takes the holidays as they are then, unless it's in calendar days" with scenarios {
  play(() => {
    (line, omar) = (working_line(), hire("omar", :admin))
    memo = line.dana.assign(line.marco, "Memo", by_march(26, 3), :calendar_days)
    omar.add_holiday(26, "Good Friday")
    expect line.deadlines_of_more(by_march(26, 3), :working_days) == [22, 16, 11]
    expect line.deadlines_of_more(by_march(26, 3), :calendar_days) == [23, 19, 16]
    expect line.sam.deadlines(line.figures) == [23, 17, 12] and line.dana.deadlines(memo) == [23]
  })
}

test "new work is refused if the weekend puts its deadline in the past" with scenarios {
  play(() => {
    line = working_line()
    memo = ask(line.marco, "Memo")
    expect line.dana.refusal(Server.delegating.assign(memo, by_march(2, 2), :working_days))
      == "That would make it due on Fri, Feb 26, which has passed."

    // It wouldn't be late on a Saturday, but Friday has still passed.
    skip_days(5)
    expect line.dana.refusal(Server.delegating.assign(memo, by_march(8, 1), :working_days))
      == "That would make it due on Fri, Mar 5, which has passed."
  })
}

test "a part isn't late until the next working day, and only those are lost" with scenarios {
  play(() => {
    line = working_line()
    skip_days(13)
    expect line.late_and_own() == (0, 0) and line.days_lost() == [0, 0, 0]
    skip_days(1)
    expect line.late_and_own() == (1, 1) and line.days_lost() == [0, 0, 1]
    skip_days(7)
    expect line.late_and_own() == (6, 6) and line.late_and_own(1) == (3, 3)
    expect line.days_lost() == [0, 3, 3]
  })
}

test "a result that was due on Friday and comes on Sunday is on time" with scenarios {
  play(() => {
    line = working_line()
    skip_days(13)
    line.sam.submit(line.figures)
    skip_days(2)
    expect line.late_and_own() == (0, 0) and line.days_lost() == [0, 0, 0]
  })
}

test "a chain that was saved with no calendar, as by an earlier release, is in calendar days" {
  top = Part { parent: none, title: "Report", holder_id: "marco", handed_on: 0, review_days: 4 }
  budget = Part { ..top, parent: 0, holder_id: "lena", review_days: 3 }
  parts: List<Part> = [copy top, budget, Part { ..top, parent: 1, holder_id: "sam" }]
  expect of(Chain { director_id: "dana", plan: by_march(26, 3), parts })
    == [23, 19, 16].map(day => Int(march(day).day_number()))
}
