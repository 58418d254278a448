import calls { Edit }
import server/scenarios { kill, start }
import ./main { play }
import ./outlines
import ./scheduling
import ./team { by_march, calendar_line, hire, Line, skip_days }

fn lena_reserves(line: Line, from: Int, to: Int) {
  _ = line.lena.send(Server.scheduling.set_review_days(line.budget, Edit.of(from, to)))
}

test "a holder answers for the late days before a review and after it, even after a restart"
    with scenarios {
  play(() => {
    line = calendar_line()
    skip_days(18)
    line.sam.submit(line.figures)
    skip_days(3)
    line.lena.send_back(line.figures)
    skip_days(1)
    expect line.late_and_own() == (6, 3)  // Those are March 18, 19 and 23.
    lena_reserves(line, 2, 1)
    expect line.late_and_own() == (5, 2)
    kill()
    start([])
    expect line.late_and_own() == (5, 2)
  })
}

test "a deadline that's moved into the past while a result is in doesn't count against its holder"
    with scenarios {
  play(() => {
    line = calendar_line()
    skip_days(14)
    line.sam.submit(line.figures)
    skip_days(1)
    lena_reserves(line, 2, 9)
    line.lena.send_back(line.figures)
    expect line.late_and_own() == (6, 0)
    skip_days(1)
    expect line.late_and_own() == (7, 1)
  })
}

test "each day goes by the deadline that it began with, if that's put off and brought back"
    with scenarios {
  play(() => {
    line = calendar_line()
    skip_days(18)
    later = Edit.of(by_march(26, 3), by_march(31, 3))
    _ = line.dana.send(Server.scheduling.set_plan(line.report.chain_id, later))
    expect line.late_and_own() == (0, 0)
    skip_days(2)
    line.sam.submit(line.figures)
    lena_reserves(line, 2, 7)  // The figures are due on the 17th again.
    expect line.late_and_own() == (0, 0)

    // March 18 and 19 began with the figures overdue, and the 20th and 21st didn't.
    line.lena.send_back(line.figures)
    expect line.late_and_own() == (4, 2)
  })
}

test "someone who can't open a part is sent the same figures for it" with scenarios {
  play(() => {
    (line, tom) = (calendar_line(), hire("tom"))
    photos = line.marco.hand_down(line.report, tom, "Photos", 4)
    line.sam.submit(line.figures)
    skip_days(21)
    line.lena.send_back(line.figures)
    skip_days(1)
    toms = copy tom.send(Server.outlines.around(photos)).cards[2]
    expect not toms.may_open and (toms.days_late, toms.own_days) == (6, 1)
    expect toms.returned_on == team.march(22).day_number()
  })
}

test "a return that an earlier release saved counts from the day that the part was handed down" {
  part = Part { parent: 0, title: "Figures", holder_id: "sam", handed_on: 5, status: :returned }
  expect count(:calendar_days, part, 17, 22) == 5 and count(:calendar_days, part, 2, 22) == 17
}

test "no day counts twice, even if the clock is put back" {
  var part = Part { parent: 0, title: "Figures", holder_id: "sam", handed_on: 1 }
  for today in [20, 19, 20] { save(edit part, 17, today) }
  expect count(:calendar_days, part, 17, 19) == 2 and count(:calendar_days, part, 17, 21) == 4
}
