import server/scenarios
import ./main { play }
import ./parts
import ./team { by_march, Line, line_of_four, march, skip_days }

test "a new final date or new review days move every deadline below, and none above"
    with scenarios {
  play(() => {
    Line { dana, marco, sam, report, figures, .. } = line_of_four()
    _ = dana.send(
      Server.scheduling.set_plan(report.chain_id, Edit.of(by_march(26, 3), by_march(30, 2)))
    )
    expect sam.deadlines(figures) == [28, 24, 22]
    _ = marco.send(Server.scheduling.set_review_days(report, Edit.of(4, 10)))
    expect sam.deadlines(figures) == [28, 18, 16]

    moved = copy sam.send(Server.parts.details(figures)).history[2]
    expect moved.author == "marco"
    expect moved.event == :rescheduled(march(22).day_number(), march(16).day_number())
    expect marco.send(Server.parts.details(report)).history.size == 2
  })
}

test "people change only their own dates, and not from a screen that's behind" with scenarios {
  play(() => {
    Line { dana, marco, report, .. } = line_of_four()
    later = Server.scheduling.set_plan(report.chain_id, Edit.of(by_march(26, 3), by_march(30, 3)))
    fewer = Server.scheduling.set_review_days(report, Edit.of(4, 1))
    expect marco.refusal(later) == "Only the person who handed this down can do that."
    expect dana.refusal(fewer) == "Only the person who holds this work can do that."

    _ = (dana.send(later), marco.send(fewer))
    expect dana.send(later) fails e and e.code == "changed_elsewhere"
    expect marco.send(fewer) fails e and e.code == "changed_elsewhere"
  })
}

test "no deadline is moved back into the past, but a late part can be given a day" with scenarios {
  play(() => {
    Line { marco, sam, report, figures, .. } = line_of_four()
    expect marco.refusal(Server.scheduling.set_review_days(report, Edit.of(4, 21)))
      == "That would make “Figures” due on Sun, Feb 28, which has passed."
    _ = marco.send(Server.scheduling.set_review_days(report, Edit.of(4, 20)))

    skip_days(3)
    _ = marco.send(Server.scheduling.set_review_days(report, Edit.of(20, 19)))
    expect sam.deadlines(figures) == [23, 4, 2]
  })
}
