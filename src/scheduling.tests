import server/scenarios { wait }
import ./main { play }
import ./parts
import ./team { by_march, Line, line_of_four, march, skip_days }
import ./work_mail { news_for, settled }

test "a new final date or new review days move every deadline below, and none above"
    with scenarios {
  play(() => {
    Line { dana, marco, sam, report, figures, .. } = line_of_four()
    _ = dana.send(
      Server.scheduling.set_plan(report.chain_id, Edit.of(by_march(26, 3), by_march(30, 2)))
    )
    expect sam.deadlines(figures) == [28, 24, 22]
    _ = marco.send(Server.scheduling.set_review_days(report, Edit.of(4, 10)))
    expect sam.deadlines(figures) == [28, 18, 16]

    moved = copy sam.send(Server.parts.details(figures)).history[2]
    expect moved.author == "marco"
    expect moved.event == :rescheduled(march(22).day_number(), march(16).day_number())
    expect marco.send(Server.parts.details(report)).history.size == 2
  })
}

test "people change only their own dates, and not from a screen that's behind" with scenarios {
  play(() => {
    Line { dana, marco, report, .. } = line_of_four()
    later = Server.scheduling.set_plan(report.chain_id, Edit.of(by_march(26, 3), by_march(30, 3)))
    fewer = Server.scheduling.set_review_days(report, Edit.of(4, 1))
    expect marco.refusal(later) == "Only the person who handed this down can do that."
    expect dana.refusal(fewer) == "Only the person who holds this work can do that."

    _ = (dana.send(later), marco.send(fewer))
    expect dana.send(later) fails e and e.code == "changed_elsewhere"
    expect marco.send(fewer) fails e and e.code == "changed_elsewhere"
  })
}

test "no deadline is moved back into the past, but a late part can be given a day" with scenarios {
  play(() => {
    Line { marco, sam, report, figures, .. } = line_of_four()
    expect marco.refusal(Server.scheduling.set_review_days(report, Edit.of(4, 21)))
      == "That would make “Figures” due on Sun, Feb 28, which has passed."
    _ = marco.send(Server.scheduling.set_review_days(report, Edit.of(4, 20)))

    skip_days(3)
    _ = marco.send(Server.scheduling.set_review_days(report, Edit.of(20, 19)))
    expect sam.deadlines(figures) == [23, 4, 2]
  })
}

test "a returned part can't be brought forward into the past, and its holder hears of each move"
    with scenarios {
  play(() => {
    Line { dana, lena, sam, budget, figures, .. } = line_of_four()
    sam.submit(figures)
    lena.send_back(figures)
    skip_days(15)
    (since, plan) = (settled(), by_march(26, 3))

    too_soon = "That would make “Figures” due on Mon, Mar 15, which has passed."
    expect lena.refusal(Server.scheduling.set_review_days(budget, Edit.of(2, 4))) == too_soon
    expect dana.refusal(Server.scheduling.set_plan(budget.chain_id, Edit.of(plan, by_march(24, 3))))
      == too_soon

    _ = lena.send(Server.scheduling.set_review_days(budget, Edit.of(2, 3)))
    wait(1m)
    _ = dana.send(Server.scheduling.set_plan(budget.chain_id, Edit.of(plan, by_march(28, 3))))
    wait(1m)
    expect news_for("sam", since) == [
      "lena moved the deadline of “Figures” to Tue, Mar 16, 2027.",
      "dana moved the deadline of “Figures” to Thu, Mar 18, 2027.",
    ]
  })
}

test "a part that's no longer being worked on doesn't stop a move, or hear of it" with scenarios {
  play(() => {
    Line { lena, sam, budget, figures, .. } = line_of_four()
    sam.submit(figures)
    match each("submitted", "accepted", "taken back") {
      "accepted" => lena.accept(figures)
      "taken back" => lena.take_back(figures)
      else => {}
    }

    entries = sam.send(Server.parts.details(figures)).history
    _ = lena.send(Server.scheduling.set_review_days(budget, Edit.of(2, 19)))
    expect sam.deadlines(figures) == [23, 19, 0]
    expect sam.send(Server.parts.details(figures)).history == entries
  })
}

test "someone who gets a part back hears of a move that was made while it was in" with scenarios {
  play(() => {
    Line { dana, lena, sam, figures, .. } = line_of_four()
    sam.submit(figures)
    if each(false, true) { lena.accept(figures) }
    (since, sooner) = (settled(), Edit.of(by_march(26, 3), by_march(12, 3)))
    _ = dana.send(Server.scheduling.set_plan(figures.chain_id, sooner))
    lena.send_back(figures)
    wait(1m)
    expect news_for("sam", since).sorted() == [
      "The deadline of “Figures” has moved to Wed, Mar 3, 2027 since you submitted it.",
      "lena returned “Figures”.",
    ]
  })
}
