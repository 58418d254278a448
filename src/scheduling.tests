import tasks
import server/scenarios { kill, start, wait }
import ./main { play }
import ./parts
import ./team { by_march, calendar_line, hire, Line, march, skip_days, working_line }
import ./work_mail { news_for, settled }
import ./outlines

test "a new final date or new review days move every deadline below, and none above"
    with scenarios {
  play(() => {
    Line { dana, marco, sam, report, figures, .. } = calendar_line()
    _ = dana.send(
      Server.scheduling.set_plan(report.chain_id, Edit.of(by_march(26, 3), by_march(30, 2)))
    )
    expect sam.deadlines(figures) == [28, 24, 22]
    _ = marco.send(Server.scheduling.set_review_days(report, Edit.of(4, 10)))
    expect sam.deadlines(figures) == [28, 18, 16]

    moved = copy sam.send(Server.parts.details(figures)).history[2]
    expect moved.author == "Marco"
    expect moved.event == :rescheduled(march(22).day_number(), march(16).day_number())
    expect marco.send(Server.parts.details(report)).history.size == 2
  })
}

test "people change only their own dates, and not from a screen that's behind" with scenarios {
  play(() => {
    Line { dana, marco, report, .. } = calendar_line()
    later = Server.scheduling.set_plan(report.chain_id, Edit.of(by_march(26, 3), by_march(30, 3)))
    fewer = Server.scheduling.set_review_days(report, Edit.of(4, 1))
    expect marco.refusal(later) == "Only the person who handed this down can do that."
    expect dana.refusal(fewer) == "Only the person who holds this work can do that."

    _ = (dana.send(later), marco.send(fewer))
    expect dana.send(later) fails e and e.code == "changed_elsewhere"
    expect marco.send(fewer) fails e and e.code == "changed_elsewhere"
  })
}

test "no deadline is moved back into the past, but a late part can be given a day" with scenarios {
  play(() => {
    Line { marco, sam, report, figures, .. } = calendar_line()
    expect marco.refusal(Server.scheduling.set_review_days(report, Edit.of(4, 21)))
      == "That would make “Figures” due on Sun, Feb 28, which has passed."
    _ = marco.send(Server.scheduling.set_review_days(report, Edit.of(4, 20)))

    skip_days(3)
    _ = marco.send(Server.scheduling.set_review_days(report, Edit.of(20, 19)))
    expect sam.deadlines(figures) == [23, 4, 2]
  })
}

test "a returned part can't be brought forward into the past, and its holder hears of each move"
    with scenarios {
  play(() => {
    Line { dana, lena, sam, budget, figures, .. } = calendar_line()
    sam.submit(figures)
    lena.send_back(figures)
    skip_days(15)
    (since, plan) = (settled(), by_march(26, 3))

    too_soon = "That would make “Figures” due on Mon, Mar 15, which has passed."
    expect lena.refusal(Server.scheduling.set_review_days(budget, Edit.of(2, 4))) == too_soon
    expect dana.refusal(Server.scheduling.set_plan(budget.chain_id, Edit.of(plan, by_march(24, 3))))
      == too_soon

    _ = lena.send(Server.scheduling.set_review_days(budget, Edit.of(2, 3)))
    wait(1m)
    _ = dana.send(Server.scheduling.set_plan(budget.chain_id, Edit.of(plan, by_march(28, 3))))
    wait(1m)
    expect news_for("sam", since) == [
      "Lena moved the deadline of “Figures” to Tue, Mar 16, 2027.",
      "Dana moved the deadline of “Figures” to Thu, Mar 18, 2027.",
    ]
  })
}

test "a part that's no longer being worked on doesn't stop a move, or hear of it" with scenarios {
  play(() => {
    Line { lena, sam, budget, figures, .. } = calendar_line()
    sam.submit(figures)
    match each("submitted", "accepted", "taken back") {
      "accepted" => lena.accept(figures)
      "taken back" => lena.take_back(figures)
      else => {}
    }

    entries = sam.send(Server.parts.details(figures)).history
    _ = lena.send(Server.scheduling.set_review_days(budget, Edit.of(2, 19)))
    expect sam.deadlines(figures) == [23, 19, 0]
    expect sam.send(Server.parts.details(figures)).history == entries
  })
}

test "someone who gets a part back hears of a move that was made while it was in" with scenarios {
  play(() => {
    Line { dana, lena, sam, figures, .. } = calendar_line()
    sam.submit(figures)
    if each(false, true) { lena.accept(figures) }
    (since, sooner) = (settled(), Edit.of(by_march(26, 3), by_march(12, 3)))
    _ = dana.send(Server.scheduling.set_plan(figures.chain_id, sooner))
    lena.send_back(figures)
    wait(1m)
    expect news_for("sam", since).sorted() == [
      "Lena returned “Figures”.",
      "The deadline of “Figures” has moved to Wed, Mar 3, 2027 since you submitted it.",
    ]
  })
}

// Who has moved each of the three deadlines.
fn movers(line: Line) -> List<Text> {
  [line.report, line.budget, line.figures].map(place => {
    entries = line.dana.send(Server.parts.details(place)).history
    entries.filter(it => it.event is :rescheduled(_, _)).map(it => it.author).join(" ")
  })
}

test "a holiday moves nothing until the director takes it up, and nor does removing it"
    with scenarios {
  play(() => {
    (line, omar, plan) = (working_line(), hire("omar", :admin), by_march(26, 3))
    Line { dana, marco, report, .. } = copy line
    skip_days(1)
    since = settled()
    omar.add_holiday(26, "Good Friday")
    call = dana.taking_up(report, plan)
    expect marco.refusal(call) == "Only the person who handed this down can do that."
    expect omar.refusal(call) == "That work doesn't exist, or you have no part in it."
    wait(1m)
    expect dana.deadlines(report) == [23, 17, 12] and since.outgoing_calls("MAIL").is_empty()

    dana.take_up(report, plan)
    wait(1m)
    expect dana.deadlines(report) == [22, 16, 11] and movers(line) == ["Dana"; 3]
    expect since.outgoing_calls("MAIL").size == 5  // Each holder, and the two askers below her.
    expect news_for("marco", since).has("Dana moved the deadline of “Report” to Mon, Mar 22, 2027.")
    expect news_for("lena", since).has("Dana moved the deadline of “Budget” to Tue, Mar 16, 2027.")
    expect news_for("sam", since) == ["Dana moved the deadline of “Figures” to Thu, Mar 11, 2027."]

    omar.remove_holiday(26)
    kill()
    start([])
    _ = dana.send(Server.scheduling.set_plan(report.chain_id, Edit.of(plan, plan)))
    expect dana.deadlines(report) == [22, 16, 11]
    dana.take_up(report, plan)
    expect dana.deadlines(report) == [23, 17, 12]
  })
}

test "a holiday that would put a deadline in the past can only be taken up with a later date"
    with scenarios {
  play(() => {
    (line, omar) = (working_line(), hire("omar", :admin))
    Line { dana, report, .. } = copy line
    skip_days(14)
    omar.add_holiday(19, "Outing")
    before = dana.send(Server.outlines.around(report))
    expect dana.refusal(dana.taking_up(report, by_march(26, 3)))
      == "That would make “Figures” due on Thu, Mar 11, which has passed."
    expect dana.send(Server.outlines.around(report)) == before and movers(line) == [""; 3]

    dana.take_up(report, by_march(29, 3))
    expect dana.deadlines(report) == [24, 17, 12] and movers(line) == ["Dana", "", ""]
    skip_days(7)
    expect line.late_and_own() == (5, 5) and line.days_lost() == [0, 2, 3]
  })
}

test "a day that has begun stays a working day, whatever is taken up" with scenarios {
  play(() => {
    (line, omar) = (working_line(), hire("omar", :admin))
    skip_days(1)
    for day in [15, 29] { omar.add_holiday(day, "Closed") }
    skip_days(13)
    expect line.late_and_own() == (1, 1)
    is_same_day = each(false, true)
    if not is_same_day { skip_days(1) }
    line.dana.take_up(line.report, by_march(30, 3))
    if is_same_day { skip_days(1) }
    expect line.dana.deadlines(line.report) == [24, 18, 15] and line.late_and_own() == (1, 1)
  })
}

test "a holiday that has begun stays one, even if the office drops it" with scenarios {
  play(() => {
    (line, omar) = (working_line(), hire("omar", :admin))
    omar.add_holiday(15, "Closed")
    line.dana.take_up(line.report, by_march(26, 3))
    skip_days(14)
    omar.remove_holiday(15)
    line.dana.take_up(line.report, by_march(26, 3))
    expect line.dana.deadlines(line.report) == [23, 17, 11] and line.late_and_own() == (1, 1)
  })
}

test "holidays aren't taken up in calendar days, after a submission, or from a screen that's behind"
    with scenarios {
  play(() => {
    (dana, marco, omar) = (hire("Dana", :director), hire("Marco"), hire("omar", :admin))
    plan = by_march(26, 3)
    (memo, report) =
      (dana.assign(marco, "Memo", plan), dana.assign(marco, "Report", plan, :working_days))
    omar.add_holiday(26, "Good Friday")
    expect dana.refusal(dana.taking_up(memo, plan))
      == "This work is counted in calendar days, so it has no holidays."

    stale = dana.taking_up(report, plan)
    omar.add_holiday(25, "Outing")
    expect dana.send(stale) fails e and e.code == "changed_elsewhere"
    marco.submit(report)
    expect dana.refusal(dana.taking_up(report, plan)) == "This has already been submitted."
    expect dana.deadlines(report) == [23]
  })
}

test "a holiday that's added just as the list is taken up never gets in unseen" with scenarios {
  play(() => {
    (Line { dana, report, .. }, omar) = (working_line(), hire("omar", :admin))
    omar.add_holiday(26, "Good Friday")
    racing = [
      dana.client.new_call(dana.taking_up(report, by_march(26, 3))),
      omar.client.new_call(Server.holidays.add(march(25), "Outing")),
    ]
    replies = simulate(only: [], () => tasks.map_index(2, i => racing[i].send()))
    expect replies[1].status() == 200
    expect (replies[0].status(), dana.deadlines(report)) is (200, [22, 16, 11])
      | (400, [23, 17, 12])
  })
}
