import tasks
import server/scenarios { kill, start }
import ./delegating
import ./main { play }
import ./team { ask, calendar_line, hire, Line }

const only_asker = "Only the person who handed this down can do that."
const parts_first = "You can't submit this until you've accepted every part that you handed down."

test "acceptance travels back up, one level at a time" with scenarios {
  play(() => {
    Line { dana, marco, lena, sam, report, budget, figures } = calendar_line()
    expect lena.refusal(Server.reviewing.submit(lena.sees(budget), "Done.")) == parts_first
    sam.submit(figures)
    expect lena.refusal(Server.reviewing.submit(lena.sees(budget), "Done.")) == parts_first
    lena.send_back(figures)
    expect lena.refusal(Server.reviewing.submit(lena.sees(budget), "Done.")) == parts_first

    sam.submit(figures)
    lena.accept(figures)
    lena.submit(budget)
    expect marco.refusal(Server.reviewing.submit(marco.sees(report), "Done.")) == parts_first
    marco.accept(budget)
    marco.submit(report)
    dana.accept(report)
    expect dana.status(report) is :accepted(_)
  })
}

test "nobody but its asker can accept or return a part, not even the director" with scenarios {
  play(() => {
    Line { dana, marco, lena, sam, figures, .. } = calendar_line()
    expect lena.refusal(Server.reviewing.submit(lena.sees(figures), "Done."))
      == "Only the person who holds this work can do that."
    expect lena.refusal(Server.reviewing.accept(lena.sees(figures), ""))
      == "This hasn't been submitted."
    expect lena.refusal(Server.reviewing.send_back(lena.sees(figures), "No."))
      == "This hasn't been submitted."

    sam.submit(figures)
    for other in [dana, marco, sam] {
      expect other.refusal(Server.reviewing.accept(other.sees(figures), "")) == only_asker
      expect other.refusal(Server.reviewing.send_back(other.sees(figures), "No.")) == only_asker
    }
  })
}

test "submitted work can't gain an unaccepted part until it has been returned" with scenarios {
  play(() => {
    Line { marco, lena, sam, budget, figures, .. } = calendar_line()
    sam.submit(figures)
    lena.accept(figures)
    lena.submit(budget)
    expect lena.refusal(Server.reviewing.send_back(lena.sees(figures), "Wait."))
      == "You've submitted the work that this part went into, so it can't be reopened."
    expect lena.refusal(Server.delegating.hand_down(budget, ask(sam, "Totals"), 2))
      == "This has already been submitted."

    marco.send_back(budget)
    lena.send_back(figures)
    expect lena.refusal(Server.reviewing.submit(lena.sees(budget), "Done.")) == parts_first
  })
}

test "a result that the asker hasn't seen isn't accepted, but a comment stops nothing"
    with scenarios {
  play(() => {
    Line { lena, sam, figures, .. } = calendar_line()
    sam.submit(figures)
    first_result = lena.sees(figures)
    lena.send_back(figures)
    sam.submit(figures)
    expect lena.send(Server.reviewing.accept(first_result, "")) fails e
      and e.code == "changed_elsewhere"

    second_result = lena.sees(figures)
    sam.send(Server.history.comment(figures, "Any news?"))
    lena.send(Server.reviewing.accept(second_result, ""))
  })
}

test "of a submission and a new part that are sent at once, just one is saved" with scenarios {
  play(() => {
    Line { sam, figures, .. } = calendar_line()
    racing = [
      sam.client.new_call(Server.reviewing.submit(sam.sees(figures), "Done.")),
      sam.client.new_call(Server.delegating.hand_down(figures, ask(hire("tom"), "Totals"), 1)),
    ]
    replies = simulate(only: [], () => tasks.map_index(2, i => racing[i].send()))
    expect replies.map(reply => reply.status()).sorted() == [200, 403]
  })
}

test "two people who submit parts of one chain at once are both saved" with scenarios {
  play(() => {
    Line { lena, sam, budget, figures, .. } = calendar_line()
    tom = hire("tom")
    totals = lena.hand_down(budget, tom, "Totals", 2)
    racing = [
      sam.client.new_call(Server.reviewing.submit(sam.sees(figures), "Done.")),
      tom.client.new_call(Server.reviewing.submit(tom.sees(totals), "Done.")),
    ]
    _ = simulate(only: [], () => tasks.map_index(2, i => racing[i].send()))
    expect lena.status(figures) is :submitted(_) and lena.status(totals) is :submitted(_)
  })
}

test "an acceptance is saved once, through lost replies, crashes and a restart" with scenarios {
  set_time_limit(5m)
  play(() => {
    Line { lena, sam, figures, .. } = calendar_line()
    sam.submit(figures)
    accepting = Server.reviewing.accept(lena.sees(figures), "Thanks.")
    same_call = lena.client.with_header("idempotency-key", "first-acceptance")
    _ = simulate(() => same_call.post_call(accepting))
    same_call.send(accepting)
    kill()
    start([])
    expect sam.status(figures) is :accepted(_)
    expect sam.send(Server.parts.details(figures)).history.count(it => it.event is :accepted) == 1
  })
}

test "a submission and a return each need a note, whatever the page sends" with scenarios {
  play(() => {
    Line { lena, sam, figures, .. } = calendar_line()
    for (person, route) in [(sam, "submit"), (lena, "send_back")] {
      seen = person.client.post_call(Server.parts.details(figures)).json_at("version")
      for (note, status) in [(" ", 400), ("Done.", 200)] {
        body = "\{\"seen\":{seen},\"note\":\"{note}\"\}"
        expect person.client.post("/_calls/reviewing/{route}", body).status() == status
      }
    }
  })
}

test "a part isn't taken back over a result that its asker hasn't seen" with scenarios {
  play(() => {
    Line { lena, sam, figures, .. } = calendar_line()
    unfinished = lena.sees(figures)
    sam.submit(figures)
    expect lena.send(Server.delegating.take_back(unfinished, "")) fails e
      and e.code == "changed_elsewhere"
  })
}
