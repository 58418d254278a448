import calls { Edit }
import server/scenarios
import ./main { play }
import ./parts { Wording }
import ./scheduling
import ./team { by_march, calendar_line, Line }

// Does whatever adds this event to the history of Sam's part. A new kind of event has to be listed.
fn cause(event: Event, line: Line, round: Int) {
  Line { dana, lena, sam, figures, .. } = line
  (was, now) = (round % 2, (round + 1) % 2)
  match event {
    :commented => sam.send(Server.history.comment(figures, "Hello."))
    :reworded => {
      wordings = ["Figures", "Sums"].map(title => Wording { title, brief: "The brief for Figures" })
      _ = lena.send(Server.parts.reword(figures, Edit.of(wordings[was], wordings[now])))
    }
    :rescheduled(_, _) => {
      change = Edit.of(by_march(26 + was, 3), by_march(26 + now, 3))
      _ = dana.send(Server.scheduling.set_plan(figures.chain_id, change))
    }
    :submitted | :accepted | :returned | :moved_meanwhile(_, _) => {
      sam.submit(figures)
      if event is :accepted { lena.accept(figures) }
      if event is :moved_meanwhile(from, to) { cause(:rescheduled(from, to), line, round) }
      lena.send_back(figures)
    }
    :handed_down | :taken_back => panic("that happens to a part only once")
  }
}

// Returns the refusal that stopped them.
fn repeat_until_refused(event: Event, line: Line) -> Text {
  for round in 0..1_100 {
    cause(event, line, round) catch error { return error.message }
  }

  "They were never stopped."
}

test "whatever people repeat, a history stays short enough to read, and its part can be finished"
    with scenarios {
  set_time_limit(5m)
  (event, size) = each(
    (Event.commented, 500),
    (Event.reworded, 500),
    (Event.rescheduled(0, 0), 1_000),
    (Event.returned, 1_000),
    (Event.accepted, 1_002),
    (Event.moved_meanwhile(0, 0), 1_001),
  )

  play(() => {
    line = calendar_line()
    Line { lena, sam, budget, figures, .. } = line
    expect repeat_until_refused(event, line).contains("is full")
    expect lena.send(Server.parts.details(figures)).history.size == size

    // A long discussion doesn't stop a poor result from being returned.
    if size == 500 {
      sam.submit(figures)
      lena.send_back(figures)
    }

    if lena.status(figures).is_outstanding() { lena.take_back(figures) }
    lena.submit(budget)
  })
}
