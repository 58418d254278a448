import calls { Edit }
import server/scenarios
import ../share/status { Delivery }
import ./chains { Part }
import ./main { play }
import ./outlines
import ./scheduling
import ./team { by_march, calendar_line, hire, Line, skip_days }

// Marco has handed down parts that are due on day 10. Each arrives on the day given, if ever.
test "the days lost are those that begin with a part still out" (
  arrivals: List<u8?>,
  now: u8,
  days: u8,
) {
  (due, today, reserved) = (10, Int(now % 25), Int(days % 8) + 1)
  arrived = arrivals.map(arrival => arrival.map(day => min(Int(day % 25), today)))

  top = Part { parent: none, title: "Work", holder_id: "marco", handed_on: 0 }
  below = arrived.map(arrival => {
    status = arrival.map(day => Status.submitted(Delivery { day, due_then: due })) else :working
    Part { ..top, parent: 0, holder_id: "sam", status }
  })

  chain = Chain { director_id: "dana", plan: by_march(26, 3), parts: [top] + below }
  late = chain.parts.map(part => days_late(:calendar_days, part.status, due, today))

  var counted = 0
  for day in due + 1..=min(due + reserved, today) {
    if arrived.any(arrival => (arrival else today) >= day) { counted += 1 }
  }

  expect days_lost(chain, late, 0, reserved) == counted
}

// Who has lost how many days, and to which parts.
fn losses(line: Line) -> List<Text> {
  outline = line.dana.send(Server.outlines.around(line.report))
  outline.levels()
    .filter(level => level.days_lost > 0 or not level.causes.is_empty())
    .map(level => {
      titles = level.causes.map(number => outline.cards[number].title)
      "{level.name} {level.days_lost}: {titles.join(", ")}"
    })
}

test "a late part eats its asker's review days first, and then those further up" with scenarios {
  play(() => {
    line = calendar_line()
    skip_days(16)
    expect losses(line).is_empty()
    skip_days(1)
    expect losses(line) == ["Lena 1: Figures"]
    skip_days(1)
    expect losses(line) == ["Lena 2: Figures"]
    skip_days(1)
    expect losses(line) == ["Marco 1: Figures", "Lena 2: Figures"]
    skip_days(8)
    expect losses(line) == ["Dana 3: Figures", "Marco 4: Figures", "Lena 2: Figures"]
  })
}

test "once a late part is in, the delay belongs to whoever has it" with scenarios {
  play(() => {
    line = calendar_line()
    skip_days(17)
    line.sam.submit(line.figures)
    skip_days(3)
    expect losses(line) == ["Marco 2: Budget", "Lena 1: Figures"]

    later = Edit.of(by_march(26, 3), by_march(28, 3))
    _ = line.dana.send(Server.scheduling.set_plan(line.report.chain_id, later))
    expect losses(line).is_empty()
  })
}

test "every branch that's late is blamed, once, and one that came in on time isn't" with scenarios {
  play(() => {
    (line, tom) = (calendar_line(), hire("tom"))
    _ = line.marco.hand_down(line.report, tom, "Photos", 4)
    _ = line.sam.hand_down(line.figures, tom, "Receipts", 1)
    _ = line.lena.hand_down(line.budget, tom, "Totals", 2)
    tom.submit(line.lena.hand_down(line.budget, tom, "Rents", 2))
    skip_days(19)
    expect losses(line)
      == ["Marco 1: Receipts, Totals, Photos", "Lena 2: Receipts, Totals", "Sam 1: Receipts"]
  })
}

// How many days late the report, the budget and the figures are.
fn lateness_in(line: Line) -> List<Int> {
  line.dana.send(Server.outlines.around(line.report)).cards.map(card => card.days_late)
}

test "a returned part is late from its deadline, and gets later until it's in again"
    with scenarios {
  play(() => {
    line = calendar_line()
    line.sam.submit(line.figures)
    skip_days(19)
    expect lateness_in(line) == [0, 1, 0]

    // It's March 20, and the figures were due on the 17th.
    line.lena.send_back(line.figures)
    expect lateness_in(line) == [0, 1, 3]
    expect losses(line) == ["Marco 1: Figures", "Lena 2: Figures"]
    skip_days(2)
    expect lateness_in(line) == [0, 3, 5]

    line.sam.submit(line.figures)
    skip_days(2)
    line.lena.accept(line.figures)
    expect lateness_in(line) == [1, 5, 5]
  })
}

test "a late part that's taken back costs nobody any days" with scenarios {
  play(() => {
    line = calendar_line()
    skip_days(18)
    expect losses(line) == ["Lena 2: Figures"]
    line.lena.take_back(line.figures)
    expect lateness_in(line) == [0, 0, 0] and losses(line).is_empty()
  })
}

test "however its deadline moves, a result is never later than when it came in" with scenarios {
  play(() => {
    line = calendar_line()
    skip_days(18)
    line.sam.submit(line.figures)
    expect lateness_in(line) == [0, 0, 2]
    for (from, to, late) in [(2, 5, 2), (5, 1, 1), (1, 9, 2)] {
      _ = line.lena.send(Server.scheduling.set_review_days(line.budget, Edit.of(from, to)))
      expect lateness_in(line) == [0, 0, late]
    }
  })
}
