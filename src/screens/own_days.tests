import test_tabs { css }
import server/scenarios
import /src/main { play }
import /src/team { calendar_line, Line, skip_days }

test "someone whose result was on time doesn't answer for the days before it came back"
    with scenarios, test_tabs {
  play(() => {
    Line { marco, lena, sam, figures, .. } = calendar_line()
    skip_days(4)
    sam.submit(figures)
    if each(false, true) { lena.accept(figures) }
    skip_days(17)
    lena.send_back(figures)
    notice =
      "Figures is 5 days late. Lena returned it on Mon, Mar 22. Sam answers for none of those days."
    expect marco.desk_losses() == [
      "You've lost 3 of 4 review days on “Report”",
      notice,
      "Lena has lost 2 of 2 review days on “Report”",
      notice,
    ]

    skip_days(2)
    sam.submit(figures)
    expect lena.desk_losses().last()
      == "Figures came in 7 days late. Lena returned it on Mon, Mar 22. Sam answers for 2 of those days."
  })
}

test "a notice leaves out the return if the holder answers for every day"
    with scenarios, test_tabs {
  play(() => {
    Line { lena, sam, figures, .. } = calendar_line()
    skip_days(18)
    sam.submit(figures)
    lena.send_back(figures)
    skip_days(3)
    expect lena.desk_losses().last() == "Figures, from Sam, is 5 days late."
  })
}

// What Lena reads of Sam's own days: on her desk, on his part's screen, among the parts that hers
// is waiting for, on the map and on the timeline.
fn own_days_shown(line: Line) -> List<Text> {
  var shown = line.lena.open_desk().texts(css(".tray .own-days"))
  shown += line.lena.open(line.figures).texts(css(".heading .own-days"))
  tab = line.lena.open(line.budget)
  shown += tab.texts(css(".awaited .own-days")) + tab.texts(css(".map .own-days"))
  tab.click("Timeline")
  shown + tab.texts(css(".timeline .own-days"))
}

test "each screen says how many late days are the holder's, unless they all are"
    with scenarios, test_tabs {
  set_time_limit(5m)
  play(() => {
    line = calendar_line()
    skip_days(18)
    line.sam.submit(line.figures)
    skip_days(3)
    expect own_days_shown(line).is_empty()

    line.lena.send_back(line.figures)
    skip_days(1)
    if each(false, true) { line.sam.submit(line.figures) }
    (named, brief) = ("Sam answers for 3 of 6 late days", "Answers for 3 of 6 late days")
    expect own_days_shown(line) == [named, named, brief, brief, brief]
    expect line.sam.open_desk().texts(css(".tray .own-days")) == [named]
  })
}
