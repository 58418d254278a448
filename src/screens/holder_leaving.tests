// Parts whose holder's account has been disabled, or whose invitation has been withdrawn.
import test_tabs { BrowserTab, css, wait }
import server/scenarios
import /src/main { play }
import /src/people
import /src/reviewing
import /src/team { by_march, hire, Line, Teammate, working_line }
import /src/work_mail { news_for, settled }
import ./leaving { set_disabled }

fn alerts(tab: BrowserTab) -> List<Text> { tab.texts(css(".alert")) }

fn Teammate.desk(self) -> BrowserTab { @client.open_tab("/") }

const advice = "Take it back and give it to someone else."

test "a part whose holder has left says so, until they're back or it's taken back"
    with scenarios, test_tabs {
  play(() => {
    Line { dana, marco, lena, sam, budget, figures, .. } = working_line()
    sam.submit(figures)
    (desk, screen, danas) = (marco.desk(), marco.open(budget), dana.open(budget))
    since = settled()
    set_disabled(lena, true)
    wait(3s)
    notice = "Lena has left, so nobody can finish “Budget”."
    expect alerts(desk) == ["{notice} {advice}"] and alerts(screen) == ["{notice} {advice}"]
    expect alerts(danas) == [notice] and alerts(dana.desk()).is_empty()
    expect desk.attribute(css(".alert a"), "href") == "/work/{budget.chain_id}/{budget.number}"
    expect marco.refusal(Server.reviewing.accept(marco.sees(figures), ""))
      == "Only the person who handed this down can do that."
    wait(5m)
    for name in ["dana", "marco", "lena", "sam"] { expect news_for(name, since).is_empty() }

    set_disabled(lena, false)
    wait(3s)
    for tab in [desk, screen, danas] { expect alerts(tab).is_empty() }

    set_disabled(lena, true)
    wait(3s)
    expect alerts(desk) == ["{notice} {advice}"]
    marco.take_back(budget)
    wait(3s)
    for tab in [desk, screen, danas] { expect alerts(tab).is_empty() }
  })
}

test "a result from someone who has left has no notice, until it's returned"
    with scenarios, test_tabs {
  play(() => {
    Line { lena, sam, figures, .. } = working_line()
    sam.submit(figures)
    set_disabled(sam, true)
    expect alerts(lena.desk()).is_empty()
    lena.send_back(figures)
    for tab in [lena.desk(), lena.open(figures)] {
      expect alerts(tab) == ["Sam has left, so nobody can finish “Figures”. {advice}"]
    }
  })
}

test "someone who is invited has only left once that's withdrawn" with scenarios, test_tabs {
  play(() => {
    dana = hire("Dana", :director)
    nina_id = dana.invite("Nina")
    _ = dana.assign(Teammate { ..dana, id: nina_id }, "Memo", by_march(26, 3), :working_days)
    desk = dana.desk()
    expect alerts(desk).is_empty()
    dana.send(Server.people.withdraw(nina_id))
    wait(3s)
    expect alerts(desk) == ["Nina has left, so nobody can finish “Memo”. {advice}"]

    // Whoever takes her name doesn't get her work.
    _ = hire("Nina")
    expect alerts(dana.desk()) == ["Nina has left, so nobody can finish “Memo”. {advice}"]
  })
}

test "work that's on nobody's desk gets no notice about a holder" with scenarios, test_tabs {
  play(() => {
    Line { dana, marco, lena, sam, figures, .. } = working_line()
    for person in [dana, copy marco, sam] { set_disabled(person, true) }
    desk = lena.desk()
    expect desk.is_visible("Your desk is clear") and alerts(desk).is_empty()
    expect alerts(lena.open(figures))
      == ["Dana and Marco have both left, so nobody can finish “Report”. It's on nobody's desk."]

    set_disabled(marco, false)
    wait(3s)
    expect alerts(desk) == ["Sam has left, so nobody can finish “Figures”. {advice}"]
  })
}
