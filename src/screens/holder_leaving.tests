// Parts whose holder's account has been disabled, or whose invitation has been withdrawn.
import test_tabs { BrowserTab, css, wait }
import server/scenarios
import /src/chains { Place }
import /src/main { play }
import /src/people
import /src/reviewing
import /src/team { by_march, hire, Line, set_disabled, skip_days, working_line }
import /src/work_mail { news_for, settled }
import ./steps { alerts, listed_names, names_and_lines, preview }

const advice = "Take it back and give it to someone else."

test "a part whose holder has left says so, until they're back or it's taken back"
    with scenarios, test_tabs {
  play(() => {
    Line { dana, marco, lena, sam, budget, figures, .. } = working_line()
    sam.submit(figures)
    (desk, screen, danas) = (marco.open_desk(), marco.open(budget), dana.open(budget))
    since = settled()
    set_disabled(lena.id, true)
    wait(3s)
    notice = "Lena has left, so nobody can finish “Budget”."
    expect alerts(desk) == ["{notice} {advice}"] and alerts(screen) == ["{notice} {advice}"]
    expect alerts(danas) == [notice] and dana.desk_alerts().is_empty()
    expect desk.attribute(css(".alert a"), "href") == "/work/{budget.chain_id}/{budget.number}"
    expect marco.refusal(Server.reviewing.accept(marco.sees(figures), ""))
      == "Only the person who handed this down can do that."
    wait(5m)
    for name in ["dana", "marco", "lena", "sam"] { expect news_for(name, since).is_empty() }

    set_disabled(lena.id, false)
    wait(3s)
    for tab in [desk, screen, danas] { expect alerts(tab).is_empty() }

    set_disabled(lena.id, true)
    wait(3s)
    expect alerts(desk) == ["{notice} {advice}"]
    marco.take_back(budget)
    wait(3s)
    for tab in [desk, screen, danas] { expect alerts(tab).is_empty() }
  })
}

test "a result from someone who has left has no notice, until it's returned"
    with scenarios, test_tabs {
  play(() => {
    Line { lena, sam, figures, .. } = working_line()
    sam.submit(figures)
    set_disabled(sam.id, true)
    expect lena.desk_alerts().is_empty()
    lena.send_back(figures)
    for tab in [lena.open_desk(), lena.open(figures)] {
      expect alerts(tab) == ["Sam has left, so nobody can finish “Figures”. {advice}"]
    }
  })
}

test "someone who is invited has only left once that's withdrawn" with scenarios, test_tabs {
  play(() => {
    dana = hire("Dana", :director)
    nina_id = dana.invite("Nina")
    _ = dana.assign_by_id(nina_id, "Memo", by_march(26, 3), :working_days)
    desk = dana.open_desk()
    expect alerts(desk).is_empty()
    dana.send(Server.people.withdraw(nina_id))
    wait(3s)
    expect alerts(desk) == ["Nina has left, so nobody can finish “Memo”. {advice}"]

    // Whoever takes her name doesn't get her work.
    _ = hire("Nina")
    expect dana.desk_alerts() == ["Nina has left, so nobody can finish “Memo”. {advice}"]
  })
}

test "work that's on nobody's desk gets no notice about a holder" with scenarios, test_tabs {
  play(() => {
    Line { dana, marco, lena, sam, figures, .. } = working_line()
    for person in [dana, copy marco, sam] { set_disabled(person.id, true) }
    desk = lena.open_desk()
    expect desk.is_visible("Your desk is clear") and alerts(desk).is_empty()
    expect alerts(lena.open(figures))
      == ["Dana and Marco have both left, so nobody can finish “Report”. It's on nobody's desk."]

    set_disabled(marco.id, false)
    wait(3s)
    expect alerts(desk) == ["Sam has left, so nobody can finish “Figures”. {advice}"]
  })
}

test "when several people leave, each desk and screen has its own notices, in order"
    with scenarios, test_tabs {
  play(() => {
    (Line { dana, marco, lena, sam, report, budget, figures }, tom) = (working_line(), hire("Tom"))
    _ = marco.hand_down(report, tom, "Charts", 4)
    for person in [lena, tom, dana] { set_disabled(person.id, true) }
    about_dana = "Dana has left, so nobody can accept “Report”. Submitting it will clear it from everyone's desk."
    about_lena = "Lena has left, so nobody can finish “Budget”. {advice}"
    expect marco.desk_alerts()
      == [about_lena, "Tom has left, so nobody can finish “Charts”. {advice}"]
    expect alerts(marco.open(budget)) == [about_dana, about_lena]
    expect alerts(sam.open(figures)) == [about_dana]
    expect marco.states_in_all_work() == ["On track"]
  })
}

test "someone who is invited has left while they're disabled" with scenarios, test_tabs {
  play(() => {
    dana = working_line().dana
    nina_id = dana.invite("Nina")
    _ = dana.assign_by_id(nina_id, "Memo", by_march(26, 3), :working_days)
    set_disabled(nina_id, true)
    expect dana.desk_alerts() == ["Nina has left, so nobody can finish “Memo”. {advice}"]
    set_disabled(nina_id, false)
    expect dana.desk_alerts().is_empty()
  })
}

test "holidays are taken up as usual while a holder has left, who isn't offered more work"
    with scenarios, test_tabs {
  play(() => {
    Line { dana, marco, report, .. } = working_line()
    _ = (hire("Elena"), hire("Tom"))
    set_disabled(marco.id, true)
    hire("Omar", :admin).add_holiday(26, "Good Friday")
    notice = "Marco has left, so nobody can finish “Report”. {advice}"
    expect dana.desk_alerts() == [notice, "The holidays of Report are out of date."]
    dana.take_up(report, by_march(26, 3))
    expect dana.desk_alerts() == [notice] and dana.deadlines(report) == [22, 16, 11]

    tab = dana.open_form()
    tab.press_in("Give it to", "down")
    expect listed_names(tab) == ["Admin", "Elena", "Lena", "Omar", "Sam", "Tom"]
    expect names_and_lines(tab)[2..4] == ["Lena", "1 part in hand. Next: Budget, due Tue, Mar 16"]
  })
}

test "a late part whose holder has left is taken back and given to someone else"
    with scenarios, test_tabs {
  play(() => {
    Line { lena, sam, figures, .. } = working_line()
    _ = (hire("Elena"), hire("Tom"))
    skip_days(14)
    set_disabled(sam.id, true)
    expect lena.desk_alerts() == ["Sam has left, so nobody can finish “Figures”. {advice}"]
    expect lena.desk_losses().first() == "You've lost 1 of 3 review days on “Report”"
    lena.take_back(figures)
    expect lena.desk_alerts().is_empty() and lena.desk_losses().is_empty()

    tab = lena.open(figures)
    tab.click("Give to someone else")
    expect tab.value("Title") == "Figures" and tab.value("Your review days") == "3"
    tab.type("Give it to", " tom ")
    tab.press("enter")
    expect preview(tab)[1..] == [
      "Due back on Fri, Mar 12",
      "That day has passed, so it will start out 1 working day late.",
    ]
    tab.click("Hand down")
    expect lena.desk_losses().last()
      == "Figures is 1 working day late. Lena handed it down on Mon, Mar 15. Tom answers for none of those days."
  })
}

type Stage = begun | figures_in | figures_returned | figures_taken_back | budget_in | report_in

// Takes the work that far, and returns the numbers of the parts that are still to be done.
fn Line.advance(self, stage: Stage) -> List<Int> {
  if stage is :begun { return [0, 1, 2] }
  @sam.submit(@figures)
  match stage {
    :figures_in => return [0, 1]
    :figures_returned => {
      @lena.send_back(@figures)
      return [0, 1, 2]
    }
    :figures_taken_back => {
      @lena.take_back(@figures)
      return [0, 1]
    }
    else => @lena.accept(@figures)
  }

  @lena.submit(@budget)
  if stage is :budget_in { return [0] }
  @marco.accept(@budget)
  @marco.submit(@report)
  []
}

// The notices about a holder. Those about a director are tested in leaving.tests.
fn about_holders(tab: BrowserTab) -> List<Text> {
  found = alerts(tab).filter(alert => alert.contains("has left, so nobody can finish"))
  tab.close()
  found
}

test "whoever leaves, and at whatever stage, just the parts that are stuck say so, to the right people"
    with scenarios, test_tabs {
  set_time_limit(5m)
  stage = each(Stage.all)
  has_left = [each(false, true), each(false, true), each(false, true), each(false, true)]
  play(() => {
    line = working_line()
    to_do = line.advance(stage)

    // Each of these hands a part to the next.
    people = [copy line.dana, copy line.marco, copy line.lena, copy line.sam]
    parts = [("Marco", "Report"), ("Lena", "Budget"), ("Sam", "Figures")]
    for level, person in people {
      if has_left[level] { set_disabled(person.id, true) }
    }

    is_on_desks = not (has_left[0] and has_left[1])
    for level, reader in people {
      if has_left[level] { continue }
      var on_desk = List<Text>()
      for number, (holder, title) in parts {
        var expected = List<Text>()
        if is_on_desks and to_do.has(number) and has_left[number + 1] {
          notice = "{holder} has left, so nobody can finish “{title}”."
          expected.push(if level == number { "{notice} {advice}" } else { notice })
        }

        if level == number { on_desk += expected }
        if level <= number + 1 {
          expect about_holders(reader.open(Place { ..line.report, number })) == expected
        }
      }

      expect about_holders(reader.open_desk()) == on_desk
    }
  })
}

test "the longest title and name stay inside the notice, even on a phone"
    with scenarios, test_tabs {
  play(() => {
    dana = hire("Dana", :director)
    id = dana.invite("N".repeat(100))
    _ = dana.assign_by_id(id, "W".repeat(120), by_march(26, 3))
    dana.send(Server.people.withdraw(id))
    tab = dana.open_desk()
    tab.resize(320, 700)
    notice = tab.bounding_box(css(".alert"))
    expect notice.x + notice.width <= 320.0 and not tab.overflows_horizontally(css(".alert"))
  })
}
