// Work whose director's account has been disabled.
import test_tabs { css, wait }
import server/scenarios { kill, start }
import /src/account { signed_in }
import /src/desk
import /src/main { play }
import /src/parts
import /src/people
import /src/reviewing
import /src/team { by_march, calendar_line, hire, Line, set_disabled, skip_days, Teammate }
import ./steps { alerts }

const will_clear =
  "Dana has left, so nobody can accept “Report”. Submitting it will clear it from everyone's desk."

test "work leaves desks once it's submitted to a director who has left, until they're back"
    with scenarios, test_tabs {
  play(() => {
    Line { dana, marco, lena, sam, report, budget, figures } = calendar_line()
    skip_days(9)
    set_disabled(dana.id, true)
    (marcos, sams) = (marco.open_desk(), sam.open(figures))
    marcos.click(css(".tray-to_do a", text: "Report"))
    for tab in [marcos, sams] {
      expect alerts(tab) == [will_clear]
      tab.close()
    }

    skip_days(15)
    marco.take_back(budget)
    watching = marco.open_desk()
    expect watching.is_visible("Dana has lost 2 of 3 review days on “Report”")
    expect marco.states_in_all_work() == ["Running late"]

    tab = marco.open(report)
    tab.click("Submit result")
    expect tab.is_visible(
      "Dana has left, so nobody can accept it. This clears it from everyone's desk."
    )
    tab.type("What are you handing in?", "All that we have.")
    tab.click("Submit")
    wait(1s)
    expect tab.has_text(css(".alert"), "Submitting it has cleared it from everyone's desk.")
    expect watching.is_visible("Your desk is clear") and watching.count(css(".squeeze")) == 0
    for person in [copy marco, lena, sam] {
      expect person.send(Server.desk.mine()).chains.is_empty()
      expect person.states_in_all_work() == ["Director has left"]
    }

    admin = signed_in("admin")
    expect admin.post_call(Server.parts.details(report)).status() == 404
    accepting = Server.reviewing.accept(marco.sees(report), "")
    expect admin.post_call(accepting).status() == 404
    expect marco.client.post_call(accepting).status() == 403
    expect dana.client.post_call(accepting).status() == 401

    set_disabled(dana.id, false)
    wait(1s)
    expect watching.texts(css(".tray-sent_up a")) == ["Report"] and tab.count(css(".alert")) == 0
    expect marco.states_in_all_work() == ["In final review"]
    back = Teammate { ..dana, client: signed_in("dana") }
    expect back.open_desk().texts(css(".tray-to_review a")) == ["Report"]
    back.accept(report)
    expect marco.states_in_all_work() == ["Finished"]
  })
}

test "work that was submitted before its director left goes too, and no other work does"
    with scenarios, test_tabs {
  play(() => {
    (dana, omar, marco) = (hire("Dana", :director), hire("omar", :director), hire("Marco"))
    marco.submit(dana.assign(marco, "Report", by_march(5, 1)))
    marco.submit(omar.assign(marco, "Survey", by_march(5, 1)))
    (memo, photos) =
      (dana.assign(marco, "Memo", by_march(5, 1)), dana.assign(marco, "Photos", by_march(5, 1)))
    marco.submit(memo)
    dana.accept(memo)
    dana.take_back(photos)

    set_disabled(dana.id, true)
    skip_days(9)
    kill()
    start([])
    expect marco.open_desk().texts(css(".tray a")) == ["Survey"]
    expect marco.states_in_all_work()
      == ["Past its final date", "Director has left", "Finished", "Taken back"]
    for over in [memo, photos] { expect marco.open(over).count(css(".alert")) == 0 }
  })
}

test "a part that's submitted to a manager who has left stays on desks, and nobody else accepts it"
    with scenarios, test_tabs {
  play(() => {
    Line { marco, lena, sam, figures, .. } = calendar_line()
    sam.submit(figures)
    set_disabled(lena.id, true)
    expect sam.open_desk().texts(css(".tray-sent_up a")) == ["Figures"]
    expect sam.open(figures).count(css(".alert")) == 0
    expect marco.refusal(Server.reviewing.accept(marco.sees(figures), ""))
      == "Only the person who handed this down can do that."
  })
}

const both_left =
  "Dana and Marco have both left, so nobody can finish “Report”. It's on nobody's desk."

test "work leaves desks while its director and its top part's holder have both left"
    with scenarios, test_tabs {
  play(() => {
    Line { dana, marco, lena, sam, figures, .. } = calendar_line()
    (deadlines, sams) = (sam.deadlines(figures), sam.open_desk())
    skip_days(9)
    set_disabled(marco.id, true)
    expect sam.states_in_all_work() == ["On track"]
    set_disabled(dana.id, true)
    wait(3s)
    for person in [lena, sam] {
      expect person.open_desk().is_visible("Your desk is clear")
      expect person.states_in_all_work() == ["Director has left"]
    }

    expect alerts(sam.open(figures)) == [both_left]

    (back, notices) = each((copy marco, [Text(will_clear)].list()), (copy dana, List<Text>()))
    set_disabled(back.id, false)
    wait(3s)
    expect sams.texts(css(".tray-to_do a")) == ["Figures"]
    expect lena.open_desk().texts(css(".tray-to_do a")) == ["Budget"]
    expect alerts(sam.open(figures)) == notices
    expect sam.deadlines(figures) == deadlines and sam.states_in_all_work() == ["On track"]
  })
}

test "a director never leaves by a withdrawn invitation, and is told of a holder who did once she's back"
    with scenarios, test_tabs {
  play(() => {
    (dana, admin) = (hire("Dana", :director), signed_in("admin"))
    nina_id = dana.invite("Nina")
    _ = dana.assign_by_id(nina_id, "Memo", by_march(26, 3))
    set_disabled(dana.id, true)
    expect admin.send(Server.people.withdraw(dana.id)) fails e and e.code == "in_use"
    admin.send(Server.people.withdraw(nina_id))
    set_disabled(dana.id, false)
    expect Teammate { ..dana, client: signed_in("dana") }.desk_alerts()
      == ["Nina has left, so nobody can finish “Memo”. Take it back and give it to someone else."]
  })
}

test "when both have left, submitted work stays off desks, and work that's over is as it was"
    with scenarios, test_tabs {
  play(() => {
    Line { dana, marco, lena, report, budget, .. } = calendar_line()
    memo = dana.assign(marco, "Memo", by_march(26, 3))
    draft = marco.hand_down(memo, lena, "Draft", 1)
    dana.take_back(memo)
    marco.take_back(budget)
    marco.submit(report)
    for person in [copy dana, copy marco] { set_disabled(person.id, true) }
    expect lena.states_in_all_work() == ["Director has left", "Taken back"]
    expect alerts(lena.open(budget)) == [both_left]
    expect lena.open(draft).count(css(".alert")) == 0

    set_disabled(marco.id, false)
    expect lena.send(Server.desk.mine()).chains.is_empty()
  })
}
