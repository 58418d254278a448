import server/scenarios
import ./main { play }
import ./reviewing
import ./scheduling
import ./team { ask, ask_by_id, by_march, calendar_line, hire, Line, set_disabled, skip_days }

test "a director can assign work to any active colleague, and a member can't" with scenarios {
  play(() => {
    (dana, marco) = (hire("Dana", :director), hire("Marco"))
    plan = by_march(26, 3)
    _ = dana.send(Server.delegating.assign(ask(marco, "Report"), plan, :calendar_days))
    expect marco.refusal(Server.delegating.assign(ask(dana, "Report"), plan, :calendar_days))
      == "Only a director can assign new work."
    expect marco.refusal(Server.delegating.colleagues(none))
      == "Only a director can assign new work."
    expect dana.refusal(Server.delegating.assign(ask(dana, "Report"), plan, :calendar_days))
      == "You can't assign work to yourself."

    set_disabled(marco.id, true)
    request = ask_by_id(each(copy marco.id, "nobody"), "Report")
    expect dana.refusal(Server.delegating.assign(request, plan, :calendar_days))
      == "That person has no active account."
  })
}

test "work can be due on the day that it's assigned, but not before" with scenarios {
  play(() => {
    (dana, marco) = (hire("Dana", :director), hire("Marco"))
    _ = dana.send(Server.delegating.assign(ask(marco, "Report"), by_march(4, 3), :calendar_days))
    expect dana.refusal(
      Server.delegating.assign(ask(marco, "Report"), by_march(4, 4), :calendar_days)
    ) == "That would make it due on Sun, Feb 28, which has passed."
  })
}

test "each deadline is the one above it, minus the review days reserved there" with scenarios {
  play(() => {
    Line { marco, sam, report, figures, .. } = calendar_line()
    _ = marco.hand_down(report, sam, "Photos", 4)
    expect sam.deadlines(figures) == [23, 19, 17, 19]
  })
}

test "only its holder hands work down, and never back up the line" with scenarios {
  play(() => {
    Line { dana, marco, lena, sam, budget, .. } = calendar_line()
    tom = hire("tom")
    to_tom = Server.delegating.hand_down(budget, ask(tom, "Totals"), 2)
    expect marco.refusal(to_tom) == "Only the person who holds this work can do that."
    expect sam.refusal(to_tom) == "Only the person who holds this work can do that."
    expect tom.refusal(to_tom) == "That work doesn't exist, or you have no part in it."
    for holder in [dana, marco, copy lena] {
      expect lena.refusal(Server.delegating.hand_down(budget, ask(holder, "Totals"), 2))
        == "A part can't go to you, or to anyone above you."
    }
  })
}

test "a part can't be handed down to a disabled account, or to an id that's nobody's"
    with scenarios {
  play(() => {
    Line { lena, budget, .. } = calendar_line()
    tom = hire("tom")
    set_disabled(tom.id, true)
    for holder_id in [copy tom.id, "nobody", ""] {
      request = ask_by_id(holder_id, "Totals")
      expect lena.refusal(Server.delegating.hand_down(budget, request, 2))
        == "That person has no active account."
    }

    choosing = Server.delegating.colleagues(budget)
    expect lena.send(choosing).map(it => it.name) == ["Admin", "Sam"]

    set_disabled(tom.id, false)
    expect lena.send(choosing).map(it => it.name) == ["Admin", "Sam", "tom"]
    expect lena.hand_down(budget, tom, "Totals", 2).number == 3
  })
}

test "handing down a part can't move another's deadline, but it can start out late" with scenarios {
  play(() => {
    Line { lena, sam, budget, figures, .. } = calendar_line()
    totals = ask(hire("tom"), "Totals")
    expect lena.refusal(Server.delegating.hand_down(budget, totals, 5))
      == "You've already reserved 2 days to review the parts of this work."
    (review_days, due) = each((16, 1), (17, 0))
    _ = sam.send(Server.delegating.hand_down(figures, totals, review_days))
    expect sam.deadlines(figures) == [23, 19, 17, due]
  })
}

test "a part that starts out late has to be accepted, and can't be brought further forward"
    with scenarios {
  play(() => {
    Line { dana, marco, lena, budget, figures, .. } = calendar_line()
    skip_days(18)
    lena.take_back(figures)
    _ = lena.hand_down(budget, hire("tom"), "Figures", 2)
    expect lena.deadlines(budget) == [23, 19, 17, 17]
    expect lena.refusal(Server.reviewing.submit(lena.sees(budget), "Done."))
      == "You can't submit this until you've accepted every part that you handed down."
    expect lena.refusal(Server.scheduling.set_review_days(budget, calls.Edit.of(2, 3)))
      == "That would make “Figures” due on Tue, Mar 16, which has passed."
    expect dana.refusal(
      Server.delegating.assign(ask(marco, "Memo"), by_march(20, 3), :calendar_days)
    ) == "That would make it due on Wed, Mar 17, which has passed."
  })
}

test "someone reserves from 1 to 60 review days" {
  expect [0, 1, 60, 61].filter(count => ReviewDays.of(count) is not none) == [1, 60]
}

test "a chain has room for 200 parts" {
  request = Request { title: "Work", brief: "", holder_id: "marco" }
  var chain = Chain {
    director_id: "dana",
    plan: by_march(26, 3),
    parts: [new_part(none, request, 0)],
  }

  while chain.parts.size < 200 {
    check_fits(chain, 0, "sam", 2)
    chain.parts.push(new_part(0, Request { ..request, holder_id: "sam" }, 0))
  }

  expect check_fits(chain, 0, "sam", 2) fails e and e.message.contains("more than 200 parts")
}

test "taking a part back calls off what's unfinished below it, and nothing else" with scenarios {
  play(() => {
    Line { dana, marco, lena, sam, report, budget, figures } = calendar_line()
    tom = hire("tom")
    receipts = sam.hand_down(figures, tom, "Receipts", 1)
    photos = marco.hand_down(report, tom, "Photos", 4)
    totals = lena.hand_down(budget, tom, "Totals", 2)
    tom.submit(totals)
    lena.accept(totals)
    tom.submit(receipts)

    expect dana.refusal(Server.delegating.take_back(dana.sees(budget), ""))
      == "Only the person who handed this down can do that."
    marco.take_back(budget)
    for place in [copy budget, copy figures, receipts] { expect dana.status(place) is :taken_back }
    expect dana.status(photos) is :working and dana.status(totals) is :accepted(_)
    expect lena.send(Server.parts.details(budget)).history[1].text == "Not needed."
    expect sam.send(Server.parts.details(figures)).history[1].text == ""

    expect sam.refusal(Server.reviewing.submit(sam.sees(figures), "Done."))
      == "This has been taken back."
    expect lena.refusal(Server.reviewing.send_back(lena.sees(totals), "Again."))
      == "The work that this part was for has been taken back."
  })
}

test "someone who takes back their only part can do the work themselves" with scenarios {
  play(() => {
    Line { marco, lena, budget, figures, .. } = calendar_line()
    lena.take_back(figures)
    lena.submit(budget)
    marco.accept(budget)
    expect marco.refusal(Server.delegating.take_back(marco.sees(budget), ""))
      == "This has already been accepted."
  })
}
