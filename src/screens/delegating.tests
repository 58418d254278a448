import test_tabs { css, role }
import server/scenarios
import /src/main { play }
import /src/team { calendar_line, hire, Line, set_disabled, skip_days }
import ./steps { field_errors, fill_in, preview }

test "a director assigns work, and sees its deadline as they type" with scenarios, test_tabs {
  play(() => {
    (dana, marco) = (hire("Dana", :director), hire("Marco"))
    expect not marco.open_desk().is_visible("Assign work")

    tab = dana.open_form()
    fill_in(tab, "Report", "Marco")
    tab.type("Count in", "Calendar days")
    tab.type("You need it by", "2027-03-03")
    tab.type("Your review days", "0")
    tab.click("Assign")
    expect tab.is_visible("Reserve from 1 to 60 days.")

    tab.type("Your review days", "3")
    expect tab.is_visible("That day has passed.")
    tab.click("Assign")
    expect tab.is_visible("That would make it due on Sun, Feb 28, which has passed.")

    tab.type("You need it by", "2027-03-26")
    expect preview(tab) == ["Fri, Mar 26 − 3 days for your review", "Due back on Tue, Mar 23"]
    tab.click("Assign")
    expect tab.texts(css("h1")) == ["Report"]
    expect tab.texts(css(".sum strong")) == ["Fri, Mar 26", "Tue, Mar 23"]
  })
}

test "review days are asked for with the first part, and kept for the next"
    with scenarios, test_tabs {
  play(() => {
    Line { sam, figures, .. } = calendar_line()
    _ = hire("Tom")
    tab = sam.open_form(figures)
    fill_in(tab, "North", "Tom")
    tab.type("Your review days", "5")
    expect tab.is_visible("Due back on Fri, Mar 12")
    tab.click("Hand down")

    tab.click("Hand down a part")
    expect tab.is_visible("Due back on Fri, Mar 12") and not tab.is_visible("Your review days")
    fill_in(tab, "South", "Tom")
    tab.set_network(:lost_reply(1))
    tab.click("Hand down")
    test_tabs.wait(45s)
    expect sam.deadlines(figures) == [23, 19, 17, 12, 12]
  })
}

test "a late part can be given to someone else, who answers only for the days after that"
    with scenarios, test_tabs {
  play(() => {
    Line { lena, figures, .. } = calendar_line()
    _ = hire("Tom")
    skip_days(18)
    lena.take_back(figures)
    tab = lena.open(figures)
    tab.click("Give to someone else")
    fill_in(tab, "Figures", "Tom")
    tab.type("Your review days", "1")
    expect tab.is_visible("That day has passed, so it will start out 1 day late.")
    tab.type("Your review days", "2")
    expect preview(tab) == [
      "Fri, Mar 19 − 2 days for your review",
      "Due back on Wed, Mar 17",
      "That day has passed, so it will start out 2 days late.",
    ]

    tab.click("Hand down")
    expect tab.texts(css(".squeeze strong, .squeeze p")) == [
      "You've lost 2 of 2 review days",
      "Figures is 2 days late. Lena handed it down on Fri, Mar 19. Tom answers for none of those days.",
    ]

    tab.close()
    skip_days(3)
    expect lena.open(figures).texts(css(".squeeze p")).last()
      == "Figures is 5 days late. Lena handed it down on Fri, Mar 19. Tom answers for 3 of those days."
  })
}

test "there's no warning for a part that will be due today" with scenarios, test_tabs {
  play(() => {
    Line { lena, budget, .. } = calendar_line()
    skip_days(16)
    tab = lena.open_form(budget)
    expect preview(tab).last() == "Due back on Wed, Mar 17"
  })
}

test "the people on offer leave out those above, and those who've left" with scenarios, test_tabs {
  play(() => {
    Line { lena, budget, .. } = calendar_line()
    set_disabled(hire("tamara").id, true)
    tab = lena.open_form(budget)
    tab.type("Give it to", "a")
    expect tab.texts(role(:option))
      == ["Admin", "Sam 1 part in hand. Next: Figures, due Wed, Mar 17"]
  })
}

test "work goes to someone who was picked or named in full, and never to a guess"
    with scenarios, test_tabs {
  play(() => {
    Line { lena, budget, .. } = calendar_line()
    _ = hire("Samantha")
    tab = lena.open_form(budget)
    tab.type("Title", "Totals")
    tab.click("Hand down")
    expect field_errors(tab) == ["This is required."]

    tab.type("Give it to", "Sama")
    tab.press("enter")
    expect tab.value("Give it to") == "Samantha"
    tab.press("down")
    expect tab.count(role(:option)) == 3
    tab.type("Give it to", "Saman")
    tab.press("tab")
    tab.click("Hand down")
    expect field_errors(tab) == ["Choose someone from the list."]

    tab.type("Give it to", " SAM")
    tab.press("tab")
    tab.click("Hand down")
    expect tab.texts(css(".awaited small")) == ["Sam", "Sam"]
  })
}

test "Escape closes the list of people, then takes back what was typed, and only then leaves"
    with scenarios, test_tabs {
  play(() => {
    Line { lena, budget, .. } = calendar_line()
    tab = lena.open_form(budget)
    picked = each("", "Sam")
    if picked != "" { fill_in(tab, "Totals", picked) }
    tab.type("Give it to", "Ad")
    tab.press("escape")
    expect tab.value("Give it to") == "Ad" and tab.count(role(:option)) == 0
    tab.press("escape")
    expect tab.value("Give it to") == picked and not tab.is_visible("Keep writing")
    tab.press("escape")
    expect tab.is_visible("Keep writing")
  })
}

test "someone who leaves after they were picked is refused at the field" with scenarios, test_tabs {
  play(() => {
    Line { lena, sam, budget, .. } = calendar_line()
    tab = lena.open_form(budget)
    fill_in(tab, "Totals", "Sam")
    set_disabled(sam.id, true)
    test_tabs.wait(3s)
    tab.click("Hand down")
    expect field_errors(tab) == ["That person has no active account."]
  })
}
