// What the screens say of work that's counted in working days.
import test_tabs { css, wait }
import server/scenarios
import /src/main { play }
import /src/team { by_march, hire, Line, skip_days, Teammate, working_line }
import ./steps { fill_in, preview }

fn countdowns(person: Teammate) -> List<Text> { person.read_desk(".when strong") }

test "work is in working days by default, and each form previews the deadline that's saved"
    with scenarios, test_tabs {
  play(() => {
    (dana, marco, lena, sam) = (hire("Dana", :director), hire("Marco"), hire("Lena"), hire("Sam"))
    tab = dana.open_form()
    fill_in(tab, "Report", "Marco")
    tab.type("You need it by", "2027-03-26")
    tab.type("Your review days", "3")
    expect preview(tab)
      == ["Fri, Mar 26 − 3 working days for your review", "Due back on Tue, Mar 23"]
    tab.click("Assign")

    for (asker, own, title, holder, reserved, due) in [
      (marco, "Report", "Budget", "Lena", "4", "Wed, Mar 17"),
      (lena, "Budget", "Figures", "Sam", "3", "Fri, Mar 12"),
    ] {
      theirs = asker.open_desk()
      theirs.click(own)
      theirs.click("Hand down a part")
      fill_in(theirs, title, holder)
      theirs.type("Your review days", reserved)
      expect preview(theirs).last() == "Due back on {due}"
      theirs.click("Hand down")
      expect theirs.texts(css(".sum strong")).last() == due
    }

    expect countdowns(sam) == ["9 working days left"]
    sams = sam.open_desk()
    sams.click("Figures")
    expect sams.texts(css(".sum strong, .sum .reserved > span")) == [
      "Fri, Mar 26", "− 3 working days to review", "Tue, Mar 23", "− 4 working days to review",
      "Wed, Mar 17", "− 3 working days to review", "Fri, Mar 12",
    ]
  })
}

test "new work's preview follows the office's holidays, and later ones follow the work's own"
    with scenarios, test_tabs {
  play(() => {
    (dana, marco, omar) = (hire("Dana", :director), hire("Marco"), hire("Omar", :admin))
    tab = dana.open_form()
    fill_in(tab, "Report", "Marco")
    tab.type("You need it by", "2027-03-29")
    omar.add_holiday(26, "Good Friday")
    wait(3s)
    expect preview(tab).last() == "Due back on Wed, Mar 24"
    tab.type("Count in", "Calendar days")
    expect preview(tab) == ["Mon, Mar 29 − 2 days for your review", "Due back on Sat, Mar 27"]
    tab.type("Count in", "Working days")
    tab.click("Assign")
    expect tab.texts(css(".sum strong")).last() == "Wed, Mar 24"

    omar.remove_holiday(26)
    omar.add_holiday(22, "Outing")
    wait(3s)
    tab.click("Change")
    tab.type("Your review days", "4")
    expect preview(tab).last() == "Due back on Mon, Mar 22"
    tab.click("Save")
    expect tab.texts(css(".sum strong")).last() == "Mon, Mar 22"
  })
}

test "work that's due on Friday is due now over the weekend, and late on Monday"
    with scenarios, test_tabs {
  play(() => {
    Line { lena, sam, .. } = working_line()
    skip_days(11)
    expect countdowns(sam) == ["Today"]
    skip_days(1)
    expect countdowns(sam) == ["Due now"] and lena.read_desk(".squeeze").is_empty()
    expect countdowns(lena) == ["3 working days left", "Due now"]
    expect lena.states_in_all_work() == ["On track"]

    skip_days(2)
    expect countdowns(sam) == ["1 working day late"]
    expect lena.desk_losses()
      == ["You've lost 1 of 3 review days on “Report”", "Figures, from Sam, is 1 working day late."]
  })
}

test "a badge says how late a part is in its own work's days" with scenarios, test_tabs {
  play(() => {
    Line { dana, sam, report, budget, .. } = working_line()
    memo = dana.assign(sam, "Memo", by_march(8, 2), :calendar_days)
    skip_days(8)
    memos = dana.open(memo)
    expect memos.texts(css(".byline .badge")) == ["In progress", "3 days late"]
    expect memos.texts(css(".map .badge.danger")) == ["3 days late"]
    memos.close()

    skip_days(13)
    tab = dana.open(report)
    expect tab.texts(css(".map .badge.danger")) == ["3 working days late", "6 working days late"]
    expect tab.texts(css(".awaited .badge")) == ["In progress", "3 working days late"]
    expect dana.open(budget).texts(css(".byline .badge")) == ["In progress", "3 working days late"]
  })
}

test "on a phone, a late part's badges leave room for its title" with scenarios, test_tabs {
  play(() => {
    Line { dana, report, .. } = working_line()
    skip_days(21)
    tab = dana.open(report)
    tab.resize(340, 800)
    expect tab.bounding_box(css(".awaited li > div")).width > 200.0
  })
}

test "a final date on a Sunday is due now from Friday, and passes by the date"
    with scenarios, test_tabs {
  play(() => {
    (dana, marco) = (hire("Dana", :director), hire("Marco"))
    marco.submit(dana.assign(marco, "Memo", by_march(7, 1), :working_days))
    skip_days(3)
    for countdown in ["1 working day left", "Due now", "Due now", "Today", "1 working day late"] {
      expect countdowns(dana) == [countdown]
      skip_days(1)
    }

    expect dana.states_in_all_work() == ["Past its final date"]
  })
}

test "a holder answers for the working days before a review and after it"
    with scenarios, test_tabs {
  play(() => {
    Line { lena, sam, figures, .. } = working_line()
    skip_days(15)
    sam.submit(figures)
    expect lena.read_desk(".squeeze p") == ["Figures, from Sam, came in 2 working days late."]
    skip_days(3)
    tab = lena.open(figures)
    tab.click("Return")
    expect tab.is_visible("It goes back to Sam, and will be 5 working days late at once.")
    tab.close()
    lena.send_back(figures)
    skip_days(4)
    expect lena.read_desk(".squeeze p").last()
      == "Figures is 7 working days late. Lena returned it on Fri, Mar 19. Sam answers for 4 of those days."
  })
}

test "a part that's returned on the weekend after its deadline isn't called late"
    with scenarios, test_tabs {
  play(() => {
    Line { lena, sam, figures, .. } = working_line()
    sam.submit(figures)
    skip_days(12)
    tab = lena.open(figures)
    tab.click("Return")
    expect tab.is_visible("It goes back to Sam, and is due now.")
  })
}

test "someone who is given a part after its deadline answers for the working days since"
    with scenarios, test_tabs {
  (day, warning, own) = each(
    (16, "That day has passed, so it will start out 2 working days late.", 4),
    (13, "That day has passed.", 6),
  )

  play(() => {
    line = working_line()
    _ = hire("Tom")
    skip_days(day - 1)
    line.lena.take_back(line.figures)
    tab = line.lena.open(line.figures)
    tab.click("Give to someone else")
    fill_in(tab, "Figures", "Tom")
    tab.type("Your review days", "3")
    expect preview(tab)[1..] == ["Due back on Fri, Mar 12", warning]
    tab.click("Hand down")
    tab.close()
    skip_days(22 - day)
    expect line.late_and_own(3) == (6, own)
  })
}
