import calls { Edit }
import test_tabs { BrowserTab, css, role, wait }
import server/scenarios
import /src/chains { Place }
import /src/main { play }
import /src/scheduling
import /src/team { calendar_line, hire, Line }

fn buttons(tab: BrowserTab) -> List<Text> {
  tab.texts(css(".actions > button")).filter(label => not label.is_empty())
}

test "a result is returned, sent again and accepted, which frees the level above"
    with scenarios, test_tabs {
  play(() => {
    Line { marco, lena, sam, budget, figures, .. } = calendar_line()
    (sams, lenas, lenas_own) = (sam.open(figures), lena.open(figures), lena.open(budget))
    expect buttons(lenas).is_empty() and buttons(lenas_own) == ["Hand down a part"]
    expect lenas_own.texts(css(".awaited a")) == ["Figures"]

    sams.click("Submit result")
    sams.type("What are you handing in?", "First try.")
    sams.click("Submit")
    wait(1s)
    expect buttons(sams).is_empty() and buttons(marco.open(figures)).is_empty()
    expect lenas.texts(css(".outcome > *")) == ["Result from Sam", "First try."]

    lenas.click("Return")
    lenas.click("Return it")
    expect lenas.is_visible("Write something, in up to 5,000 characters.")
    lenas.type("What needs to change?", "Add March.")
    lenas.click("Return it")
    wait(1s)
    expect sams.texts(css(".outcome > *")) == ["Returned by Lena", "Add March."]

    sams.click("Submit result")
    sams.type("What are you handing in?", "Second try.")
    sams.click("Submit")
    wait(1s)
    lenas.click("Accept")
    lenas.click("Accept it")
    wait(1s)
    expect buttons(lenas) == ["Reopen"]
    expect buttons(lenas_own) == ["Hand down a part", "Submit result"]
    expect lenas_own.count(css(".awaited")) == 0
  })
}

test "someone who is submitting is stopped once if the brief has just changed"
    with scenarios, test_tabs {
  play(() => {
    Line { lena, sam, figures, .. } = calendar_line()
    (sams, lenas) = (sam.open(figures), lena.open(figures))
    sams.click("Submit result")
    sams.type("What are you handing in?", "Done.")

    lenas.click("More")
    lenas.click("Edit title and brief")
    lenas.type("Brief", "In euros.")
    lenas.click("Save")
    wait(1s)
    sams.click("Submit")
    expect sams.has_text(css("dialog"), "has changed since") and sam.status(figures) is :working
    sams.click("Submit")
    expect sam.status(figures) is :submitted(_)
  })
}

test "a part is taken back, and given to someone else with the same brief"
    with scenarios, test_tabs {
  play(() => {
    Line { lena, sam, budget, figures, .. } = calendar_line()
    tom = hire("Tom")
    (sams, lenas) = (sam.open(figures), lena.open(figures))
    sams.click("Submit result")
    sams.type("What are you handing in?", "Done.")

    lenas.click("More")
    lenas.click("Take back")
    lenas.click("Take it back")
    expect not lena.open(budget).is_visible("Parts due")

    lenas.click("Give to someone else")
    lenas.type("Give it to", "To")
    lenas.click(role(:option, "Tom"))
    lenas.click("Hand down")
    toms = tom.open(Place { ..figures, number: 3 })
    expect toms.texts(css("h1")) == ["Figures"]
      and toms.has_text(css("main"), "The brief for Figures")

    wait(1s)
    sams.click("Submit")
    sams.click("Submit")
    expect sams.is_visible("This has been taken back.") and buttons(sams).is_empty()
  })
}

test "both people see the deadline that a part goes back with" with scenarios, test_tabs {
  (review_days, due, warning) = each(
    (18, "Mon, Mar 1", "is due on Mon, Mar 1"),
    (20, "Sat, Feb 27", "will be 2 days late at once"),
  )

  play(() => {
    Line { lena, sam, budget, figures, .. } = calendar_line()
    sam.submit(figures)
    _ = lena.send(Server.scheduling.set_review_days(budget, Edit.of(2, review_days)))
    tab = lena.open(figures)
    tab.click("Return")
    expect tab.is_visible("It goes back to Sam, and {warning}.")
    tab.type("What needs to change?", "Add March.")
    tab.click("Return it")
    expect sam.open(figures).texts(css(".deed")).last()
      == "Lena passed on a new deadline: {due}, in place of Wed, Mar 17"
  })
}
