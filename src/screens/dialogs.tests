import test_tabs { css }
import server/scenarios
import /src/main { play }
import /src/team { by_march, calendar_line, hire, Line }

test "a result that's being written isn't lost to a press of Escape" with scenarios, test_tabs {
  play(() => {
    Line { sam, figures, .. } = calendar_line()
    tab = sam.open(figures)
    tab.click("Submit result")
    tab.type("What are you handing in?", "An hour's writing.")
    tab.press("escape")
    expect tab.value("What are you handing in?") == "An hour's writing."

    tab.click("Keep writing")
    tab.click("Submit")
    expect sam.status(figures) is :submitted(_)
  })
}

test "every form asks before it drops what was typed, and closes at once if nothing was"
    with scenarios, test_tabs {
  (steps, field, typed) = each(
    ("My desk > Assign work", "Brief", "Forty pages."),
    ("People > Invite someone", "Their name", "Ann"),
    ("Change", "You need it by", "2027-03-30"),
    ("More > Edit title and brief", "Brief", "In euros."),
    ("More > Take back", "Say why, if you like", "Not needed."),
    ("My desk > Memo > Hand down a part", "Title", "Totals"),
    ("My desk > Memo > Submit result", "What are you handing in?", "Done."),
  )

  play(() => {
    Line { dana, report, .. } = calendar_line()
    _ = hire("omar", :director).assign(dana, "Memo", by_march(26, 3))
    tab = dana.open(report)
    for step in steps.split_text(" > ") { tab.click(step) }
    tab.press("escape")
    expect tab.count(css("dialog")) == 0

    for step in steps.split_text(" > ") { tab.click(step) }
    tab.type(field, typed)
    for _ in 0..3 { tab.press("escape") }
    expect tab.value(field) == typed
    tab.click("Discard")
    expect tab.count(css("dialog")) == 0
  })
}
