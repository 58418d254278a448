// A form's field for review days, its preview and the deadline that it saves have to agree.
import test_tabs { BrowserTab, css, wait }
import server/scenarios
import /src/main { play }
import /src/team { hire, Line, working_line }
import ./delegating { fill_in }

fn preview(tab: BrowserTab) -> List<Text> { tab.texts(css(".preview > *")) }

test "review days that another tab reserves, and gives up, don't change an open form"
    with scenarios, test_tabs {
  (typed, days, due, day_of_march) = each((false, 2, "Wed, Mar 10", 10), (true, 4, "Mon, Mar 8", 8))
  play(() => {
    (Line { sam, figures, .. }, tom) = (working_line(), hire("Tom"))
    tab = sam.open(figures)
    tab.click("Hand down a part")
    fill_in(tab, "Charts", "Tom")
    if typed { tab.type("Your review days", "{days}") }
    other = sam.hand_down(figures, tom, "Tables", 5)
    wait(3s)
    sam.take_back(other)
    wait(3s)

    expect tab.value("Your review days") == "{days}"
    expect preview(tab)
      == ["Fri, Mar 12 − {days} working days for your review", "Due back on {due}"]
    tab.click("Hand down")
    expect sam.deadlines(figures).last() == day_of_march
  })
}
