// Who is listed under "Give it to", and who gets the work, for what's typed there.
import test_tabs { BrowserTab, css }
import server/scenarios
import /src/chains { Place }
import /src/main { play }
import /src/parts
import /src/team { hire, Line, Teammate, working_line }

// Opens "Assign work", and fills in all but "Give it to".
fn Teammate.assigning(self, title: Str) -> BrowserTab {
  tab = @client.open_tab("/")
  tab.click("Assign work")
  tab.type("Title", title)
  tab.type("You need it by", "2027-03-26")
  tab
}

fn enter_twice(tab: BrowserTab) {
  for _ in 0..2 { tab.press("enter") }
}

// The top part of the work whose screen is showing.
fn top_part(tab: BrowserTab) -> Place {
  Place.from_key(tab.address().strip_prefix("/work/") else "") else panic("that's another screen")
}

test "a whole name and Enter give that person the work, and a click gives it to anyone else"
    with scenarios, test_tabs {
  play(() => {
    Line { dana, marco, report, .. } = working_line()
    (elena, _, _) = (hire("Elena"), hire("Rosamund"), hire("Tom"))
    tab = dana.assigning("Pay review")
    tab.type("Give it to", "lena")
    enter_twice(tab)
    expect tab.is_visible("Dana asked Lena on Mon, Mar 1")
    expect elena.client.post_call(Server.parts.details(top_part(tab))).status() == 404

    marcos = marco.open(report)
    marcos.click("Hand down a part")
    marcos.type("Title", "Totals")
    marcos.type("Give it to", "Sam")
    enter_twice(marcos)
    expect marcos.texts(css(".awaited li > div")) == ["Budget Lena", "Totals Sam"]

    more = dana.assigning("More")
    more.type("Give it to", "Lena")
    more.click(css("[role=option] .colleague > span", text: "Elena"))
    more.click("Assign")
    expect more.is_visible("Dana asked Elena on Mon, Mar 1")
  })
}
