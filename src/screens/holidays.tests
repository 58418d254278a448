import test_tabs { BrowserTab, css, wait }
import server/scenarios
import /src/main { play }
import /src/team { hire }

fn add(tab: BrowserTab, date: Str, name: Str) {
  tab.type("Date", date)
  tab.type("Name", name)
  tab.click("Add")
}

fn listed(tab: BrowserTab) -> List<Text> {
  tab.texts(css("tbody tr > *")).filter(text => not text.is_empty())
}

test "an admin adds and removes holidays, and the others only see them" with scenarios, test_tabs {
  play(() => {
    (omars, danas) =
      (hire("omar", :admin).client.open_tab("/"), hire("dana", :director).client.open_tab("/"))
    for tab in [omars, danas] { tab.click("Holidays") }
    expect danas.is_visible("The office has no holidays yet.")

    omars.click("Add a holiday")
    add(omars, "2100-01-01", "Good Friday")
    expect omars.is_visible("Choose a date from 2000 to 2099.")
    add(omars, "2027-03-27", "Good Friday")
    expect omars.is_visible("That's on a weekend, which is already off.")
    add(omars, "2027-03-26", "Good Friday")
    omars.click("Add a holiday")
    add(omars, "2026-12-25", "Christmas")
    wait(3s)
    expect listed(danas) == ["Fri, Dec 25, 2026", "Christmas", "Fri, Mar 26, 2027", "Good Friday"]
    expect not danas.is_visible("Add a holiday") and danas.count(css("tbody button")) == 0

    omars.click("Remove Christmas, Fri, Dec 25, 2026")
    omars.click("Remove")
    wait(3s)
    expect listed(danas) == ["Fri, Mar 26, 2027", "Good Friday"]
  })
}
