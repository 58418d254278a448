import test_tabs { BrowserTab, css, wait }
import server/scenarios { kill, start }
import /src/main { play }
import /src/outlines
import /src/team { by_march, hire, Line, skip_days, working_line }
import /src/work_mail { news_for, settled }
import ./steps { preview }

fn add(tab: BrowserTab, date: Str, name: Str) {
  tab.type("Date", date)
  tab.type("Name", name)
  tab.click("Add")
}

fn table_cells(tab: BrowserTab) -> List<Text> {
  tab.texts(css("tbody tr > *")).filter(text => not text.is_empty())
}

test "an admin adds and removes holidays, and the others only see them" with scenarios, test_tabs {
  play(() => {
    (omars, danas) = (hire("omar", :admin).open_desk(), hire("dana", :director).open_desk())
    for tab in [omars, danas] { tab.click("Holidays") }
    expect danas.is_visible("The office has no holidays yet.")

    omars.click("Add a holiday")
    add(omars, "2100-01-01", "Good Friday")
    expect omars.is_visible("Choose a date from 2000 to 2099.")
    add(omars, "2027-03-27", "Good Friday")
    expect omars.is_visible("That's on a weekend, which is already off.")
    add(omars, "2027-03-26", "Good Friday")
    omars.click("Add a holiday")
    add(omars, "2026-12-25", "Christmas")
    wait(3s)
    expect table_cells(danas)
      == ["Fri, Dec 25, 2026", "Christmas", "Fri, Mar 26, 2027", "Good Friday"]
    expect not danas.is_visible("Add a holiday") and danas.count(css("tbody button")) == 0

    omars.click("Remove Christmas, Fri, Dec 25, 2026")
    omars.click("Remove")
    wait(3s)
    expect table_cells(danas) == ["Fri, Mar 26, 2027", "Good Friday"]
  })
}

const out_of_date = "The holidays of Report are out of date."

fn differences(tab: BrowserTab) -> List<Text> {
  tab.texts(css("dialog li")).map(row => row.words().list().map(word => Text(word)).join(" "))
}

test "a director's desk says that holidays are out of date, until she takes them up"
    with scenarios, test_tabs {
  set_time_limit(2m)
  play(() => {
    (Line { dana, marco, lena, sam, report, .. }, omar) = (working_line(), hire("Omar", :admin))
    _ = dana.assign(marco, "Memo", by_march(26, 3), :calendar_days)
    skip_days(1)
    omar.add_holiday(26, "Good Friday")
    expect dana.desk_alerts() == [out_of_date]
    for other in [copy marco, lena, sam, copy omar] { expect other.desk_alerts().is_empty() }
    expect marco.open(report).count(css(".alert")) == 0

    tab = dana.open_desk()
    tab.click(css(".alert a"))
    tab.click("See what differs")
    expect differences(tab) == ["Good Friday Fri, Mar 26 Added"]
    expect preview(tab)
      == ["Fri, Mar 26 − 3 working days for your review", "Due back on Mon, Mar 22"]
    tab.click("Save")
    expect dana.deadlines(report) == [22, 16, 11] and tab.count(css("dialog, .alert")) == 0
    expect dana.desk_alerts().is_empty()
    tab.close()

    omar.remove_holiday(26)
    kill()
    start([])
    later = dana.open(report)
    later.click("Timeline")
    expect later.texts(css(".holidays li")) == ["Fri, Mar 26: Good Friday"]
    later.click("See what differs")
    expect differences(later) == ["Good Friday Fri, Mar 26 Removed"]
    later.click("Save")
    expect dana.deadlines(report) == [23, 17, 12] and later.count(css(".holidays")) == 0
  })
}

test "the desk leaves out a holiday that has begun or is after the final date, but the form offers the later one"
    with scenarios, test_tabs {
  play(() => {
    (Line { dana, report, .. }, omar) = (working_line(), hire("Omar", :admin))
    skip_days(1)
    omar.add_holiday(15, "Outing")
    omar.add_holiday(29, "Easter Monday")
    skip_days(12)
    expect dana.desk_alerts() == [out_of_date]
    skip_days(1)
    expect dana.desk_alerts().is_empty()

    skip_days(1)
    tab = dana.open(report)
    tab.click("Change")
    expect differences(tab) == ["Easter Monday Mon, Mar 29 Added"]
    tab.type("You need it by", "2027-03-30")
    expect preview(tab)
      == ["Tue, Mar 30 − 3 working days for your review", "Due back on Thu, Mar 25"]
    is_taken_up = each(true, false)
    if is_taken_up {
      tab.click("Take up the office's current holidays")
      expect preview(tab)
        == ["Tue, Mar 30 − 3 working days for your review", "Due back on Wed, Mar 24"]
    }

    tab.click("Save")
    expect dana.deadlines(report) == if is_taken_up { [24, 18, 15] } else { [25, 19, 16] }
    expect dana.desk_alerts().size == Int(not is_taken_up)
  })
}

test "a holiday that only has a new name isn't out of date, but can still be taken up"
    with scenarios, test_tabs {
  play(() => {
    (Line { dana, report, .. }, omar) = (working_line(), hire("Omar", :admin))
    skip_days(1)
    before_the_moves = settled()
    omar.add_holiday(26, "Good Friday")
    dana.take_up(report, by_march(26, 3))
    omar.remove_holiday(26)
    expect dana.desk_alerts() == [out_of_date]
    omar.add_holiday(26, "Easter Friday")
    expect dana.desk_alerts().is_empty()

    // A real difference isn't hidden by the new name beside it.
    omar.add_holiday(25, "Outing")
    expect dana.desk_alerts() == [out_of_date]
    omar.remove_holiday(25)

    since = settled()
    tab = dana.open(report)
    expect tab.count(css(".alert")) == 0
    tab.click("Change")
    expect differences(tab)
      == ["Good Friday Fri, Mar 26 Removed", "Easter Friday Fri, Mar 26 Added"]
    tab.click("Take up the office's current holidays")
    tab.click("Save")
    tab.click("Timeline")
    expect tab.texts(css(".holidays li")) == ["Fri, Mar 26: Easter Friday"]
    expect dana.deadlines(report) == [22, 16, 11]

    wait(1m)
    expect news_for("marco", before_the_moves).size == 2
    for name in ["dana", "marco", "lena", "sam"] { expect news_for(name, since).is_empty() }
  })
}

test "the desk only mentions holidays while the director could take them up"
    with scenarios, test_tabs {
  play(() => {
    (dana, marco, omar) = (hire("Dana", :director), hire("Marco"), hire("Omar", :admin))
    report = dana.assign(marco, "Report", by_march(26, 3), :working_days)
    omar.add_holiday(26, "Good Friday")
    marco.submit(report)
    expect dana.desk_alerts().is_empty()
    dana.send_back(report)
    expect dana.desk_alerts() == [out_of_date]
  })
}

test "the form says why a holiday can't be taken up alone, and stops once if the list changes"
    with scenarios, test_tabs {
  play(() => {
    (Line { dana, report, .. }, omar) = (working_line(), hire("Omar", :admin))
    skip_days(14)
    omar.add_holiday(19, "Outing")
    tab = dana.open(report)
    tab.click("See what differs")
    tab.click("Save")
    expect tab.is_visible("That would make “Figures” due on Thu, Mar 11, which has passed.")

    tab.type("You need it by", "2027-03-29")
    omar.remove_holiday(19)
    omar.add_holiday(26, "Good Friday")
    wait(3s)
    tab.click("Save")
    expect dana.send(Server.outlines.around(report)).calendar == :working_days([])
    expect differences(tab) == ["Good Friday Fri, Mar 26 Added"]
    wait(1s)
    tab.click("Save")
    expect tab.texts(css(".sum strong")) == ["Mon, Mar 29", "Tue, Mar 23", "Wed, Mar 17"]
  })
}
