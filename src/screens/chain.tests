import test_tabs { BrowserTab, css, wait }
import server/scenarios
import /src/main { play }
import /src/team { by_march, calendar_line, hire, Line, skip_days, working_line }
import ./office { busy_office, Office }

test "the map has each part under its asker, with its deadline and progress"
    with scenarios, test_tabs {
  play(() => {
    Office { lena, statements, .. } = busy_office()
    tab = lena.open(statements)
    expect tab.texts(css(".map .name")) == [
      "Dana Whitfield", "Marco Ruiz", "Lena Okafor (you)", "Sam Patel", "Tom Berg", "Priya Nair",
      "Tom Berg",
    ]
    expect tab.texts(css(".map .due")) == [
      "Fri, Mar 26", "Tue, Mar 23", "Fri, Mar 19", "Tue, Mar 16", "Tue, Mar 16", "Fri, Mar 19",
      "Fri, Mar 19",
    ]
    expect tab.texts(css(".map .badge")) == [
      "In progress", "In progress", "3 days late", "In progress", "6 days late", "Accepted",
      "Submitted", "Taken back",
    ]
    expect tab.texts(css(".map .step")) == ["−3d", "−4d", "−3d"]
    expect tab.texts(css(".map li li li h3")) == ["Regional sales figures", "Auditor's letter"]
    expect tab.texts(css(".map .late h3")) == ["Financial statements", "Regional sales figures"]
    expect tab.texts(css(".map [aria-current] h3")) == ["Financial statements"]
    expect tab.texts(css(".map a"))
      == ["Financial statements", "Regional sales figures", "Auditor's letter"]
  })
}

test "the chain says whose review time is being eaten, until the cause is accepted"
    with scenarios, test_tabs {
  play(() => {
    Office { marco, lena, sam, report, figures, .. } = busy_office()
    tab = marco.open(report)
    expect tab.texts(css(".squeeze strong"))
      == ["You've lost 3 of 4 review days", "Lena Okafor has lost 3 of 3 review days"]
    expect tab.texts(css(".squeeze p"))
      == ["Regional sales figures, from Sam Patel, is 6 days late."; 2]
    expect tab.texts(css(".map .meter small"))
      == ["3 review days", "3 of 4 review days lost", "3 of 3 review days lost"]
    expect tab.count(css(".map .blocks span")) == 10 and tab.count(css(".map .lost")) == 6

    sam.submit(figures)
    wait(1s)
    expect tab.texts(css(".squeeze p")) == [
      "Financial statements, from Lena Okafor, is 3 days late.",
      "Regional sales figures, from Sam Patel, came in 6 days late.",
    ]
    lena.accept(figures)
    wait(1s)
    expect tab.texts(css(".squeeze strong")) == ["You've lost 3 of 4 review days"]
  })
}

test "a screen that's left open overnight shows what has become late" with scenarios, test_tabs {
  play(() => {
    line = calendar_line()
    skip_days(16)
    scenarios.move_clock(14h + 55m)
    tab = line.lena.open(line.budget)
    expect tab.count(css(".squeeze")) == 0
    wait(11m)
    expect tab.texts(css(".squeeze strong")) == ["You've lost 1 of 2 review days"]
  })
}

// Where a mark is drawn in a part's row. It's counted in days from March 1.
fn position(tab: BrowserTab, row: Str, mark: Str) -> Text? {
  tab.attribute(css("[data-part='{row}'] .{mark}"), "style")
}

test "the timeline puts work, review, lost and late days on their dates" with scenarios, test_tabs {
  play(() => {
    Office { marco, report, figures, .. } = busy_office()
    tab = marco.open(report)
    tab.click("Timeline")
    expect tab.attribute(css(".timeline"), "style") == "--days: 26;"
    expect tab.texts(css(".week")) == ["Mar 1", "Mar 8", "Mar 15", "Mar 22"]
    expect tab.attribute(css(".week", text: "Mar 8"), "style") == "--from: 7;"
    expect tab.attribute(css(".today"), "style") == "--from: 21;"

    expect position(tab, "director", "kind-review") == "--from: 23; --length: 3;"
    expect position(tab, "0", "kind-work") == "--from: 0; --length: 19;"
    expect position(tab, "0", "kind-lost") == "--from: 19; --length: 3;"
    expect position(tab, "0", "kind-review") == "--from: 22; --length: 1;"
    expect position(tab, "2", "delivery") == "--from: 11;"
    expect position(tab, "4", "kind-work") == "--from: 2; --length: 14;"
    expect position(tab, "4", "kind-late") == "--from: 16; --length: 6;"
    expect tab.count(css(".track .kind-late")) == 2 and tab.count(css(".track .kind-lost")) == 2
    expect tab.count(css(".off")) == 0
    expect tab.name_of(css("[data-part='4'] .kind-late")) == "Late: Wed, Mar 17 to Mon, Mar 22"

    tab.click(css(".who strong", text: "Regional sales figures"))
    expect tab.address() == "/work/{figures.chain_id}/4" and tab.count(css(".timeline")) == 1
  })
}

test "a part that came in late isn't drawn any later when its deadline moves"
    with scenarios, test_tabs {
  play(() => {
    Office { lena, sam, statements, figures, .. } = busy_office()
    sam.submit(figures)
    tab = lena.open(statements)
    tab.click("Change")
    tab.type("Your review days", "5")
    tab.click("Save")
    expect tab.texts(css(".map .late h3")) == ["Financial statements"]

    tab.click("Timeline")
    expect position(tab, "4", "kind-work") == "--from: 2; --length: 12;"
    expect position(tab, "4", "kind-late") == "--from: 16; --length: 6;"
  })
}

test "the timeline gives the dates of a part that started out late" with scenarios, test_tabs {
  play(() => {
    line = calendar_line()
    skip_days(18)
    tab = line.lena.open(line.lena.hand_down(line.budget, line.sam, "Totals", 2))
    tab.press_in("Timeline", "enter")
    expect position(tab, "3", "kind-late") == "--from: 17; --length: 2;"
    tab.press_in(css("[role=tree]"), "end")
    tab.press("tab")
    wait(1s)
    expect tab.texts(css("[role=tooltip]"))
      == ["Handed down on Fri, Mar 19 · Late: Thu, Mar 18 to Fri, Mar 19"]
  })
}

test "the keyboard can find out when a part that one can't open came in" with scenarios, test_tabs {
  play(() => {
    Office { sam, figures, .. } = busy_office()
    tab = sam.open(figures)
    tab.press_in("Timeline", "enter")
    tab.press_in(css("[role=tree]"), "end")
    for key in ["up", "tab"] { tab.press(key) }
    wait(1s)
    expect tab.texts(css("[role=tooltip]"))
      == ["Time to work: Wed, Mar 3 to Fri, Mar 19 · Submitted on Fri, Mar 12"]
  })
}

test "whatever the pointer can read in a row of the timeline, the keyboard can"
    with scenarios, test_tabs {
  play(() => {
    Office { sam, figures, .. } = busy_office()
    tab = sam.open(figures)
    tab.press_in("Timeline", "enter")
    for row in ["director", "0", "1", "4", "5", "2", "3"] {
      tab.press_in(css("[role=tree]"), if row == "director" { "home" } else { "down" })
      tab.press("tab")
      wait(1s)
      tips = List.filled_by(tab.count(css("[data-part='{row}'] [data-tip]")), i => {
        tab.attribute(css("[data-part='{row}'] > :nth-child({i + 1})"), "data-tip")
          else panic("each mark has a tip")
      })

      expect tab.texts(css("[role=tooltip]")) == [tips.join(" · ")]
    }
  })
}

// What each mark in a part's row says of itself.
fn marks(tab: BrowserTab, row: Str) -> List<Text> {
  List.filled_by(tab.count(css("[data-part='{row}'] > *")), i => {
    tab.name_of(css("[data-part='{row}'] > :nth-child({i + 1})"))
  })
}

fn shading(tab: BrowserTab) -> List<Text?> {
  List.filled_by(tab.count(css(".calendar .off")), i => {
    tab.attribute(css(".calendar .off:nth-child({i + 1})"), "style")
  })
}

test "the timeline shades weekends, and lost days end on the last working day lost"
    with scenarios, test_tabs {
  play(() => {
    Line { marco, report, .. } = working_line()
    skip_days(21)
    tab = marco.open(report)
    tab.click("Timeline")
    expect shading(tab) == [5, 12, 19].map(from => some("--from: {from}; --length: 2;"))
    expect position(tab, "0", "kind-lost") == "--from: 17; --length: 5;"
    expect marks(tab, "0") == [
      "Time to work: Mon, Mar 1 to Wed, Mar 17",
      "Review days lost: Thu, Mar 18 to Mon, Mar 22",
      "Review days: Tue, Mar 23",
    ]
    expect marks(tab, "1")[1..]
      == ["Review days lost: Mon, Mar 15 to Wed, Mar 17", "Late: Thu, Mar 18 to Mon, Mar 22"]
    expect marks(tab, "2")[1..] == ["Late: Mon, Mar 15 to Mon, Mar 22"]
  })
}

test "the timeline names the work's holidays, and draws no day off as late or left for review"
    with scenarios, test_tabs {
  play(() => {
    (dana, marco, omar) = (hire("Dana", :director), hire("Marco"), hire("Omar", :admin))
    omar.add_holiday(12, "Founders' Day")
    omar.add_holiday(26, "Good Friday")
    memo = dana.assign(marco, "Memo", by_march(13, 2), :working_days)
    skip_days(13)
    tab = dana.open(memo)
    tab.click("Timeline")
    expect tab.texts(css(".holidays li")) == ["Fri, Mar 12: Founders' Day"]
    expect shading(tab) == [some("--from: 5; --length: 2;"), some("--from: 11; --length: 3;")]
    expect tab.attribute(css(".today"), "style") == "--from: 13;"
    expect marks(tab, "director") == ["Review days lost: Wed, Mar 10 to Thu, Mar 11"]
    expect marks(tab, "0")[1..] == ["Late: Wed, Mar 10 to Thu, Mar 11"]
  })
}
