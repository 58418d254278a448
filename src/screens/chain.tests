import test_tabs { BrowserTab, css, wait }
import server/scenarios
import /src/main { play }
import /src/team { line_of_four, skip_days }
import ./office { busy_office, Office }

test "the map has each part under its asker, with its deadline and progress"
    with scenarios, test_tabs {
  play(() => {
    Office { lena, statements, .. } = busy_office()
    tab = lena.open(statements)
    expect tab.texts(css(".map .name")) == [
      "Dana Whitfield", "Marco Ruiz", "Lena Okafor (you)", "Sam Patel", "Tom Berg", "Priya Nair",
      "Tom Berg",
    ]
    expect tab.texts(css(".map .due")) == [
      "Fri, Mar 26", "Tue, Mar 23", "Fri, Mar 19", "Tue, Mar 16", "Tue, Mar 16", "Fri, Mar 19",
      "Fri, Mar 19",
    ]
    expect tab.texts(css(".map .badge")) == [
      "In progress", "In progress", "3 days late", "In progress", "6 days late", "Accepted",
      "Submitted", "Taken back",
    ]
    expect tab.texts(css(".map .step")) == ["−3d", "−4d", "−3d"]
    expect tab.texts(css(".map li li li h3")) == ["Regional sales figures", "Auditor's letter"]
    expect tab.texts(css(".map .late h3")) == ["Financial statements", "Regional sales figures"]
    expect tab.texts(css(".map [aria-current] h3")) == ["Financial statements"]
    expect tab.texts(css(".map a"))
      == ["Financial statements", "Regional sales figures", "Auditor's letter"]
  })
}

test "the chain says whose review time is being eaten, until the cause is accepted"
    with scenarios, test_tabs {
  play(() => {
    Office { marco, lena, sam, report, figures, .. } = busy_office()
    tab = marco.open(report)
    expect tab.texts(css(".squeeze strong"))
      == ["You've lost 3 of 4 review days", "Lena Okafor has lost 3 of 3 review days"]
    expect tab.texts(css(".squeeze p"))
      == ["Regional sales figures, from Sam Patel, is 6 days late."; 2]
    expect tab.texts(css(".map .meter small"))
      == ["3 review days", "3 of 4 review days lost", "3 of 3 review days lost"]
    expect tab.count(css(".map .blocks span")) == 10 and tab.count(css(".map .lost")) == 6

    sam.submit(figures)
    wait(1s)
    expect tab.texts(css(".squeeze p")) == [
      "Financial statements, from Lena Okafor, is 3 days late.",
      "Regional sales figures, from Sam Patel, came in 6 days late.",
    ]
    lena.accept(figures)
    wait(1s)
    expect tab.texts(css(".squeeze strong")) == ["You've lost 3 of 4 review days"]
  })
}

test "a screen that's left open overnight shows what has become late" with scenarios, test_tabs {
  play(() => {
    line = line_of_four()
    skip_days(16)
    scenarios.move_clock(14h + 55m)
    tab = line.lena.open(line.budget)
    expect tab.count(css(".squeeze")) == 0
    wait(11m)
    expect tab.texts(css(".squeeze strong")) == ["You've lost 1 of 2 review days"]
  })
}

// Where a mark is drawn in a part's row. It's counted in days from March 1.
fn position(tab: BrowserTab, row: Str, mark: Str) -> Text? {
  tab.attribute(css("[data-part='{row}'] .{mark}"), "style")
}

test "the timeline puts work, review, lost and late days on their dates" with scenarios, test_tabs {
  play(() => {
    Office { marco, report, figures, .. } = busy_office()
    tab = marco.open(report)
    tab.click("Timeline")
    expect tab.attribute(css(".timeline"), "style") == "--days: 26;"
    expect tab.texts(css(".week")) == ["Mar 1", "Mar 8", "Mar 15", "Mar 22"]
    expect tab.attribute(css(".week", text: "Mar 8"), "style") == "--from: 7;"
    expect tab.attribute(css(".today"), "style") == "--from: 21;"

    expect position(tab, "director", "kind-review") == "--from: 23; --length: 3;"
    expect position(tab, "0", "kind-work") == "--from: 0; --length: 19;"
    expect position(tab, "0", "kind-lost") == "--from: 19; --length: 3;"
    expect position(tab, "0", "kind-review") == "--from: 22; --length: 1;"
    expect position(tab, "2", "delivery") == "--from: 11;"
    expect position(tab, "4", "kind-work") == "--from: 2; --length: 14;"
    expect position(tab, "4", "kind-late") == "--from: 16; --length: 6;"
    expect tab.count(css(".track .kind-late")) == 2 and tab.count(css(".track .kind-lost")) == 2
    expect tab.name_of(css("[data-part='4'] .kind-late")) == "Late: Wed, Mar 17 to Mon, Mar 22"

    tab.click(css(".who strong", text: "Regional sales figures"))
    expect tab.address() == "/work/{figures.chain_id}/4" and tab.count(css(".timeline")) == 1
  })
}

test "a part that came in late isn't drawn any later when its deadline moves"
    with scenarios, test_tabs {
  play(() => {
    Office { lena, sam, statements, figures, .. } = busy_office()
    sam.submit(figures)
    tab = lena.open(statements)
    tab.click("Change")
    tab.type("Your review days", "5")
    tab.click("Save")
    expect tab.texts(css(".map .late h3")) == ["Financial statements"]

    tab.click("Timeline")
    expect position(tab, "4", "kind-work") == "--from: 2; --length: 12;"
    expect position(tab, "4", "kind-late") == "--from: 16; --length: 6;"
  })
}

test "the timeline gives the dates of a part that started out late" with scenarios, test_tabs {
  play(() => {
    line = line_of_four()
    skip_days(18)
    tab = line.lena.open(line.lena.hand_down(line.budget, line.sam, "Totals", 2))
    tab.press_in("Timeline", "enter")
    expect position(tab, "3", "kind-late") == "--from: 17; --length: 2;"
    tab.press_in(css("[role=tree]"), "end")
    tab.press("tab")
    wait(1s)
    expect tab.texts(css("[role=tooltip]"))
      == ["Handed down on Fri, Mar 19 · Late: Thu, Mar 18 to Fri, Mar 19"]
  })
}

test "the keyboard can find out when a part that one can't open came in" with scenarios, test_tabs {
  play(() => {
    Office { sam, figures, .. } = busy_office()
    tab = sam.open(figures)
    tab.press_in("Timeline", "enter")
    tab.press_in(css("[role=tree]"), "end")
    for key in ["up", "tab"] { tab.press(key) }
    wait(1s)
    expect tab.texts(css("[role=tooltip]"))
      == ["Time to work: Wed, Mar 3 to Fri, Mar 19 · Submitted on Fri, Mar 12"]
  })
}

test "whatever the pointer can read in a row of the timeline, the keyboard can"
    with scenarios, test_tabs {
  play(() => {
    Office { sam, figures, .. } = busy_office()
    tab = sam.open(figures)
    tab.press_in("Timeline", "enter")
    for row in ["director", "0", "1", "4", "5", "2", "3"] {
      tab.press_in(css("[role=tree]"), if row == "director" { "home" } else { "down" })
      tab.press("tab")
      wait(1s)
      tips = List.filled_by(tab.count(css("[data-part='{row}'] [data-tip]")), i => {
        tab.attribute(css("[data-part='{row}'] > :nth-child({i + 1})"), "data-tip")
          else panic("each mark has a tip")
      })

      expect tab.texts(css("[role=tooltip]")) == [tips.join(" · ")]
    }
  })
}
