// The line under each name, in the forms that assign work and hand a part down.
import test_tabs { BrowserTab, css, wait }
import server/scenarios
import /src/chains { Place }
import /src/main { play }
import /src/people
import /src/team { by_march, hire, Line, set_disabled, skip_days, Teammate, working_line }
import ./steps { names_and_lines, pick_holder }

const figures_line = "1 part in hand. Next: Figures, due Fri, Mar 12"

// Their form, with the list under "Give it to" open.
fn Teammate.open_list(self, below: Place? = none) -> BrowserTab {
  tab = @open_form(below)
  tab.press_in("Give it to", "down")
  tab
}

fn below_the_field(tab: BrowserTab) -> List<Text> { tab.texts(css("#chosen-workload")) }

// What's listed for Sam in their form, which is then closed so that days can pass.
fn Teammate.line_for_sam(self, below: Place? = none) -> Text? {
  tab = @open_list(below)
  tab.type("Give it to", "Sa")
  row = names_and_lines(tab)
  tab.close()
  expect row[0] == "Sam" and row.size <= 2
  row.get(1)
}

test "each name has a line, which isn't searched, and stays below the field once they're chosen"
    with scenarios, test_tabs {
  play(() => {
    dana = working_line().dana
    _ = hire("Tom")
    tab = dana.open_list()
    expect names_and_lines(tab) == [
      "Admin",
      "Lena",
      "1 part in hand. Next: Budget, due Wed, Mar 17",
      "Marco",
      "1 part in hand. Next: Report, due Tue, Mar 23",
      "Sam",
      figures_line,
      "Tom",
    ]

    tab.type("Give it to", "Figures")
    expect names_and_lines(tab).is_empty() and below_the_field(tab).is_empty()
    pick_holder(tab, "Sam")
    tab.type("Title", "Memo")
    expect tab.value("Give it to") == "Sam" and below_the_field(tab) == [figures_line]
    pick_holder(tab, "Tom")
    expect tab.value("Give it to") == "Tom" and below_the_field(tab).is_empty()
  })
}

test "the line below the field is always that of whoever would get the work"
    with scenarios, test_tabs {
  play(() => {
    Line { dana, sam, figures, .. } = working_line()
    tab = dana.open_list()
    pick_holder(tab, "Sam")
    tab.type("Give it to", "Len")
    expect below_the_field(tab).is_empty()
    tab.type("Give it to", "lena")
    expect below_the_field(tab) == ["1 part in hand. Next: Budget, due Wed, Mar 17"]
    for _ in 0..2 { tab.press("escape") }
    expect below_the_field(tab) == [figures_line]

    sam.submit(figures)
    wait(3s)
    expect tab.value("Give it to") == "Sam" and below_the_field(tab).is_empty()
  })
}

test "a tie goes by the alphabet, and a part that's taken back stops counting"
    with scenarios, test_tabs {
  play(() => {
    Line { marco, lena, sam, report, budget, .. } = working_line()
    _ = hire("Tom")
    charts = lena.hand_down(budget, sam, "charts", 3)
    expect names_and_lines(marco.open_list(report)) == [
      "Admin",
      "Lena",
      "1 part in hand. Next: Budget, due Wed, Mar 17",
      "Sam",
      "2 parts in hand. Next: charts, due Fri, Mar 12",
      "Tom",
    ]

    lena.take_back(charts)
    expect marco.line_for_sam(report) == figures_line
  })
}

test "a returned part is in hand again, and being late doesn't stop someone from getting work"
    with scenarios, test_tabs {
  play(() => {
    Line { dana, lena, sam, figures, .. } = working_line()
    skip_days(9)
    sam.submit(figures)
    expect dana.line_for_sam() is none
    skip_days(1)
    lena.send_back(figures)
    expect dana.line_for_sam() == figures_line
    skip_days(2)
    expect dana.line_for_sam() == figures_line

    skip_days(3)
    tab = dana.open_list()
    pick_holder(tab, "Sam")
    expect below_the_field(tab) == ["{figures_line}, 2 working days late"]
    tab.type("Title", "Memo")
    tab.type("You need it by", "2027-03-31")
    tab.click("Assign")
    expect tab.is_visible("Dana asked Sam on Tue, Mar 16")
  })
}

test "a line counts lateness in the next part's own days" with scenarios, test_tabs {
  play(() => {
    Line { dana, sam, .. } = working_line()
    _ = dana.assign(sam, "Memo", by_march(8, 2), :calendar_days)
    skip_days(8)
    expect dana.line_for_sam() == "2 parts in hand. Next: Memo, due Sat, Mar 6, 3 days late"
  })
}

test "a new holiday only moves a line once it's taken up" with scenarios, test_tabs {
  play(() => {
    Line { dana, report, .. } = working_line()
    skip_days(1)
    hire("Omar", :admin).add_holiday(26, "Good Friday")
    expect dana.line_for_sam() == figures_line
    dana.take_up(report, by_march(26, 3))
    expect dana.line_for_sam() == "1 part in hand. Next: Figures, due Thu, Mar 11"
  })
}

test "work that's on nobody's desk is in nobody's line" with scenarios, test_tabs {
  play(() => {
    Line { dana, marco, lena, budget, .. } = working_line()
    for leaver in [dana, copy marco] { set_disabled(leaver.id, true) }
    expect lena.line_for_sam(budget) is none
    set_disabled(marco.id, false)
    expect lena.line_for_sam(budget) == figures_line
  })
}

test "work that the reader has no part in never reaches their browser" with scenarios, test_tabs {
  play(() => {
    (Line { dana, sam, .. }, omar) = (working_line(), hire("Omar", :admin))
    expect omar.line_for_sam() is none
    _ = omar.assign(sam, "Merger", by_march(5, 1))
    tab = dana.open_list()
    pick_holder(tab, "Sam")
    expect below_the_field(tab) == [figures_line] and not tab.received_text().contains("Merger")
  })
}

test "someone who is invited under a freed name doesn't inherit its work"
    with scenarios, test_tabs {
  play(() => {
    dana = hire("Dana", :director)
    first_id = dana.invite("Sam")
    _ = dana.assign_by_id(first_id, "Memo", by_march(8, 2))
    dana.send(Server.people.withdraw(first_id))
    _ = hire("Sam")
    expect dana.line_for_sam() is none
  })
}

test "the longest title doesn't hide the date, even on a phone" with scenarios, test_tabs {
  play(() => {
    (dana, sam) = (hire("Dana", :director), hire("Sam"))
    _ = dana.assign(
      sam,
      each("W".repeat(120), "Long title ".repeat(10)),
      by_march(8, 2),
      :working_days,
    )
    skip_days(18)
    tab = dana.open_desk()
    tab.resize(320, 700)
    tab.click("Assign work")
    tab.type("Give it to", "Sam")
    expect tab.bounding_box(css("[role=listbox]")).width <= tab.bounding_box(css("dialog")).width
    for around in ["[role=listbox]", "dialog"] {
      frame = tab.bounding_box(css(around))
      expect not tab.overflows_horizontally(css(around)) and frame.x + frame.width <= 320.0
      ending = css(if around == "dialog" { "#chosen-workload .when" } else { "{around} .when" })
      expect tab.texts(ending) == ["due Thu, Mar 4", "11 working days late"]
      for words in tab.bounding_boxes(ending) {
        expect words.x >= frame.x and words.x + words.width <= frame.x + frame.width
        expect words.y + words.height <= frame.y + frame.height
      }
    }
  })
}
