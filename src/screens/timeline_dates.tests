// The dates along the top of the timeline.
import calls { Edit }
import test_tabs { becomes_true, BrowserTab, css }
import server/scenarios
import /src/account { sign_in_by_form }
import /src/chains { Plan }
import /src/main { play }
import /src/scheduling
import /src/team { by_march, hire, march }

const date = ".week > span"

// Returns the dates that show, none of which may be cut off or run into the next.
fn whole_dates(tab: BrowserTab) -> List<Text> {
  (frame, boxes) = (tab.bounding_box(css(".timeline")), tab.bounding_boxes(css(date)))
  for i, box in boxes {
    expect frame.x <= box.x and box.x + box.width <= frame.x + frame.width
    if boxes.get(i + 1) is some(next) { expect box.x + box.width <= next.x }
  }

  tab.texts(css(date))
}

test "a last date that a phone has no room for is left out, and a wide screen has it"
    with scenarios, test_tabs {
  play(() => {
    (dana, marco) = (hire("Dana", :director), hire("Marco"))
    tab = dana.open(dana.assign(marco, "Memo", by_march(15, 1), :working_days))
    tab.resize(390, 800)
    tab.click("Timeline")
    expect whole_dates(tab) == ["Mar 1", "Mar 8"]
    tab.resize(1280, 800)
    expect whole_dates(tab) == ["Mar 1", "Mar 8", "Mar 15"]
  })
}

fn plan_for(days_after_march_1: Int) -> Plan {
  Plan { needed_by: march(1).plus_days(days_after_march_1) else panic("no date"), review_days: 1 }
}

test "for any final date, screen or language, each date is whole or left out"
    with scenarios, test_tabs {
  set_time_limit(5m)
  (width, language) = each((320, "en-US"), (390, "en-US"), (768, "en-US"), (320, "pt-BR"))

  // Every final date from March 8 to April 30, and some that are far off.
  lengths = List.filled_by(54, i => 7 + i) + [98, 147, 364, 3_500, 26_000]
  play(() => {
    (dana, marco) = (hire("Dana", :director), hire("Marco"))
    var plan = plan_for(6)
    memo = dana.assign(marco, "Memo", plan, :working_days)
    tab = test_tabs.open_blank_tab()
    tab.set_language(language)
    tab.resize(width, 800)
    tab.visit("/work/{memo.chain_id}/0")
    sign_in_by_form(tab, "dana", "a-password")
    tab.click("Timeline")
    for length in lengths {
      plan = dana.send(Server.scheduling.set_plan(memo.chain_id, Edit.of(plan, plan_for(length))))
      expect becomes_true(
        10s,
        () => tab.attribute(css(".timeline"), "style") == "--days: {length + 1};",
      )

      // Leaving them all out would be no answer.
      expect whole_dates(tab).size >= min(length / 7, 2)
    }
  })
}
