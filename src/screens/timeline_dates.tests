// The dates along the top of the timeline.
import test_tabs { BrowserTab, css }
import server/scenarios
import /src/main { play }
import /src/team { by_march, hire }

const date = ".week > span"

// Returns the dates that show, none of which may be cut off or run into the next.
fn whole_dates(tab: BrowserTab) -> List<Text> {
  (frame, boxes) = (tab.bounding_box(css(".timeline")), tab.bounding_boxes(css(date)))
  for i, box in boxes {
    expect frame.x <= box.x and box.x + box.width <= frame.x + frame.width
    if boxes.get(i + 1) is some(next) { expect box.x + box.width <= next.x }
  }

  tab.texts(css(date))
}

test "a last date that a phone has no room for is left out, and a wide screen has it"
    with scenarios, test_tabs {
  play(() => {
    (dana, marco) = (hire("Dana", :director), hire("Marco"))
    tab = dana.open(dana.assign(marco, "Memo", by_march(15, 1), :working_days))
    tab.resize(390, 800)
    tab.click("Timeline")
    expect whole_dates(tab) == ["Mar 1", "Mar 8"]
    tab.resize(1280, 800)
    expect whole_dates(tab) == ["Mar 1", "Mar 8", "Mar 15"]
  })
}
