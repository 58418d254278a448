import test_tabs
import server/scenarios
import /src/main { play }
import /src/team { Line, line_of_four }

test "a result that's being written isn't lost to a press of Escape" with scenarios, test_tabs {
  play(() => {
    Line { sam, figures, .. } = line_of_four()
    tab = sam.open(figures)
    tab.click("Submit result")
    tab.type("What are you handing in?", "An hour's writing.")
    tab.press("escape")
    expect tab.value("What are you handing in?") == "An hour's writing."

    tab.click("Keep writing")
    tab.click("Submit")
    expect sam.status(figures) is :submitted(_)
  })
}
