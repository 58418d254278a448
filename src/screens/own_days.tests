import test_tabs { css }
import server/scenarios
import /src/main { play }
import /src/team { Line, line_of_four, skip_days, Teammate }

fn notices_for(person: Teammate) -> List<Text> {
  person.client.open_tab("/").texts(css(".squeeze strong, .squeeze p"))
}

test "someone whose result was on time doesn't answer for the days before it came back"
    with scenarios, test_tabs {
  play(() => {
    Line { marco, lena, sam, figures, .. } = line_of_four()
    skip_days(4)
    sam.submit(figures)
    if each(false, true) { lena.accept(figures) }
    skip_days(17)
    lena.send_back(figures)
    notice =
      "Figures is 5 days late. lena returned it on Mon, Mar 22. sam answers for none of those days."
    expect notices_for(marco) == [
      "You've lost 3 of 4 review days on “Report”",
      notice,
      "lena has lost 2 of 2 review days on “Report”",
      notice,
    ]

    skip_days(2)
    sam.submit(figures)
    expect notices_for(lena).last()
      == "Figures came in 7 days late. lena returned it on Mon, Mar 22. sam answers for 2 of those days."
  })
}

test "a notice leaves out the return if the holder answers for every day"
    with scenarios, test_tabs {
  play(() => {
    Line { lena, sam, figures, .. } = line_of_four()
    skip_days(18)
    sam.submit(figures)
    lena.send_back(figures)
    skip_days(3)
    expect notices_for(lena).last() == "Figures, from sam, is 5 days late."
  })
}
