import test_tabs { BrowserTab, css }
import server/scenarios
import /src/main { play }
import /src/team { by_march, calendar_line, hire, Line, skip_days }
import ./office { busy_office, Office }

// Each row's title, what it says about the part, and its two lines about the date.
fn tray(tab: BrowserTab, name: Str) -> List<Text> {
  tab.texts(css(".tray-{name} a, .tray-{name} .about, .tray-{name} .when > *"))
    .chunks(4)
    .list()
    .map(row => row.join(" | "))
}

test "a manager's desk sorts their work into trays, most urgent first" with scenarios, test_tabs {
  play(() => {
    Office { dana, marco, .. } = busy_office()
    _ = dana.assign(marco, "Staff survey", by_march(31, 1))
    tab = marco.open_desk()
    expect tab.texts(css(".tray h2")) == ["To do 3", "To review 1", "Handed down 1", "Sent up 0"]
    expect tray(tab, "to_do") == [
      "Annual report | For Dana Whitfield · 0 of 2 parts accepted | 1 day left | Due Tue, Mar 23",
      "Staff survey | For Dana Whitfield | 8 days left | Due Tue, Mar 30",
      "Network cutover | For Lena Okafor · Office move | 16 days left | Due Wed, Apr 7",
    ]
    expect tray(tab, "to_review")
      == ["Customer stories | From Priya Nair · Annual report | 1 day left | Review by Tue, Mar 23"]
    expect tray(tab, "handed_down") == [
      "Financial statements | From Lena Okafor · Annual report · 1 of 2 parts accepted | 3 days late | Due Fri, Mar 19",
    ]

    tab.click("Customer stories")
    expect tab.is_visible("Accept")
  })
}

test "lost days are on the desks of those who lose or cause them, and no others"
    with scenarios, test_tabs {
  play(() => {
    Office { dana, sam, priya, .. } = busy_office()
    for person in [dana, sam] {
      expect person.open_desk().texts(css(".squeeze strong")) == [
        "Marco Ruiz has lost 3 of 4 review days on “Annual report”",
        "Lena Okafor has lost 3 of 3 review days on “Annual report”",
      ]
    }

    tab = priya.open_desk()
    expect tab.count(css(".squeeze")) == 0
    expect tab.texts(css(".tray a")) == ["Customer stories"]
      and tab.count(css(".tray-sent_up a")) == 1
  })
}

test "a desk is clear before any work, and again once it's accepted" with scenarios, test_tabs {
  play(() => {
    (dana, marco) = (hire("Dana", :director), hire("Marco"))
    tab = marco.open_desk()
    expect tab.is_visible("Your desk is clear")

    memo = dana.assign(marco, "Memo", by_march(2, 1))
    test_tabs.wait(1s)
    expect tray(tab, "to_do") == ["Memo | For Dana | Today | Due Mon, Mar 1"]

    marco.submit(memo)
    expect dana.open_desk().texts(css(".tray-to_review a")) == ["Memo"]
    dana.accept(memo)
    test_tabs.wait(1s)
    expect tab.is_visible("Your desk is clear")
  })
}

test "a returned part shows as late and still out, beside one that came in late"
    with scenarios, test_tabs {
  play(() => {
    Line { lena, sam, budget, figures, .. } = calendar_line()
    tom = hire("tom")
    totals = lena.hand_down(budget, tom, "Totals", 2)
    sam.submit(figures)
    skip_days(17)
    tom.submit(totals)
    skip_days(1)
    lena.accept(totals)
    lena.send_back(figures)

    expect tray(sam.open_desk(), "to_do")
      == ["Figures | For Lena · Report | 2 days late | Due Wed, Mar 17"]
    tab = lena.open_desk()
    expect tray(tab, "handed_down")
      == ["Figures | From Sam · Report | 2 days late | Due Wed, Mar 17"]
    expect tab.texts(css(".squeeze strong, .squeeze p")) == [
      "You've lost 2 of 2 review days on “Report”",
      "Figures is 2 days late. Lena returned it on Fri, Mar 19. Sam answers for none of those days.",
      "Totals, from tom, came in 1 day late.",
    ]

    tab.click("All work")
    expect tab.texts(css("tbody .badge")) == ["Running late"]
  })
}
