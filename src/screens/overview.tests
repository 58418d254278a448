import test_tabs { css }
import server/scenarios
import /src/main { play }
import /src/overview { Health }
import /src/team { by_march, calendar_line, hire, Line, skip_days, Teammate }
import ./office { busy_office, Office }

test "the table has each of someone's chains, with the worst first" with scenarios, test_tabs {
  play(() => {
    Office { dana, sam, figures, .. } = busy_office()
    tab = dana.client.open_tab("/work")
    expect tab.texts(css(".row-link")) == ["Annual report", "Office move", "Travel policy"]
    expect tab.texts(css("tbody td:nth-child(2)")) == ["Dana Whitfield"; 3]
    expect tab.texts(css("tbody td:nth-child(3)")) == ["Marco Ruiz", "Lena Okafor", "Priya Nair"]
    expect tab.texts(css("tbody td:nth-child(4)"))
      == ["Mar 26, 2027", "Apr 16, 2027", "Mar 19, 2027"]
    expect tab.texts(css(".tally")) == ["1 of 5", "0 of 2", "1 of 1"]
    expect tab.texts(css("tbody .badge")) == ["Running late", "On track", "Finished"]

    sams = sam.client.open_tab("/work")
    expect sams.texts(css(".row-link, .own"))
      == ["Annual report", "Your part: Regional sales figures"]
    sams.click(css(".row-link"))
    expect sams.address() == "/work/{figures.chain_id}/{figures.number}"
    expect hire("Omar", :admin).client
      .open_tab("/work")
      .is_visible("You haven't had a part in any work yet.")
  })
}

fn healths(person: Teammate) -> List<Health> {
  person.send(Server.overview.all()).map(summary => summary.health)
}

test "work is overdue from the day after its final date, until it's over" with scenarios {
  play(() => {
    (dana, marco) = (hire("Dana", :director), hire("Marco"))
    memo = dana.assign(marco, "Memo", by_march(2, 1))
    expect healths(dana) == [Health.on_track]
    skip_days(1)
    expect healths(dana) == [Health.running_late]
    marco.submit(memo)
    expect healths(dana) == [Health.in_review]
    skip_days(1)
    expect healths(dana) == [Health.overdue]
    dana.take_back(memo)
    expect healths(marco) == [Health.taken_back]
  })
}

test "a line leads to someone's current part, before one that was taken back" with scenarios {
  play(() => {
    Line { lena, sam, budget, figures, .. } = calendar_line()
    lena.take_back(figures)
    _ = lena.hand_down(budget, sam, "Totals", 2)
    expect sam.send(Server.overview.all()).map(summary => summary.own_title) == ["Totals"]
  })
}

test "a line leads to someone's own unfinished part, and never to one that they handed down"
    with scenarios {
  play(() => {
    Line { marco, lena, sam, report, budget, figures, .. } = calendar_line()
    sam.submit(figures)
    lena.accept(figures)
    marco.take_back(budget)
    expect lena.send(Server.overview.all())[0].own_title == "Budget"

    for person in [lena, sam] {
      _ = marco.hand_down(report, person, "Photos", 4)
      expect person.send(Server.overview.all())[0].own_title == "Photos"
    }
  })
}
