import test_tabs { css }
import server/scenarios
import /src/main { play }
import /src/team { calendar_line, hire, Line }
import ./office { busy_office, Office }

test "a part shows its deadline as a subtraction from the final date" with scenarios, test_tabs {
  play(() => {
    Office { lena, statements, .. } = busy_office()
    tab = lena.open(statements)
    expect tab.texts(css(".byline > *"))
      == ["In progress", "3 days late", "Marco Ruiz asked Lena Okafor on Wed, Mar 3"]
    expect tab.texts(css(".sum .date span"))
      == ["Needed by Dana Whitfield", "Due from Marco Ruiz", "Due from Lena Okafor", "Parts due"]
    expect tab.texts(css(".sum strong"))
      == ["Fri, Mar 26", "Tue, Mar 23", "Fri, Mar 19", "Tue, Mar 16"]
    expect tab.texts(css(".sum .reserved span"))
      == ["− 3 days to review", "− 4 days to review", "− 3 days to review"]
    expect tab.texts(css(".sum [aria-current] strong")) == ["Fri, Mar 19"]
  })
}

test "a comment is saved once on a bad network, and others see it come" with scenarios, test_tabs {
  play(() => {
    Office { dana, sam, figures, .. } = busy_office()
    (tab, watching) = (dana.open(figures), sam.open(figures))
    tab.type("Add a comment", "Use estimates.")
    tab.set_network(:lost_reply(1))
    tab.click("Comment")
    test_tabs.wait(45s)
    expect watching.texts(css(".deed"))
      == ["Lena Okafor handed this down", "Sam Patel commented", "Dana Whitfield commented"]
    expect watching.is_visible("Use estimates.") and tab.value("Add a comment") == ""
  })
}

test "someone who follows a link that isn't for them is told why" with scenarios, test_tabs {
  play(() => {
    Office { priya, figures, .. } = busy_office()
    expect priya.open(figures)
      .is_visible("Only its holder and the people above them can open that part.")
    expect hire("Omar", :director)
      .open(figures)
      .is_visible("That work doesn't exist, or you have no part in it.")
  })
}

test "a director and a manager each change their own step of the sum" with scenarios, test_tabs {
  play(() => {
    Line { dana, marco, sam, figures, .. } = calendar_line()
    (danas, marcos, sams) = (dana.open(figures), marco.open(figures), sam.open(figures))
    expect not sams.is_visible("Change")

    danas.click("Change")
    danas.type("You need it by", "2027-03-31")
    expect danas.is_visible("Due back on Sun, Mar 28")
    danas.click("Save")

    test_tabs.wait(1s)
    marcos.click("Change")
    marcos.type("Your review days", "6")
    expect marcos.is_visible("Due back on Mon, Mar 22")
    marcos.click("Save")

    test_tabs.wait(1s)
    expect sams.texts(css(".sum strong"))
      == ["Wed, Mar 31", "Sun, Mar 28", "Mon, Mar 22", "Sat, Mar 20"]
    expect sams.texts(css(".deed")).last()
      == "Marco moved the deadline from Mon, Mar 22 to Sat, Mar 20"
  })
}

test "work waits for a submitted part too, but not for one that's taken back"
    with scenarios, test_tabs {
  play(() => {
    Office { marco, report, .. } = busy_office()
    expect marco.open(report).texts(css(".awaited a"))
      == ["Financial statements", "Customer stories"]
  })
}
