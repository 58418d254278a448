import test_tabs { css }
import server/scenarios
import /src/main { play }
import /src/team { hire }
import ./office { busy_office, Office }

test "a part shows its deadline as a subtraction from the final date" with scenarios, test_tabs {
  play(() => {
    Office { lena, statements, .. } = busy_office()
    tab = lena.open(statements)
    expect tab.texts(css(".byline > *"))
      == ["In progress", "3 days late", "Marco Ruiz asked Lena Okafor on Wed, Mar 3"]
    expect tab.texts(css(".sum .date span"))
      == ["Needed by Dana Whitfield", "Due from Marco Ruiz", "Due from Lena Okafor", "Parts due"]
    expect tab.texts(css(".sum strong"))
      == ["Fri, Mar 26", "Tue, Mar 23", "Fri, Mar 19", "Tue, Mar 16"]
    expect tab.texts(css(".sum .reserved span"))
      == ["− 3 days to review", "− 4 days to review", "− 3 days to review"]
    expect tab.texts(css(".sum [aria-current] strong")) == ["Fri, Mar 19"]
  })
}

test "a comment is saved once on a bad network, and others see it come" with scenarios, test_tabs {
  play(() => {
    Office { dana, sam, figures, .. } = busy_office()
    (tab, watching) = (dana.open(figures), sam.open(figures))
    tab.type("Add a comment", "Use estimates.")
    tab.set_network(:lost_reply(1))
    tab.click("Comment")
    test_tabs.wait(45s)
    expect watching.texts(css(".deed"))
      == ["Lena Okafor handed this down", "Sam Patel commented", "Dana Whitfield commented"]
    expect watching.is_visible("Use estimates.") and tab.value("Add a comment") == ""
  })
}

test "someone who follows a link that isn't for them is told why" with scenarios, test_tabs {
  play(() => {
    Office { priya, figures, .. } = busy_office()
    expect priya.open(figures)
      .is_visible("Only its holder and the people above them can open that part.")
    expect hire("Omar", :director)
      .open(figures)
      .is_visible("That work doesn't exist, or you have no part in it.")
  })
}
