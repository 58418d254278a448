// Who is listed under "Give it to", and who gets the work, for what's typed there.
import test_tabs { BrowserTab, css, wait }
import server/scenarios
import /src/chains { Place }
import /src/main { play }
import /src/outlines
import /src/parts
import /src/team { by_march, hire, Line, Teammate, working_line }
import ./steps { field_errors, listed_names }

// "Assign work", with all but "Give it to" filled in.
fn Teammate.open_filled_form(self, title: Str) -> BrowserTab {
  tab = @open_form()
  tab.type("Title", title)
  tab.type("You need it by", "2027-03-26")
  tab
}

fn enter_twice(tab: BrowserTab) {
  for _ in 0..2 { tab.press("enter") }
}

// The top part of the work whose screen is showing.
fn top_part(tab: BrowserTab) -> Place {
  Place.from_key(tab.address().strip_prefix("/work/") else "") else panic("that's another screen")
}

test "a whole name and Enter give that person the work, and a click gives it to anyone else"
    with scenarios, test_tabs {
  play(() => {
    Line { dana, marco, report, .. } = working_line()
    (elena, _, _) = (hire("Elena"), hire("Rosamund"), hire("Tom"))
    tab = dana.open_filled_form("Pay review")
    tab.type("Give it to", "lena")
    enter_twice(tab)
    expect tab.is_visible("Dana asked Lena on Mon, Mar 1")
    expect elena.client.post_call(Server.parts.details(top_part(tab))).status() == 404

    marcos = marco.open_form(report)
    marcos.type("Title", "Totals")
    marcos.type("Give it to", "Sam")
    enter_twice(marcos)
    expect marcos.texts(css(".awaited li > div")) == ["Budget Lena", "Totals Sam"]

    more = dana.open_filled_form("More")
    more.type("Give it to", "Lena")
    more.click(css("[role=option] .colleague > span", text: "Elena"))
    more.click("Assign")
    expect more.is_visible("Dana asked Elena on Mon, Mar 1")
  })
}

fn highlighted(tab: BrowserTab) -> List<Text> {
  tab.texts(css("[role=option][aria-selected=true] .colleague > span"))
}

// Each name, and the ways to write it in full. Most are inside another that comes before them in
// the alphabet, or differ from another only by an accent.
const namesakes: List<(Text, List<Text>)> = [
  ("Ann", ["ann", "ANN"]),
  ("Ann Lee", ["ann lee"]),
  ("Anna", ["aNNa"]),
  ("Aanna", []),
  ("Lee", ["lee"]),
  ("Ana José", ["ANA JOSÉ"]),
  ("Jose", ["jose"]),
  ("José", ["josé", "Jose\u{301}"]),
  ("Zoe\u{308}", ["Zoë"]),
  ("Ann Zoë", []),
  ("Strauß", ["STRAUSS"]),
  ("Anna Strauss", []),
  ("Ri\u{200b}ta", ["Rita"]),
  ("Amrita", []),
  ("İpek", []),
  ("Ipek", ["ipek"]),
  ("İrem", ["irem"]),
  ("Ali İrem", []),
  ("Ян", ["ЯН"]),
  ("Ульяна", []),
]

test "whoever else is listed, work goes to the person whose whole name is in the field"
    with scenarios, test_tabs {
  set_time_limit(5m)

  // The last opens the list again after they've been picked.
  keys = each("enter", "tab", "enter down enter")
  play(() => {
    Line { dana, sam, figures, .. } = working_line()
    for (name, _) in namesakes { _ = dana.invite(name) }
    tab = sam.open(figures)
    for (name, spellings) in namesakes {
      for typed in [copy name] + spellings {
        tab.click("Hand down a part")
        tab.type("Title", "Totals")
        tab.type("Give it to", typed)
        expect (copy typed, highlighted(tab)) == (typed, [copy name])
        for key in keys.split(' ') { tab.press(key) }
        tab.click("Hand down")
        expect sam.send(Server.outlines.around(figures)).cards.last()?.holder.name == name
      }
    }
  })
}

test "a click back in the field, and Enter, keep the person who was picked"
    with scenarios, test_tabs {
  play(() => {
    tab = working_line().dana.open_filled_form("Pay review")
    tab.type("Give it to", "Marco")
    tab.press("enter")
    for field in ["Title", "Give it to"] { tab.click(field) }
    enter_twice(tab)
    expect tab.is_visible("Dana asked Marco on Mon, Mar 1")
  })
}

test "a whole name is highlighted even if its person is only listed after it's typed"
    with scenarios, test_tabs {
  play(() => {
    (dana, _) = (hire("Dana", :director), hire("Elena"))
    tab = dana.open_filled_form("Pay review")
    tab.type("Give it to", "Lena")
    _ = dana.invite("Lena")
    wait(3s)
    expect highlighted(tab) == ["Lena"]
  })
}

test "the arrows pick anyone else, and part of a name goes to whoever is highlighted"
    with scenarios, test_tabs {
  (typed, keys, holder) =
    each(("Lena", ["down"].list(), "Elena"), ("Len", [], "Elena"), ("Len", ["down"].list(), "Lena"))
  play(() => {
    dana = working_line().dana
    _ = hire("Elena")
    tab = dana.open_filled_form("Pay review")
    tab.type("Give it to", typed)
    for key in keys { tab.press(key) }
    expect highlighted(tab) == [holder]
    enter_twice(tab)
    expect tab.is_visible("Dana asked {holder} on Mon, Mar 1")
  })
}

test "the whole name of someone who isn't listed is only part of a name" with scenarios, test_tabs {
  play(() => {
    Line { sam, figures, .. } = working_line()
    _ = (hire("Elena"), hire("Tom"))
    tab = sam.open_form(figures)
    tab.type("Title", "Totals")
    tab.type("Give it to", "Lena")
    expect listed_names(tab) == ["Elena"]
    tab.press("tab")
    tab.click("Hand down")
    expect field_errors(tab) == ["Choose someone from the list."]

    tab.type("Give it to", "Lena")
    tab.press("enter")
    expect tab.value("Give it to") == "Elena" and sam.deadlines(figures).size == 3
  })
}

test "a space after a name still finds them, and stays for the next word"
    with scenarios, test_tabs {
  play(() => {
    dana = working_line().dana
    for name in ["Elena", "Rosamund", "Tom", "Sam Patel"] { _ = dana.invite(name) }
    tab = dana.open_filled_form("Pay review")
    tab.type("Give it to", "Sam ")
    expect listed_names(tab) == ["Sam", "Rosamund", "Sam Patel"] and highlighted(tab) == ["Sam"]
    tab.press("P")
    expect tab.value("Give it to") == "Sam P" and listed_names(tab) == ["Sam Patel"]

    tab.type("Give it to", " sam  patel ")
    tab.press("enter")
    expect tab.value("Give it to") == "Sam Patel"
    tab.press("enter")
    expect tab.is_visible("Dana asked Sam Patel on Mon, Mar 1")
  })
}

test "extra spaces, typed or in an account's name, don't change who is listed or chosen"
    with scenarios, test_tabs {
  (words, found, is_whole) = each(
    ("sam", "Sam, Kim Sam Lee, Sam Patel", true),
    ("sam patel", "Sam Patel", true),
    ("sam p", "Sam Patel", false),
    ("sam lee", "Kim Sam Lee", false),
    ("kim sam lee", "Kim Sam Lee", true),
    ("irem kaya", "İrem Kaya, Ali İrem Kaya", true),
    ("sa m", "", false),
  )

  play(() => {
    dana = hire("Dana", :director)
    for name in ["Sam ", "Sam Patel", "Kim  Sam\u{a0}Lee ", "İrem  Kaya", "Ali İrem Kaya"] {
      id = dana.invite(name)
      _ = dana.assign_by_id(id, "Memo", by_march(26, 3))
    }

    tab = dana.open_filled_form("Pay review")
    for around in ["", " ", "  ", "\u{a0}"] {
      for between in [" ", "   ", "\u{a0}", "\u{3000} "] {
        tab.type("Give it to", "{around}{words.replace(" ", between)}{around}")
        expect listed_names(tab).join(", ").replace("\u{a0}", " ") == found

        // Everyone here has work, so whoever is chosen has a line below the field.
        expect tab.is_visible(css("#chosen-workload")) == is_whole
      }
    }
  })
}

test "a field that's blank chooses nobody, even if someone's name is invisible"
    with scenarios, test_tabs {
  play(() => {
    dana = hire("Dana", :director)
    _ = dana.invite("\u{200e}")
    tab = dana.open_filled_form("Pay review")
    tab.type("Give it to", "\u{a0}")
    expect highlighted(tab) == ["Admin"]
    tab.press("tab")
    tab.click("Assign")
    expect field_errors(tab) == ["Choose someone from the list."]
  })
}

test "a field with only spaces in it counts as empty" with scenarios, test_tabs {
  play(() => {
    tab = hire("Dana", :director).open_filled_form("Pay review")
    tab.type("Give it to", "  ")
    tab.press("tab")
    tab.click("Assign")
    expect tab.value("Give it to") == "" and field_errors(tab) == ["This is required."]
  })
}
