import calls { Edit }
import server/scenarios { Checkpoint, checkpoint, kill, start, wait }
import ./account { signed_in }
import ./history
import ./main { play }
import ./parts { Wording }
import ./people
import ./reviewing
import ./team { Line, line_of_four }

// The first line of each mail that they've been sent.
pub fn news_for(name: Str, since: Checkpoint) -> List<Text> {
  since.outgoing_calls("MAIL {name}@example.com").map(sent => Text(sent.body.lines()[0]))
}

// Waits for the mail so far to go.
pub fn settled() -> Checkpoint {
  wait(1m)
  checkpoint()
}

test "a part's holder and asker hear what others do, with a link and no private text"
    with scenarios {
  play(() => {
    Line { dana, sam, figures, .. } = line_of_four()
    since = settled()
    sam.submit(figures)
    wait(1m)
    dana.send(Server.history.comment(figures, "A secret."))
    wait(1m)

    expect news_for("lena", since)
      == ["sam submitted “Figures” for your review.", "dana commented on “Figures”."]
    expect news_for("dana", since).is_empty() and news_for("marco", since).is_empty()
    expect since.outgoing_calls("MAIL sam@example.com").map(sent => Text(sent.body.trim()))
      == ["dana commented on “Figures”.\n\nhttps://app.example/work/{figures.key()}"]
  })
}

test "mail survives a restart and an odd title, and stops for someone who's left" with scenarios {
  play(() => {
    Line { marco, lena, sam, report, budget, .. } = line_of_four()
    since = settled()
    signed_in("admin").send(Server.people.set_disabled(lena.id, true))
    marco.send(Server.history.comment(budget, "Are you there?"))
    _ = marco.hand_down(report, sam, "Photos\r\nBcc: x@example.com", 4)
    kill()
    start([])
    wait(2m)

    expect news_for("sam", since).has("marco handed you “Photos Bcc: x@example.com”.")
    expect news_for("lena", since).is_empty()
  })
}

test "each step's note goes in the history, and reaches no mail or log" with scenarios {
  play(() => {
    Line { lena, sam, budget, .. } = line_of_four()
    since = settled()
    totals = lena.hand_down(budget, sam, "Totals", 2)
    first = lena.send(Server.parts.details(totals)).wording
    _ = lena.send(Server.parts.reword(totals, Edit.of(first, Wording {
      title: "Sums",
      brief: "In euros.",
    })))

    sam.submit(totals)
    lena.send(Server.reviewing.accept(lena.sees(totals), "Good work."))
    lena.send_back(totals)
    lena.take_back(totals)
    wait(1m)

    expect news_for("sam", since).sorted() == [
      "lena accepted “Sums”.", "lena handed you “Totals”.", "lena returned “Sums”.",
      "lena reworded “Sums”.", "lena took back “Sums”.",
    ]
    notes = sam.send(Server.parts.details(totals)).history.map(entry => entry.text)
    expect notes == [
      "The brief for Totals",
      "In euros.",
      "Here it is.",
      "Good work.",
      "It needs more.",
      "Not needed.",
    ]
    for note in notes { expect since.places_reached(note).is_empty() }
  })
}
