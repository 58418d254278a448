import calls { Edit }
import time
import server/scenarios { Checkpoint, checkpoint, kill, start, wait }
import ./chains { Plan }
import ./history
import ./main { play }
import ./parts { Wording }
import ./reviewing
import ./scheduling
import ./team { calendar_line, hire, Line, set_disabled }

// The first line of each mail that they've been sent.
pub fn news_for(name: Str, since: Checkpoint) -> List<Text> {
  since.outgoing_calls("MAIL {name}@example.com").map(sent => Text(sent.body.lines()[0]))
}

// Waits for the mail so far to go.
pub fn settled() -> Checkpoint {
  wait(1m)
  checkpoint()
}

test "a part's holder and asker hear what others do, with a link and no private text"
    with scenarios {
  play(() => {
    Line { dana, sam, figures, .. } = calendar_line()
    since = settled()
    sam.submit(figures)
    wait(1m)
    dana.send(Server.history.comment(figures, "A secret."))
    wait(1m)

    expect news_for("lena", since)
      == ["Sam submitted “Figures” for your review.", "Dana commented on “Figures”."]
    expect news_for("dana", since).is_empty() and news_for("marco", since).is_empty()
    expect since.outgoing_calls("MAIL sam@example.com").map(sent => Text(sent.body.trim()))
      == ["Dana commented on “Figures”.\n\nhttps://app.example/work/{figures.key()}"]
  })
}

test "mail survives a restart and an odd title, and stops for someone who's left" with scenarios {
  play(() => {
    Line { marco, lena, sam, report, budget, .. } = calendar_line()
    since = settled()
    set_disabled(lena.id, true)
    marco.send(Server.history.comment(budget, "Are you there?"))
    _ = marco.hand_down(report, sam, "Photos\r\nBcc: x@example.com", 4)
    kill()
    start([])
    wait(2m)

    expect news_for("sam", since).has("Marco handed you “Photos Bcc: x@example.com”.")
    expect news_for("lena", since).is_empty()
  })
}

test "each step's note goes in the history, and reaches no mail or log" with scenarios {
  play(() => {
    Line { lena, sam, budget, .. } = calendar_line()
    since = settled()
    totals = lena.hand_down(budget, sam, "Totals", 2)
    first = lena.send(Server.parts.details(totals)).wording
    _ = lena.send(Server.parts.reword(totals, Edit.of(first, Wording {
      title: "Sums",
      brief: "In euros.",
    })))

    sam.submit(totals)
    lena.send(Server.reviewing.accept(lena.sees(totals), "Good work."))
    lena.send_back(totals)
    lena.take_back(totals)
    wait(1m)

    expect news_for("sam", since).sorted() == [
      "Lena accepted “Sums”.", "Lena handed you “Totals”.", "Lena returned “Sums”.",
      "Lena reworded “Sums”.", "Lena took back “Sums”.",
    ]
    notes = sam.send(Server.parts.details(totals)).history.map(entry => entry.text)
    expect notes == [
      "The brief for Totals",
      "In euros.",
      "Here it is.",
      "Good work.",
      "It needs more.",
      "Not needed.",
    ]
    for note in notes { expect since.places_reached(note).is_empty() }
  })
}

// Returns what Sam is mailed when his deadline moves from December 1 to the 2nd, in these years.
fn news_of_move(from_year: Int, to_year: Int, is_submitted: Bool = false) -> List<Text> {
  (dana, marco, sam) = (hire("Dana", :director), hire("Marco"), hire("Sam"))
  (first, second) = (due_in_december(1, from_year), due_in_december(2, to_year))
  audit = marco.hand_down(dana.assign(marco, "Report", first), sam, "Audit", 1)
  if is_submitted { sam.submit(audit) }
  since = settled()
  _ = dana.send(Server.scheduling.set_plan(audit.chain_id, Edit.of(first, second)))
  if is_submitted { marco.send_back(audit) }
  wait(1m)
  news_for("sam", since)
}

fn due_in_december(day: Int, year: Int) -> Plan {
  Plan { needed_by: time.Date.of(year, 12, day + 2) else panic("not a date"), review_days: 1 }
}

test "a mail doesn't pass off next year's deadline as this year's" with scenarios {
  play(() => {
    expect news_of_move(2028, 2028) == ["Dana moved the deadline of “Audit” to Sat, Dec 2, 2028."]
  })
}

test "a date in a mail means the same day whenever it's read" with scenarios {
  (from_year, to_year) = (each(2027, 2028, 2099), each(2027, 2028, 2099))
  play(() => {
    news = news_of_move(from_year, to_year, is_submitted: each(false, true))
    expect news.any(line => line.contains("Dec 2, {to_year}"))
  })
}
