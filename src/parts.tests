import server/scenarios
import ./main { play }
import ./outlines
import ./team { by_march, calendar_line, hire, Line, Teammate }

test "a part's history is open to its holder and those above, and not below" with scenarios {
  play(() => {
    Line { dana, marco, lena, sam, budget, .. } = calendar_line()
    lena.send(Server.history.comment(budget, "Which year?"))
    dana.send(Server.history.comment(budget, "This one."))
    entries = marco.send(Server.parts.details(budget)).history
    expect entries.map(entry => "{entry.author}: {entry.text}")
      == ["Marco: The brief for Budget", "Lena: Which year?", "Dana: This one."]

    closed = "Only its holder and the people above them can open that part."
    expect sam.refusal(Server.parts.details(budget)) == closed
    expect sam.refusal(Server.history.comment(budget, "Hello")) == closed
    expect dana.refusal(Server.parts.details(Place { ..budget, number: 3 }))
      == "That work doesn't exist, or you have no part in it."
  })
}

test "only the asker can reword a part, and its first brief stays on record" with scenarios {
  play(() => {
    Line { dana, marco, lena, budget, .. } = calendar_line()
    first = lena.send(Server.parts.details(budget)).wording
    second = Wording { title: "Next year's budget", brief: "In euros." }
    rewording = Server.parts.reword(budget, Edit.of(first, second))
    expect lena.refusal(rewording) == "Only the person who handed this down can do that."
    expect dana.refusal(rewording) == "Only the person who handed this down can do that."

    _ = marco.send(rewording)
    _ = marco.send(Server.parts.reword(budget, Edit.of(second, second)))
    expect marco.send(rewording) fails e and e.code == "changed_elsewhere"
    latest = lena.send(Server.parts.details(budget))
    expect latest.wording == second
    expect latest.history.map(entry => entry.text) == ["The brief for Budget", "In euros."]
  })
}

test "only the director who took work back is offered to give it again" with scenarios {
  play(() => {
    (dana, omar) = (hire("Dana", :director), hire("omar", :director))
    memo = dana.assign(omar, "Memo", by_march(26, 3))
    dana.take_back(memo)
    expect dana.send(Server.parts.details(memo)).may_give_again
    expect not omar.send(Server.parts.details(memo)).may_give_again
  })
}

test "holding one branch opens all that's below it, and nothing in another" with scenarios {
  play(() => {
    Line { dana, marco, lena, sam, report, figures, .. } = calendar_line()
    tom = hire("tom")
    receipts = sam.hand_down(figures, tom, "Receipts", 1)
    photos = marco.hand_down(report, tom, "Photos", 4)
    _ = tom.hand_down(photos, sam, "Captions", 1)
    sam.take_back(receipts)

    for person in [dana, marco] {
      expect opened_by(person, report)
        == ["Report", "Budget", "Figures", "Receipts", "Photos", "Captions"]
    }

    expect opened_by(lena, figures) == ["Budget", "Figures", "Receipts"]
    expect opened_by(sam, figures) == ["Figures", "Receipts", "Captions"]
    expect opened_by(tom, receipts) == ["Receipts", "Photos", "Captions"]
  })
}

// The titles of the parts of this chain whose history they're sent.
fn opened_by(person: Teammate, place: Place) -> List<Text> {
  person.send(Server.outlines.around(place)).cards
    .filter(card => {
      reply = person.client.post_call(Server.parts.details(Place { ..place, number: card.number }))
      expect reply.status() == if card.may_open { 200 } else { 403 }
      card.may_open
    })
    .map(card => card.title)
}
