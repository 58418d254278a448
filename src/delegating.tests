import server/scenarios
import ./account { signed_in }
import ./main { play }
import ./people
import ./team { ask, by_march, hire }

test "a director can assign work to any active colleague, and a member can't" with scenarios {
  play(() => {
    (dana, marco) = (hire("dana", :director), hire("marco"))
    plan = by_march(26, 3)
    _ = dana.send(Server.delegating.assign(ask(marco, "Report"), plan))
    expect marco.refusal(Server.delegating.assign(ask(dana, "Report"), plan))
      == "Only a director can assign new work."
    expect dana.refusal(Server.delegating.assign(ask(dana, "Report"), plan))
      == "You can't assign work to yourself."

    signed_in("admin").send(Server.people.set_disabled(marco.id, true))
    request = Request { ..ask(marco, "Report"), holder_id: each(copy marco.id, "nobody") }
    expect dana.refusal(Server.delegating.assign(request, plan))
      == "That person has no active account."
  })
}

test "work can be due on the day that it's assigned, but not before" with scenarios {
  play(() => {
    (dana, marco) = (hire("dana", :director), hire("marco"))
    _ = dana.send(Server.delegating.assign(ask(marco, "Report"), by_march(4, 3)))
    expect dana.refusal(Server.delegating.assign(ask(marco, "Report"), by_march(4, 4)))
      == "That would make it due on Sun, Feb 28, which has passed."
  })
}
