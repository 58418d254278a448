// Four people try things at random, whether or not the page would offer them.
import calls { Edit, Seen }
import random
import server/scenarios { Reply }
import ./access { Action }
import ./attachments { attaching }
import ./chains { Place }
import ./delegating
import ./history
import ./main { play }
import ./parts { Details }
import ./reviewing
import ./scheduling
import ./team { ask, by_march, calendar_line, hire, Line, Teammate }

fn attempt(person: Teammate, action: Action, details: Details, helper: Teammate) -> Reply {
  (client, place, seen) = (person.client, details.version.place, Seen.of(details.version))
  (wording, plan) = (details.wording, by_march(26, 3))
  match action {
    :open => client.post_call(Server.history.comment(place, "Hello."))
    :attach => client.post_call(attaching(place, "notes.txt", "Notes"))
    :hand_down => client.post_call(
      Server.delegating.hand_down(place, ask(helper, "More"), if place.number == 0 { 4 } else { 2 })
    )
    :submit => client.post_call(Server.reviewing.submit(seen, "Done."))
    :reword => client.post_call(Server.parts.reword(place, Edit.of(wording, wording)))
    :accept => client.post_call(Server.reviewing.accept(seen, ""))
    :send_back => client.post_call(Server.reviewing.send_back(seen, "Again."))
    :take_back => client.post_call(Server.delegating.take_back(seen, ""))
    :set_plan => client.post_call(Server.scheduling.set_plan(place.chain_id, Edit.of(plan, plan)))
  }
}

// Submitting and accepting are the likeliest, so that some runs get all the way up.
const likely_actions: List<Action> = Action.all.list() + [Action.submit, Action.accept].repeat(8)

test "the server does just what the page offers, and refuses the rest" with scenarios {
  set_time_limit(5m)
  seed = each(0..8)
  play(() => {
    Line { dana, marco, lena, sam, report, .. } = calendar_line()
    (people, tom) = ([copy dana, marco, lena, sam], hire("tom"))
    var dice = random.new(seed)
    for _ in 0..150 {
      action = likely_actions[dice.below(likely_actions.size)]
      place = Place { ..report, number: if action is :set_plan { 0 } else { dice.below(3) } }
      person = people[dice.below(people.size)]
      offered = (person.send(Server.parts.details(place)).allowed) catch _ { [] }
      reply = attempt(person, action, dana.send(Server.parts.details(place)), tom)
      expect reply.status() == if offered.has(action) { 200 } else { 403 }

      if action is :hand_down and reply.status() == 200 {
        toms = Place { ..report, number: reply.int_at("number") }
        tom.submit(toms)
        person.accept(toms)
      }
    }
  })
}
