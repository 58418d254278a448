// These tests break each rule in `State.rules` on purpose. The mutations never do, so nothing else
// would notice if a rule were weakened or removed.
import ./chain { Part }
import ./team { by_march }

fn part(parent: Size?, holder_id: Str) -> Part {
  Part { parent, title: "Work", holder_id, handed_on: 0 }
}

// Dana has asked Marco, who has asked Lena, who has asked Sam.
fn sample_chain() -> Chain {
  parts: List<Part> = [part(none, "marco"), part(0, "lena"), part(1, "sam")]
  Chain { director_id: "dana", plan: by_march(26, 3), parts }
}

const allowed = "allowed"

// Returns the rule that `user_id` would break by this edit.
fn verdict(before: State, user_id: Str, role: Role = :member, make_edit: fn(edit State)) -> Text {
  var after = copy before, tx = saved_state.fake_tx(user_id, Moment.epoch(), role.rank())
  make_edit(edit after)
  saved_state.run_rules(before, after, edit tx)
  if tx.broken_rule is some(rule) { "{rule.text()}" } else { allowed }
}

test "only a director can set someone else's name" {
  expect verdict(State {}, "ann", db => db.names.put("ann", "Ann")) == allowed
  expect verdict(State {}, "bo", :director, db => db.names.put("ann", "Ann")) == allowed
  expect verdict(State {}, "bo", db => db.names.put("ann", "Ann"))
    == "only a director can set someone else's name"
}

fn starting(user_id: Str, role: Role, holder_id: Str) -> Text {
  started = Chain { ..sample_chain(), parts: [part(none, holder_id)] }
  verdict(State {}, user_id, role, db => db.chains.put("c", started))
}

test "only a director assigns work, in their own name, and to someone else" {
  rule = "only a director assigns work, and in their own name"
  expect starting("dana", :director, "marco") == allowed
  expect starting("dana", :member, "marco") == rule
  expect starting("omar", :admin, "marco") == rule
  expect starting("dana", :director, "dana") == "nobody is their own reviewer"
}
