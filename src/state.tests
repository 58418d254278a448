// These tests break each rule in `State.rules` on purpose. The mutations never do, so nothing else
// would notice if a rule were weakened or removed.
import server/attachments { fake_file }
import ../share/calendars { Calendar, Holiday }
import ../share/status { Delivery, Status }
import ./chains { Part }
import ./team { by_march }

fn part(parent: Size?, holder_id: Str) -> Part {
  Part { parent, title: "Work", holder_id, handed_on: 0 }
}

// Dana has asked Marco, who has asked Lena, who has asked Sam.
fn sample_chain() -> Chain {
  parts: List<Part> = [part(none, "marco"), part(0, "lena"), part(1, "sam")]
  Chain { director_id: "dana", plan: by_march(26, 3), parts }
}

const allowed = "allowed"

// Returns the rule that `user_id` would break by this edit.
fn verdict(before: State, user_id: Str, role: Role = :member, make_edit: fn(edit State)) -> Text {
  var after = copy before, tx = saved_state.fake_tx(user_id, Moment.epoch(), role.rank())
  make_edit(edit after)
  saved_state.run_rules(before, after, edit tx)
  if tx.broken_rule is some(rule) { "{rule.text()}" } else { allowed }
}

test "only a director can set someone else's name" {
  expect verdict(State {}, "ann", db => db.names.put("ann", "Ann")) == allowed
  expect verdict(State {}, "bo", :director, db => db.names.put("ann", "Ann")) == allowed
  expect verdict(State {}, "bo", db => db.names.put("ann", "Ann"))
    == "only a director can set someone else's name"
}

test "nobody is given another account's name" {
  var before = State {}, tx = saved_state.fake_tx("bo", Moment.epoch())
  ann = members.add_account(edit tx, "ann@example.com", members.no_password(), database)
  before.names.put(ann.id, "Ann")

  var after = copy before
  after.names.put("bo", "Anna")
  saved_state.run_rules(before, after, edit tx)
  expect tx.broken_rule is none

  after.names.put("bo", each("ANN ", "A\u{200b}nn"))
  saved_state.run_rules(before, after, edit tx)
  expect tx.broken_rule is some(rule) and "{rule.text()}" == "That name is taken."
}

fn starting(user_id: Str, role: Role, holder_id: Str) -> Text {
  started = Chain { ..sample_chain(), parts: [part(none, holder_id)] }
  verdict(State {}, user_id, role, db => db.chains.put("c", started))
}

test "only a director assigns work, in their own name, and to someone else" {
  rule = "only a director assigns work, and in their own name"
  expect starting("dana", :director, "marco") == allowed
  expect starting("dana", :member, "marco") == rule
  expect starting("omar", :admin, "marco") == rule
  expect starting("dana", :director, "dana") == "nobody is their own reviewer"
}

fn editing(chain: Chain, user_id: Str, make_edit: fn(edit Chain)) -> Text {
  var before = State {}, edited = copy chain
  before.chains.insert("c", chain)
  make_edit(edit edited)
  verdict(before, user_id, :admin, db => db.chains.put("c", edited))
}

test "only its holder hands down parts of a piece of work, and to someone else" {
  chain = sample_chain()
  expect editing(chain, "lena", it => it.parts.push(part(1, "tom"))) == allowed
  expect editing(chain, "lena", it => it.parts.push(part(1, "lena")))
    == "nobody is their own reviewer"
  expect editing(chain, each("dana", "marco", "sam"), it => it.parts.push(part(1, "tom")))
    == "only its holder hands down parts of a piece of work"
}

test "no part is deleted, and who asked whom never changes" {
  (chain, rule) = (sample_chain(), "no part is deleted, and who asked whom never changes")
  expect editing(chain, "lena", it => it.parts.truncate(2)) == rule
  expect editing(chain, "marco", it => { it.parts[1].holder_id = "tom" }) == rule
  expect editing(chain, "marco", it => { it.parts[2].parent = 0 }) == rule
  expect editing(chain, "omar", it => { it.director_id = "omar" }) == rule

  var before = State {}
  before.chains.insert("c", chain)
  expect verdict(before, "dana", :admin, db => db.chains.remove("c")) == rule
}

test "nobody changes someone else's review days or final date" {
  (chain, rule) = (sample_chain(), "nobody changes someone else's review days or final date")
  expect editing(chain, "lena", it => { it.parts[1].review_days = 9 }) == allowed
  expect editing(chain, each("marco", "sam"), it => { it.parts[1].review_days = 9 }) == rule
  expect editing(chain, "dana", it => { it.plan = by_march(30, 1) }) == allowed
  expect editing(chain, "marco", it => { it.plan = by_march(30, 3) }) == rule
}

test "work never changes between working days and calendar days" {
  rule = "work never changes between working days and calendar days"
  working = Chain { ..sample_chain(), calendar: :working_days([]) }
  expect editing(sample_chain(), "dana", it => { it.calendar = :working_days([]) }) == rule
  expect editing(working, "dana", it => { it.calendar = :calendar_days }) == rule
}

test "only its director changes the holidays of work, and only while it's being worked on" {
  rule = "only its director changes the holidays of work, and only while it's being worked on"
  easter = Calendar.working_days([Holiday { day: 20_903, name: "Good Friday" }])
  chain = Chain { ..sample_chain(), calendar: :working_days([]) }
  expect editing(chain, "dana", it => { it.calendar = easter }) == allowed
  expect editing(chain, each("marco", "omar"), it => { it.calendar = easter }) == rule

  done = Chain { ..chain, parts: [Part { ..part(none, "marco"), status: submitted }] }
  expect editing(done, "dana", it => { it.calendar = easter }) == rule
}

test "history is never rewritten, or written under another's name" {
  entry = Entry { author_id: "sam", at: Moment.epoch(), event: :commented, text: "Done." }
  var before = State {}
  before.chains.put("c", sample_chain())
  before.history.insert(("c/2", 0), Private("c/2", entry))
  second = Private("c/2", Entry { ..entry, text: "Nearly done." })
  expect verdict(before, "sam", db => db.history.put(("c/2", 1), second)) == allowed
  expect verdict(before, "lena", db => db.history.put(("c/2", 1), second))
    == "nobody writes under another's name"
  expect verdict(before, "sam", db => db.history.put(("c/2", 0), second))
    == "history is never rewritten"
  expect verdict(before, "sam", db => db.history.remove(("c/2", 0))) == "history is never rewritten"
}

const submitted = Status.submitted(Delivery { day: 0, due_then: 0 })
const accepted = Status.accepted(Delivery { day: 0, due_then: 0 })

// The sample, with these statuses for Lena's part and Sam's.
fn chain_with(lenas: Status, sams: Status) -> Chain {
  var chain = sample_chain()
  chain.parts[1].status = lenas
  chain.parts[2].status = sams
  chain
}

test "only the person who handed a part down accepts or returns it" {
  (chain, decision) = (chain_with(:working, submitted), each(accepted, Status.returned))
  expect editing(chain, "lena", it => { it.parts[2].status = decision }) == allowed
  expect editing(chain, each("dana", "marco", "sam", ""), it => { it.parts[2].status = decision })
    == "only the person who handed a part down accepts or returns it"
}

test "only its holder submits a part" {
  expect editing(sample_chain(), "sam", it => { it.parts[2].status = submitted }) == allowed
  expect editing(sample_chain(), "lena", it => { it.parts[2].status = submitted })
    == "only its holder submits a part"
}

test "nobody submits work that has an unaccepted part" {
  rule = "nobody submits work that has an unaccepted part"
  unfinished = chain_with(:working, each(Status.working, Status.returned, submitted))
  expect editing(unfinished, "lena", it => { it.parts[1].status = submitted }) == rule
  expect editing(chain_with(:working, accepted), "lena", it => { it.parts[1].status = submitted })
    == allowed

  passed_up = chain_with(each(submitted, accepted), accepted)
  expect editing(passed_up, "lena", it => { it.parts[2].status = :returned }) == rule
  expect editing(passed_up, "lena", it => it.parts.push(part(1, "tom"))) == rule
}

test "a part moves one step at a time" {
  (from, to) = each(
    (Status.working, accepted),
    (accepted, Status.working),
    (accepted, Status.taken_back),
    (Status.taken_back, Status.returned),
  )
  expect editing(chain_with(:working, from), "lena", it => { it.parts[2].status = to })
    == "a part moves one step at a time"
}

test "a part is only taken back from above" {
  expect editing(sample_chain(), "lena", it => it.take_back(2)) == allowed
  expect editing(sample_chain(), "marco", it => it.take_back(1)) == allowed
  expect editing(sample_chain(), each("marco", "sam"), it => it.take_back(2))
    == "a part is only taken back from above"
}

test "taking a part back takes back what's unaccepted below it" {
  unfinished = chain_with(:working, each(Status.working, Status.returned, submitted))
  expect editing(unfinished, "marco", it => it.take_back(1)) == allowed
  expect editing(unfinished, "marco", it => { it.parts[1].status = :taken_back })
    == "taking a part back takes back what's unaccepted below it"
  expect editing(chain_with(:working, accepted), "marco", it => {
    it.parts[1].status = :taken_back
  }) == allowed
}

test "accepting a result doesn't change its date" {
  redated =
    Status.accepted(each(Delivery { day: 1, due_then: 0 }, Delivery { day: 0, due_then: 1 }))
  expect editing(chain_with(:working, submitted), "lena", it => { it.parts[2].status = redated })
    == "accepting a result doesn't change its date"
}

test "only its asker retitles a part, and only while it's being worked on" {
  rule = "only its asker retitles a part, and only while it's being worked on"
  (in_hand, done) = (chain_with(:working, :returned), chain_with(:working, submitted))
  expect editing(in_hand, "lena", it => { it.parts[2].title = "More" }) == allowed
  expect editing(in_hand, each("marco", "sam"), it => { it.parts[2].title = "More" }) == rule
  expect editing(done, "lena", it => { it.parts[2].title = "More" }) == rule
}

test "people change only their own files, and only before a submission" {
  rule = "people change only their own files, and only before a submission"
  file = SavedFile { file: fake_file(), name: "a.txt", media_type: "text/plain" }
  place = Place { chain_id: "c", number: 2 }
  row = Private("c/2", Attachment { id: "a", place, uploader_id: "sam", at: Moment.epoch(), file })

  var before = State {}
  before.chains.put("c", sample_chain())
  before.attachments.put(("c/2", "a"), row)
  expect verdict(before, "sam", db => db.attachments.remove(("c/2", "a"))) == allowed
  expect verdict(before, "lena", db => db.attachments.remove(("c/2", "a"))) == rule
  expect verdict(before, "lena", db => db.attachments.put(("c/2", "b"), row)) == rule

  before.chains.put("c", chain_with(:working, submitted))
  expect verdict(before, "sam", db => db.attachments.remove(("c/2", "a"))) == rule
  expect verdict(before, "sam", db => db.attachments.put(("c/2", "b"), row)) == rule
}

test "a file goes on the part that it names, from someone in its line" {
  rule = "a file goes on the part that it names, from someone in its line"
  expect filing(each("dana", "marco", "lena"), "c/1", "c/1") == allowed
  expect filing(each("sam", "omar"), "c/1", "c/1") == rule
  expect filing("lena", "c/0", "c/0") == rule and filing("lena", "c/1", "c/2") == rule
}

// Saves a file for Lena's part, with this key and this owner.
fn filing(uploader_id: Str, key: Str, owner: Str) -> Text {
  file = SavedFile { file: fake_file(), name: "a.txt", media_type: "text/plain" }
  place = Place { chain_id: "c", number: 1 }
  row = Private(owner, Attachment { id: "a", place, uploader_id, at: Moment.epoch(), file })
  var before = State {}
  before.chains.put("c", sample_chain())
  verdict(before, uploader_id, db => db.attachments.put((key, "a"), row))
}

// Who may add this event to the history of Lena's part, when that has this status.
fn writers_of(event: Event, status: Status, owner: Str = "c/1") -> List<Text> {
  var before = State {}
  before.chains.put("c", chain_with(status, accepted))
  people: List<Text> = ["dana", "marco", "lena", "sam", "omar"]
  people.filter(author_id => {
    row = Private(owner, Entry { author_id, at: Moment.epoch(), event, text: "" })
    verdict(before, author_id, :admin, db => db.history.put(("c/1", 0), row)) == allowed
  })
}

test "a line of history is only written by someone who could do what it says" {
  (event, fitting, unfitting, writers) = each(
    (Event.handed_down, Status.working, accepted, "marco"),
    (Event.reworded, Status.returned, submitted, "marco"),
    (Event.submitted, submitted, accepted, "lena"),
    (Event.accepted, accepted, submitted, "marco"),
    (Event.returned, Status.returned, Status.working, "marco"),
    (Event.moved_meanwhile(0, 1), Status.returned, submitted, "marco"),
    (Event.taken_back, Status.taken_back, Status.working, "dana marco"),
    (Event.rescheduled(0, 1), Status.working, accepted, "dana marco"),
  )

  expect writers_of(event, fitting).join(" ") == writers
  expect writers_of(event, unfitting).is_empty()
  expect writers_of(event, fitting, owner: "c/2").is_empty()
}

expect writers_of(:commented, accepted) == ["dana", "marco", "lena"]

test "only an admin changes the office's holidays" {
  (role, expected) =
    each((Role.admin, allowed), (Role.director, "only an admin changes the office's holidays"))
  var before = State {}
  before.holidays.put(20_903, "Good Friday")
  expect verdict(before, "omar", role, db => db.holidays.put(20_906, "Easter Monday")) == expected
  expect verdict(before, "omar", role, db => db.holidays.remove(20_903)) == expected
}

test "a change to the office's holidays changes no work" {
  var before = State {}
  before.chains.put("c", Chain { ..sample_chain(), calendar: :working_days([]) })
  expect verdict(before, "dana", :admin, db => {
    db.holidays.put(20_903, "Good Friday")
    calendar = Calendar.working_days([Holiday { day: 20_903, name: "Good Friday" }])
    db.chains.put("c", Chain { ..sample_chain(), calendar })
  }) == "a change to the office's holidays changes no work"
}
