// Who may see and do what. Queries and mutations get their rows from these functions, and don't
// test the user themselves.
import calls
import server/backend { User }
import server/private_rows { Reader }
import ../share/status { Status }
import ./chains { Chain, Place }
import ./roles { Role }
import ./state { Attachment, Entry, State }

pub type Action =
  | open
  | attach
  | hand_down
  | submit
  | reword
  | accept
  | send_back
  | take_back
  | set_plan

// Where someone stands in relation to a part. A bystander is elsewhere in the same chain.
type Standing = holder | asker | further_up | bystander

fn standing(chain: Chain, number: Size, user: User) -> Standing {
  if chain.parts[number].holder_id == user.id { return :holder }
  if chain.asker_id(number) == user.id { return :asker }
  if chain.is_above(number, user.id) { :further_up } else { :bystander }
}

// The first row that matches wins.
table refusal_by_standing(action: Action, who: Standing) -> Str? {
  :open or :attach      | :bystander => "Only its holder and the people above them can open that part."
  :open or :attach      | _          => none
  :hand_down or :submit | :holder    => none
  :hand_down or :submit | _          => "Only the person who holds this work can do that."
  _                     | :asker     => none
  _                     | _          => "Only the person who handed this down can do that."
}

table refusal_by_status(action: Action, status: Status) -> Str? {
  :open                 | _                     => none
  _                     | :taken_back           => "This has been taken back."
  :accept or :send_back | :working or :returned => "This hasn't been submitted."
  :send_back            | _                     => none
  _                     | :accepted(_)          => "This has already been accepted."
  :accept or :take_back | _                     => none
  _                     | :submitted(_)         => "This has already been submitted."
  _                     | _                     => none
}

// Work that has been submitted never has an unaccepted part.
fn refusal_by_neighbors(action: Action, chain: Chain, number: Size) -> Str? {
  if action is :submit and chain.has_outstanding_parts(number) {
    return "You can't submit this until you've accepted every part that you handed down."
  }

  parent = try chain.parts[number].parent
  match (action, chain.parts[parent].status) {
    (:send_back, :taken_back) => "The work that this part was for has been taken back."
    (:send_back, :submitted(_) | :accepted(_)) =>
      "You've submitted the work that this part went into, so it can't be reopened."
    else => none
  }
}

// Who may do what, as NOTES.md says it. This shares nothing with the tables above, which it checks.
spec fn is_allowed(chain: Chain, number: Size, user_id: Str, action: Action) -> Bool {
  part = chain.parts.get(number) else return false
  is_holder = part.holder_id == user_id
  is_in_hand = part.status is :working | :returned
  (is_asker, asker_is_working) = match part.parent {
    some(parent) =>
      (chain.parts[parent].holder_id == user_id, chain.parts[parent].status is :working | :returned)
    none => (chain.director_id == user_id, true)
  }

  has_all_parts = every below in chain.parts {
    below.parent != number or below.status is :accepted(_) | :taken_back
  }

  match action {
    :open => is_holder or chain.has_in_line_above(number, user_id)
    :attach => is_in_hand and (is_holder or chain.has_in_line_above(number, user_id))
    :hand_down => is_holder and is_in_hand
    :submit => is_holder and is_in_hand and has_all_parts
    _ if is_holder or not is_asker => false
    :reword | :set_plan => is_in_hand
    :accept => part.status is :submitted(_)
    :send_back => part.status is :submitted(_) | :accepted(_) and asker_is_working
    :take_back => is_in_hand or part.status is :submitted(_)
  }
}

// Returns why `user` may not do `action` to this part, or none if they may. The screens ask this
// too, so they offer only what the server would allow.
pub fn refusal(chain: Chain, number: Size, user: User, action: Action) -> Str? {
  claim (result is none) == is_allowed(chain, number, user.id, action)

  if refusal_by_standing(action, standing(chain, number, user)) is some(reason) { return reason }
  if refusal_by_status(action, chain.parts[number].status) is some(reason) { return reason }
  refusal_by_neighbors(action, chain, number)
}

// Whether `user` may change the review days at a part's level, or with none, the director's plan.
pub fn may_reschedule(chain: Chain, level: Size?, user: User) -> Bool {
  match level {
    some(number) => refusal(chain, number, user, :hand_down) is none
    none => refusal(chain, 0, user, :set_plan) is none
  }
}

// Whether `user` has taken this part back, and could hand down another in its place.
pub fn may_give_again(chain: Chain, number: Size, user: User) -> Bool {
  part = chain.parts[number]
  if part.status is not :taken_back or standing(chain, number, user) is not :asker { return false }
  match part.parent {
    some(parent) => refusal(chain, parent, user, :hand_down) is none
    none => may_assign(user.role)
  }
}

pub fn may_assign(rank: Int) -> Bool { rank >= Role.director.rank() }

pub fn check_may_assign(rank: Int) {
  if not may_assign(rank) { fail calls.forbidden("Only a director can assign new work.") }
}

pub fn check_may_keep_holidays(rank: Int) {
  if rank < Role.admin.rank() {
    fail calls.forbidden("Only an admin can change the office's holidays.")
  }
}

// Returns the chain if `user` may do `action` to this part of it. Someone who isn't in the chain
// can't tell whether it exists.
pub fn chain_for(db: State, user: User, place: Place, action: Action) -> Chain {
  spec saved = db.chains.row(place.chain_id)
  claim succeeds == (saved is some(found) and is_allowed(found, place.number, user.id, action))
  claim if succeeds { saved is some(found) and identical(result, found) }

  missing = "That work doesn't exist, or you have no part in it."
  chain = db.chains.get(place.chain_id) else fail calls.not_found(missing)
  if not chain.involves(user.id) or place.number >= chain.parts.size {
    fail calls.not_found(missing)
  }

  if refusal(chain, place.number, user, action) is some(reason) { fail calls.forbidden(reason) }
  chain
}

// The chains that `user` is in, with their ids.
pub fn all_chains(db: State, user: User) -> List<(Text, Chain)> {
  claim every id: Text, chain: Chain {
    result.has((id, chain)) == (db.chains.row(id) == chain and chain.has_in_it(user.id))
  }

  db.chains.all_with_key(it => it.person, user.id).to_list()
}

pub fn unfinished_chains(db: State, user: User) -> List<(Text, Chain)> {
  claim every id: Text, chain: Chain {
    result.has((id, chain))
      == (db.chains.row(id) == chain and chain.has_in_it(user.id) and chain.is_unfinished())
  }

  db.chains.all_with_key(it => it.unfinished, user.id).to_list()
}

// This is the only way for a query or a mutation to look inside a part's private rows.
pub fn reader_for(db: State, user: User, place: Place) -> Reader {
  claim if succeeds {
    result.owner == place.key()
      and db.chains.row(place.chain_id) is some(chain)
      and (chain.parts[place.number].holder_id == user.id
        or chain.has_in_line_above(place.number, user.id))
  }

  _ = chain_for(db, user, place, :open)
  private_rows.read_as(place.key())
}

pub fn history(db: State, user: User, place: Place) -> List<Entry> {
  reader = reader_for(db, user, place)
  db.history.all().under(place.key()).values().filter_map(row => copy row.read(reader))
}

pub fn attachments(db: State, user: User, place: Place) -> List<Attachment> {
  reader = reader_for(db, user, place)
  db.attachments.all().under(place.key()).values().filter_map(row => copy row.read(reader))
}

pub fn attachment(db: State, user: User, place: Place, id: Str) -> Attachment {
  (reader, missing) = (reader_for(db, user, place), "That file has been removed.")
  row = db.attachments.get((place.key(), id)) else fail calls.not_found(missing)
  row.read(reader) else fail calls.not_found(missing)
}

pub fn removal_refusal(chain: Chain, user: User, file: Attachment) -> Str? {
  if file.uploader_id != user.id { return "Only the person who attached a file can remove it." }
  refusal(chain, file.place.number, user, :attach)
}
