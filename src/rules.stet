// The checks that `State.rules` applies to every change, by subject. Most are given a chain as it
// `was` and as it is `now`, and a row is none before it's added or after it's removed. The checks
// on chains don't call the helpers that the mutations use, since a mistake in one of those would
// then be in the rule too. `is_above` is the exception, as it's proved.
import server/members { Members }
import server/private_rows { Private }
import ../share/name_keys
import ../share/status { Status }
import ./chains { Chain, Place }
import ./roles { Role }
import ./state { Attachment, Entry, Event, State, UserName }

// Progress: how a part is submitted, accepted, returned or taken back.

pub fn only_asker_decides(was: Chain?, now: Chain?, user_id: Str) -> Bool {
  new = now else return true
  every number, part in new.parts {
    is_decision = part.status is :accepted(_) | :returned
    not is_decision or part.status == status_in(was, number) or is_asker(new, number, user_id)
  }
}

pub fn only_holder_submits(was: Chain?, now: Chain?, user_id: Str) -> Bool {
  new = now else return true
  every number, part in new.parts {
    part.status is not :submitted(_)
      or part.status == status_in(was, number)
      or part.holder_id == user_id
  }
}

// Below work that has been submitted, each part has been accepted, or else taken back.
pub fn submits_only_accepted_parts(found: Chain?) -> Bool {
  chain = found else return true
  chain.parts.all(part => {
    is_passed_up =
      part.parent is some(parent) and chain.parts[parent].status is :submitted(_) | :accepted(_)
    not is_passed_up or part.status is :accepted(_) | :taken_back
  })
}

// A part goes either because its asker takes it back, or along with the part above it.
pub fn is_taken_back_from_above(was: Chain?, now: Chain?, user_id: Str) -> Bool {
  new = now else return true
  every number, part in new.parts {
    not is_just_taken_back(was, now, number)
      or is_asker(new, number, user_id)
      or (part.parent is some(parent) and is_just_taken_back(was, now, parent))
  }
}

fn is_just_taken_back(was: Chain?, now: Chain?, number: Size) -> Bool {
  status_in(was, number) is not :taken_back and status_in(now, number) is :taken_back
}

// Nobody is left working on, or waiting to hear about, a part of work that has been called off.
pub fn leaves_nobody_stranded(found: Chain?) -> Bool {
  chain = found else return true
  chain.parts.all(part => {
    is_called_off = part.parent is some(parent) and chain.parts[parent].status is :taken_back
    not is_called_off or part.status is :accepted(_) | :taken_back
  })
}

// `State.invariants` shows that every saved chain is like this.
pub spec fn is_orderly(chain: Chain?) -> Bool {
  submits_only_accepted_parts(chain) and leaves_nobody_stranded(chain)
}

// Otherwise a slow review would make its holder look late.
pub fn acceptance_keeps_the_date(was: Chain?, now: Chain?) -> Bool {
  every number in 0..part_count(now) {
    match (status_in(was, number), status_in(now, number)) {
      (:submitted(came), :accepted(recorded)) => recorded == came
      else => true
    }
  }
}

pub fn moves_in_order(was: Chain?, now: Chain?) -> Bool {
  every number in 0..part_count(now) {
    status_in(was, number) == status_in(now, number)
      or may_become(status_in(was, number), status_in(now, number))
  }
}

table may_become(from: Status, to: Status) -> Bool {
  :working or :returned | :submitted(_) or :taken_back             => true
  :submitted(_)         | :accepted(_) or :returned or :taken_back => true
  :accepted(_)          | :returned                                => true
  _                     | _                                        => false
}

// Delegation: who asks whom, and for what.

pub fn is_started_by_director(was: Chain?, now: Chain?, user_id: Str, rank: Int) -> Bool {
  was is not none or (rank >= Role.director.rank() and now?.director_id == user_id)
}

pub fn nobody_asks_themselves(was: Chain?, now: Chain?) -> Bool {
  new = now else return true
  every number in part_count(was)..new.parts.size {
    not is_asker(new, number, new.parts[number].holder_id)
  }
}

pub fn only_asker_retitles(was: Chain?, now: Chain?, user_id: Str) -> Bool {
  (some(earlier), some(new)) = (was, now) else return true
  every number, part in earlier.parts {
    new.parts.get(number)?.title == part.title
      or (is_asker(earlier, number, user_id) and part.status is :working | :returned)
  }
}

pub fn only_holder_hands_down(was: Chain?, now: Chain?, user_id: Str) -> Bool {
  new = now else return true
  every number in part_count(was)..new.parts.size { is_asker(new, number, user_id) }
}

// With this, the asker of a part is always the person who really handed it down.
pub fn keeps_its_people(was: Chain?, now: Chain?) -> Bool {
  earlier = was else return true
  new = now else return false
  new.director_id == earlier.director_id
    and new.parts.size >= earlier.parts.size
    and every number, part in earlier.parts {
      new.parts[number].parent == part.parent and new.parts[number].holder_id == part.holder_id
    }
}

// Dates: what a chain's deadlines are worked out from.

pub fn only_own_dates_change(was: Chain?, now: Chain?, user_id: Str) -> Bool {
  (some(earlier), some(new)) = (was, now) else return true
  (new.plan == earlier.plan or new.director_id == user_id) and every number, part in earlier.parts {
    new.parts.get(number)?.review_days == part.review_days or part.holder_id == user_id
  }
}

pub fn keeps_its_counting(was: Chain?, now: Chain?) -> Bool {
  (some(earlier), some(new)) = (was, now) else return true
  (new.calendar is :calendar_days) == (earlier.calendar is :calendar_days)
}

pub fn only_director_changes_holidays(was: Chain?, now: Chain?, user_id: Str) -> Bool {
  (some(earlier), some(new)) = (was, now) else return true
  new.calendar == earlier.calendar or (earlier.director_id == user_id and is_unsubmitted(was, 0))
}

// History. These checks and those on files look inside private rows, so the claim in main.stet lets
// nothing but `State.rules` call them.

pub fn is_written_by(found: Private<Entry>?, user_id: Str) -> Bool {
  row = found else return true
  row.read(private_rows.read_as(row.owner))?.author_id == user_id
}

pub fn is_theirs_to_write(after: State, key: Str, found: Private<Entry>?, user_id: Str) -> Bool {
  row = found else return true
  entry = row.read(private_rows.read_as(key)) else return false
  place = Place.from_key(key) else return false
  could_have_done(after.chains.get(place.chain_id), place.number, user_id, entry.event)
}

// Whether this person could have done this to the part, given how the change leaves it.
fn could_have_done(now: Chain?, number: Size, user_id: Str, event: Event) -> Bool {
  chain = now else return false
  part = chain.parts.get(number) else return false
  (by_asker, is_in_hand) = (is_asker(chain, number, user_id), is_unsubmitted(now, number))
  match event {
    :commented => is_in_line(now, number, user_id)
    :handed_down | :reworded => by_asker and is_in_hand
    :submitted => part.holder_id == user_id and part.status is :submitted(_)
    :accepted => by_asker and part.status is :accepted(_)
    :returned | :moved_meanwhile(_, _) => by_asker and part.status is :returned
    :taken_back => chain.is_above(number, user_id) and part.status is :taken_back
    :rescheduled(_, _) => chain.is_above(number, user_id) and is_in_hand
  }
}

// Files.

pub fn is_theirs_to_change(before: State, found: Private<Attachment>?, user_id: Str) -> Bool {
  row = found else return true
  file = row.read(private_rows.read_as(row.owner)) else return false
  file.uploader_id == user_id
    and is_unsubmitted(before.chains.get(file.place.chain_id), file.place.number)
}

pub fn is_filed_in_own_line(
  before: State,
  key: Str,
  found: Private<Attachment>?,
  user_id: Str,
) -> Bool {
  row = found else return true
  file = row.read(private_rows.read_as(key)) else return false
  key == file.place.key()
    and is_in_line(before.chains.get(file.place.chain_id), file.place.number, user_id)
}

// Names.

pub fn may_name(person_id: Str, user_id: Str, rank: Int) -> Bool {
  person_id == user_id or rank >= Role.director.rank()
}

pub fn is_nobody_elses_name(
  after: State,
  accounts: Members,
  person_id: Str,
  name: UserName?,
) -> Bool {
  name_key = name_keys.of(name else return true)
  accounts.list().items.all(other => {
    other.id == person_id or after.names.get(other.id).map(it => name_keys.of(it)) != name_key
  })
}

// What several subjects' checks share.

fn is_unsubmitted(found: Chain?, number: Size) -> Bool {
  status_in(found, number) is :working | :returned
}

fn is_in_line(found: Chain?, number: Size, user_id: Str) -> Bool {
  chain = found else return false
  part = chain.parts.get(number) else return false
  part.holder_id == user_id or chain.is_above(number, user_id)
}

fn part_count(found: Chain?) -> Size { found?.parts.size else 0 }

fn status_in(found: Chain?, number: Size) -> Status {
  found?.parts.get(number)?.status else :working
}

fn is_asker(chain: Chain, number: Size, user_id: Str) -> Bool {
  match chain.parts[number].parent {
    some(parent) => chain.parts[parent].holder_id == user_id
    none => chain.director_id == user_id
  }
}
