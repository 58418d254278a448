// Proves that a part's history and files make no difference to these replies, for anyone below it,
// beside it or outside its chain. Nothing calls this code. Add a function for each new query.
import calls { Seen }
import server/backend { Now, ServerZone, User }
import server/members { Members }
import server/private_rows { Private }
import ./access
import ./access { Action }
import ./attachments
import ./chains { Place }
import ./desk
import ./outlines
import ./parts
import ./parts { Version }
import ./state { Attachment, Entry, State }
import ./workloads

pub type Content = entry(position: Int, entry: Entry) | file(Attachment)

// Something that's added to a part, or put in place of what it had.
pub data Secret { place: Place, content: Content }

fn Secret.is_kept_from(self, db: State, user: User) -> Bool {
  chain = db.chains.get(@place.chain_id) else return false
  part = chain.parts.get(@place.number) else return false
  part.holder_id != user.id and not chain.is_above(@place.number, user.id)
}

fn Secret.save(self, edit db: State) {
  key = @place.key()
  match @content {
    :entry(position, entry) => db.history.put((key, position), Private(key, entry))
    :file(file) => db.attachments.put((key, file.id), Private(key, file))
  }
}

// A refusal could give a secret away too, so those are compared as well.
type Outcome<T, E> = replied(T) | refused(E)

fn outcome<T, E>(ask: fn() -> T fails E) -> Outcome<T, E> {
  :replied(ask() catch refusal { return :refused(refusal) })
}

pub fn outline_keeps(
  edit db: State,
  accounts: Members,
  user: User,
  secret: Secret,
  now: Now,
  zone: ServerZone,
  place: Place,
) -> ProofOnly<Bool> fails nothing {
  claim result

  if not secret.is_kept_from(db, user) { return proof_only(true) }
  before = outcome(() => outlines.outline_around(db, accounts, user, now, zone, place))
  secret.save(edit db)
  after = outcome(() => outlines.outline_around(db, accounts, user, now, zone, place))
  proof_only(identical(before, after))
}

pub fn desk_keeps(
  edit db: State,
  accounts: Members,
  user: User,
  secret: Secret,
  now: Now,
  zone: ServerZone,
) -> ProofOnly<Bool> fails nothing {
  claim result

  if not secret.is_kept_from(db, user) { return proof_only(true) }
  before = desk.desk_of(db, accounts, user, now, zone)
  secret.save(edit db)
  after = desk.desk_of(db, accounts, user, now, zone)
  proof_only(identical(before, after))
}

pub fn workloads_keep(
  edit db: State,
  accounts: Members,
  user: User,
  secret: Secret,
  now: Now,
  zone: ServerZone,
) -> ProofOnly<Bool> fails nothing {
  claim result

  if not secret.is_kept_from(db, user) { return proof_only(true) }
  before = workloads.visible_to(db, accounts, user, now, zone)
  secret.save(edit db)
  after = workloads.visible_to(db, accounts, user, now, zone)
  proof_only(identical(before, after))
}

pub fn download_keeps(
  edit db: State,
  user: User,
  secret: Secret,
  place: Place,
  id: Str,
) -> ProofOnly<Bool> fails nothing {
  claim result

  if not secret.is_kept_from(db, user) { return proof_only(true) }
  proof keys_differ(place, secret.place)
  before = outcome(() => access.attachment(db, user, place, id))
  secret.save(edit db)
  after = outcome(() => access.attachment(db, user, place, id))
  proof_only(identical(before, after))
}

// These walk a part's rows, and a proof can't tell that a walk finds the same rows in a table that
// has changed. So this covers asking about the secret's own part, and access.tests has the others.
pub fn refusals_keep(
  edit db: State,
  user: User,
  secret: Secret,
  seen: Seen<Version>,
  action: Action,
) -> ProofOnly<Bool> fails nothing {
  claim result

  if not secret.is_kept_from(db, user) or seen.value.place != secret.place {
    return proof_only(true)
  }

  details = outcome(() => parts.details(user, db, secret.place))
  file_list = outcome(() => attachments.list(user, db, secret.place))
  decision = outcome(() => parts.chain_as_seen(db, user, seen, action))
  secret.save(edit db)
  later_details = outcome(() => parts.details(user, db, secret.place))
  later_file_list = outcome(() => attachments.list(user, db, secret.place))
  later_decision = outcome(() => parts.chain_as_seen(db, user, seen, action))
  proof_only(
    identical(details, later_details)
      and identical(file_list, later_file_list)
      and identical(decision, later_decision)
  )
}

// A part's key is the owner of its private rows, so no two parts may share one.
proof fn keys_differ(one: Place, other: Place) {
  claim (one.key() == other.key()) == (one == other)
}
