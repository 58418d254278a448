// What the server saves, and the rules that it follows. Rows are held in memory, and each change is
// synced to a log on disk before the reply is sent.
import server/backend_uploads { SavedFile }
import server/members
import server/private_rows { Private }
import server/saved_state
import server/store
import ../share/calendars { HolidayDay, HolidayName }
import ../share/days { Day }
import ../share/name_keys
import ./chains { Chain, Place }
import ./roles { Role }
import ./rules

// A form shows the message that follows each `where`.
pub type UserName = Text
  where not it.is_blank() and it.char_count() <= 100, "Enter a name of up to 100 characters."

pub type Note = Text where it.char_count() <= 5_000, "Keep this to 5,000 characters."

pub type Message = Text
  where not it.is_blank() and it.char_count() <= 5_000,
    "Write something, in up to 5,000 characters."

pub type Event =
  | handed_down
  | reworded
  | commented
  | submitted
  | accepted
  | returned
  | taken_back
  | rescheduled(from: Day, to: Day)
  | moved_meanwhile(from: Day, to: Day)  // Between its submission and its return.

// One line of a part's history.
pub data Entry { author_id: Text, at: Moment, event: Event, text: Note }

pub data Attachment { id: Text, place: Place, uploader_id: Text, at: Moment, file: SavedFile }

// Both of these find a chain by anyone who is in it.
pub data ChainIndexes { person: store.Index<Text>, unfinished: store.Index<Text> }

pub ChainIndexes is store.Indexes<Text, Chain> {
  fn add_keys(edit self, _id: Text, chain: Chain) {
    claim every id: Text {
      @person.has(id) == ((old @person).has(id) or chain.has_in_it(id))
    }

    claim every id: Text {
      @unfinished.has(id)
        == ((old @unfinished).has(id) or (chain.has_in_it(id) and chain.is_unfinished()))
    }

    people = Set.of([chain.director_id] + chain.parts.map(part => part.holder_id))
    for person_id in people {
      invariant every id: Text {
        is_done = chain.has_in_it(id) and not _rest.has(id)
        @person.has(id) == ((old @person).has(id) or is_done)
          and @unfinished.has(id)
            == ((old @unfinished).has(id) or (is_done and chain.is_unfinished()))
      }

      @person.add(person_id)
      if chain.parts[0].status.is_outstanding() { @unfinished.add(person_id) }
    }
  }
}

pub type State {
  // By user id. Show these to others, and not email addresses.
  pub names: store.Table<Text, UserName> = store.Table(),

  // By id.
  pub chains: store.Table<Text, Chain, store.InMemory, ChainIndexes> = store.Table(),

  // By the key of the part's Place, which is also the row's owner, and then by position or id.
  pub history: store.Table<(Text, Int), Private<Entry>> = store.Table(),
  pub attachments: store.Table<(Text, Text), Private<Attachment>> = store.Table(),

  // The office's list. Each chain has its own copy.
  pub holidays: store.Table<HolidayDay, HolidayName> = store.Table(),
}

pub State is store.Tables

pub const database = saved_state.Database<State>.new()

// Users sign in with an email address that they've shown is theirs. Their session is in a cookie.
pub const store_options: saved_state.Options = saved_state.Options {
  members: members.Options {
    token_transport: :cookie,
    names: :confirmed_emails,
    // So that an admin who leaves can be removed by another.
    top_role: Role.admin.rank(),
  },
}

pub State is saved_state.Stored {
  keeps_members = true
  keeps_jobs = true
  keeps_files = true
  staff_role = Role.director.rank()  // The lowest rank for an export that takes `Staff`.

  // This runs after every change, whichever mutation, job or sign-up made it. If a rule is broken,
  // nothing is saved. Each `proved require` has `stet prove` show that no change ever breaks one.
  fn rules(before: State, after: State, edit tx: saved_state.Tx) {
    State { names, chains, history, attachments, holidays } = after

    kept_deciding = tx.keeps_rule(
      "only the person who handed a part down accepts or returns it",
      chains.all_changes(
        before.chains,
        (_, was, now) => rules.only_asker_decides(was, now, tx.user_id),
      ),
    )
    proved require kept_deciding

    // `invariants` shows that this was true before the change.
    kept_order = tx.keeps_rule(
      "nobody submits work that has an unaccepted part",
      chains.all_changes(before.chains, (_, was, now) => {
        rules.submits_only_accepted_parts(now) or not rules.submits_only_accepted_parts(was)
      }),
    )
    proved require kept_order

    kept_submitting = tx.keeps_rule(
      "only its holder submits a part",
      chains.all_changes(
        before.chains,
        (_, was, now) => rules.only_holder_submits(was, now, tx.user_id),
      ),
    )
    proved require kept_submitting

    kept_steps = tx.keeps_rule(
      "a part moves one step at a time",
      chains.all_changes(before.chains, (_, was, now) => rules.moves_in_order(was, now)),
    )
    proved require kept_steps

    kept_taking_back = tx.keeps_rule(
      "a part is only taken back from above",
      chains.all_changes(
        before.chains,
        (_, was, now) => rules.is_taken_back_from_above(was, now, tx.user_id),
      ),
    )
    proved require kept_taking_back

    kept_calling_off = tx.keeps_rule(
      "taking a part back takes back what's unaccepted below it",
      chains.all_changes(before.chains, (_, was, now) => {
        rules.leaves_nobody_stranded(now) or not rules.leaves_nobody_stranded(was)
      }),
    )
    proved require kept_calling_off

    kept_delivery = tx.keeps_rule(
      "accepting a result doesn't change its date",
      chains.all_changes(before.chains, (_, was, now) => rules.acceptance_keeps_the_date(was, now)),
    )
    proved require kept_delivery

    is_director = tx.role >= Role.director.rank()
    only_own_name = names.all_changes(before.names, (member_id, _, _) => member_id == tx.user_id)
    tx.guard_rule("only a director can set someone else's name", only_own_name or is_director)

    names_differ = names.all_changes(before.names, (member_id, _, now) => {
      name_key = name_keys.of(now else return true)
      tx.members.list().items.all(other => {
        other.id == member_id or names.get(other.id).map(it => name_keys.of(it)) != name_key
      })
    })

    tx.guard_rule(
      "nobody is given another account's name",
      names_differ,
      message: "That name is taken.",
    )

    kept_assigning = tx.keeps_rule(
      "only a director assigns work, and in their own name",
      chains.all_changes(
        before.chains,
        (_, was, now) => rules.is_started_by_director(was, now, tx.user_id, is_director),
      ),
    )
    proved require kept_assigning

    kept_reviewers = tx.keeps_rule(
      "nobody is their own reviewer",
      chains.all_changes(before.chains, (_, was, now) => rules.nobody_asks_themselves(was, now)),
    )
    proved require kept_reviewers

    kept_handing_down = tx.keeps_rule(
      "only its holder hands down parts of a piece of work",
      chains.all_changes(
        before.chains,
        (_, was, now) => rules.only_holder_hands_down(was, now, tx.user_id),
      ),
    )
    proved require kept_handing_down

    kept_people = tx.keeps_rule(
      "no part is deleted, and who asked whom never changes",
      chains.all_changes(before.chains, (_, was, now) => rules.keeps_its_people(was, now)),
    )
    proved require kept_people

    kept_dates = tx.keeps_rule(
      "nobody changes someone else's review days or final date",
      chains.all_changes(
        before.chains,
        (_, was, now) => rules.only_own_dates_change(was, now, tx.user_id),
      ),
    )
    proved require kept_dates

    kept_counting = tx.keeps_rule(
      "work never changes between working days and calendar days",
      chains.all_changes(before.chains, (_, was, now) => rules.keeps_its_counting(was, now)),
    )
    proved require kept_counting

    kept_days_off = tx.keeps_rule(
      "only its director changes the holidays of work, and only while it's being worked on",
      chains.all_changes(
        before.chains,
        (_, was, now) => rules.only_director_changes_holidays(was, now, tx.user_id),
      ),
    )
    proved require kept_days_off

    kept_titles = tx.keeps_rule(
      "only its asker retitles a part, and only while it's being worked on",
      chains.all_changes(
        before.chains,
        (_, was, now) => rules.only_asker_retitles(was, now, tx.user_id),
      ),
    )
    proved require kept_titles

    kept_history =
      tx.keeps_rule("history is never rewritten", history.all_old_rows(before.history, _ => false))
    proved require kept_history

    in_own_name = history.all_changes(before.history, (_, _, now) => {
      row = now else return true
      row.read(private_rows.read_as(row.owner))?.author_id == tx.user_id
    })

    kept_authors = tx.keeps_rule("nobody writes under another's name", in_own_name)
    proved require kept_authors

    // A part's brief and its result are lines of its history, so this is what protects them.
    is_theirs_to_write = history.all_changes(before.history, (key, _, now) => {
      row = now else return true
      entry = row.read(private_rows.read_as(key.0)) else return false
      place = Place.from_key(key.0) else return false
      rules.could_have_done(chains.get(place.chain_id), place.number, tx.user_id, entry.event)
    })

    tx.guard_rule(
      "a line of history is only written by someone who could do what it says",
      is_theirs_to_write,
    )

    only_own_open_files = attachments.all_changes(before.attachments, (_, was, now) => {
      [was, now].all(found => {
        row = found else return true
        row.read(private_rows.read_as(row.owner)) is some(file)
          and file.uploader_id == tx.user_id
          and rules.is_unsubmitted(before.chains.get(file.place.chain_id), file.place.number)
      })
    })

    kept_files = tx.keeps_rule(
      "people change only their own files, and only before a submission",
      only_own_open_files,
    )
    proved require kept_files

    // A part's files are found by their key, so the rule above relies on this one.
    in_own_line = attachments.all_changes(before.attachments, (key, _, now) => {
      row = now else return true
      file = row.read(private_rows.read_as(key.0)) else return false
      key.0 == file.place.key()
        and rules.is_in_line(before.chains.get(file.place.chain_id), file.place.number, tx.user_id)
    })

    kept_filing =
      tx.keeps_rule("a file goes on the part that it names, from someone in its line", in_own_line)
    proved require kept_filing

    kept_holidays = tx.keeps_rule(
      "only an admin changes the office's holidays",
      holidays.all_changes(before.holidays, (_, _, _) => tx.role >= Role.admin.rank()),
    )
    proved require kept_holidays

    kept_work = tx.keeps_rule(
      "a change to the office's holidays changes no work",
      holidays.all_changes(before.holidays, (_, _, _) => false)
        or chains.all_changes(before.chains, (_, _, _) => false),
    )
    proved require kept_work
  }

  // A new release also tests this on all the rows that it starts with.
  fn invariants(before: State, after: State, edit checks: saved_state.Checks) {
    checks.guard_rule(
      "submitted work has no unaccepted part",
      after.chains.all_changes(
        before.chains,
        (_, _, now) => rules.submits_only_accepted_parts(now),
      ),
    )

    checks.guard_rule(
      "work that's taken back has no outstanding part",
      after.chains.all_changes(before.chains, (_, _, now) => rules.leaves_nobody_stranded(now)),
    )
  }
}
