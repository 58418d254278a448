// What the server saves, and the rules that it follows. Rows are held in memory, and each change is
// synced to a log on disk before the reply is sent.
import server/backend_uploads { SavedFile }
import server/members
import server/private_rows { Private }
import server/saved_state { Tx }
import server/store
import ../share/calendars { HolidayDay, HolidayName }
import ../share/days { Day }
import ./chains { Chain, Place }
import ./roles { Role }
import ./rules

// A form shows the message that follows each `where`.
pub type UserName = Text
  where not it.is_blank() and it.char_count() <= 100, "Enter a name of up to 100 characters."

pub type Note = Text where it.char_count() <= 5_000, "Keep this to 5,000 characters."

pub type Message = Text
  where not it.is_blank() and it.char_count() <= 5_000,
    "Write something, in up to 5,000 characters."

pub type Event =
  | handed_down
  | reworded
  | commented
  | submitted
  | accepted
  | returned
  | taken_back
  | rescheduled(from: Day, to: Day)
  | moved_meanwhile(from: Day, to: Day)  // Between its submission and its return.

// One line of a part's history.
pub data Entry { author_id: Text, at: Moment, event: Event, text: Note }

pub data Attachment { id: Text, place: Place, uploader_id: Text, at: Moment, file: SavedFile }

// Both of these find a chain by anyone who is in it.
pub data ChainIndexes { person: store.Index<Text>, unfinished: store.Index<Text> }

pub ChainIndexes is store.Indexes<Text, Chain> {
  fn add_keys(edit self, _id: Text, chain: Chain) {
    claim every id: Text {
      @person.has(id) == ((old @person).has(id) or chain.has_in_it(id))
    }

    claim every id: Text {
      @unfinished.has(id)
        == ((old @unfinished).has(id) or (chain.has_in_it(id) and chain.is_unfinished()))
    }

    people = Set.of([chain.director_id] + chain.parts.map(part => part.holder_id))
    for person_id in people {
      invariant every id: Text {
        is_done = chain.has_in_it(id) and not _rest.has(id)
        @person.has(id) == ((old @person).has(id) or is_done)
          and @unfinished.has(id)
            == ((old @unfinished).has(id) or (is_done and chain.is_unfinished()))
      }

      @person.add(person_id)
      if chain.parts[0].status.is_outstanding() { @unfinished.add(person_id) }
    }
  }
}

pub type State {
  // By user id. Show these to others, and not email addresses.
  pub names: store.Table<Text, UserName> = store.Table(),

  // By id.
  pub chains: store.Table<Text, Chain, store.InMemory, ChainIndexes> = store.Table(),

  // By the key of the part's Place, which is also the row's owner, and then by position or id.
  pub history: store.Table<(Text, Int), Private<Entry>> = store.Table(),
  pub attachments: store.Table<(Text, Text), Private<Attachment>> = store.Table(),

  // The office's list. Each chain has its own copy.
  pub holidays: store.Table<HolidayDay, HolidayName> = store.Table(),
}

pub State is store.Tables

pub const database = saved_state.Database<State>.new()

// Users sign in with an email address that they've shown is theirs. Their session is in a cookie.
pub const store_options: saved_state.Options = saved_state.Options {
  members: members.Options {
    token_transport: :cookie,
    names: :confirmed_emails,
    // So that an admin who leaves can be removed by another.
    top_role: Role.admin.rank(),
  },
}

pub State is saved_state.Stored {
  keeps_members = true
  keeps_jobs = true
  keeps_files = true
  staff_role = Role.director.rank()  // The lowest rank for an export that takes `Staff`.

  // This runs after every change, whichever mutation, job or sign-up made it. If a rule is broken,
  // nothing is saved. Each subject's rules are below, and their checks are in rules.stet. Each
  // `proved require` has `stet prove` show that no change ever breaks that rule.
  fn rules(before: State, after: State, edit tx: Tx) {
    // A new table won't compile until it's listed here, so give it rules too.
    State { names: _, chains: _, history: _, attachments: _, holidays } = after

    guard_progress(before, after, edit tx)
    guard_delegation(before, after, edit tx)
    guard_dates(before, after, edit tx)
    guard_history(before, after, edit tx)
    guard_files(before, after, edit tx)
    guard_names(before, after, edit tx)

    // The office's holidays. These stay here, since Stet only asks each change to prove the rules
    // above if this function has a `proved require` of its own.
    admin_keeps_holidays = tx.keeps_rule(
      "only an admin changes the office's holidays",
      holidays.all_changes(before.holidays, (_, _, _) => tx.role >= Role.admin.rank()),
    )
    proved require admin_keeps_holidays

    holidays_change_no_work = tx.keeps_rule(
      "a change to the office's holidays changes no work",
      holidays.all_changes(before.holidays, (_, _, _) => false)
        or all_chains(before, after, (_, _) => false),
    )
    proved require holidays_change_no_work
  }

  // A new release also tests this on all the rows that it starts with.
  fn invariants(before: State, after: State, edit checks: saved_state.Checks) {
    checks.guard_rule(
      "submitted work has no unaccepted part",
      after.chains.all_changes(
        before.chains,
        (_, _, now) => rules.submits_only_accepted_parts(now),
      ),
    )

    checks.guard_rule(
      "work that's taken back has no outstanding part",
      after.chains.all_changes(before.chains, (_, _, now) => rules.leaves_nobody_stranded(now)),
    )
  }
}

// Whether each chain that changed passes `check`, as it was and as it is now.
fn all_chains(before: State, after: State, check: fn(Chain?, Chain?) -> Bool) -> Bool {
  after.chains.all_changes(before.chains, (_, was, now) => check(was, now))
}

// How a part is submitted, accepted, returned or taken back.
fn guard_progress(before: State, after: State, edit tx: Tx) {
  asker_decides = tx.keeps_rule(
    "only the person who handed a part down accepts or returns it",
    all_chains(before, after, (was, now) => rules.only_asker_decides(was, now, tx.user_id)),
  )
  proved require asker_decides

  // `invariants` shows that this was true before the change.
  parts_are_accepted_first = tx.keeps_rule(
    "nobody submits work that has an unaccepted part",
    all_chains(before, after, (was, now) => {
      rules.submits_only_accepted_parts(now) or not rules.submits_only_accepted_parts(was)
    }),
  )
  proved require parts_are_accepted_first

  holder_submits = tx.keeps_rule(
    "only its holder submits a part",
    all_chains(before, after, (was, now) => rules.only_holder_submits(was, now, tx.user_id)),
  )
  proved require holder_submits

  steps_are_in_order = tx.keeps_rule(
    "a part moves one step at a time",
    all_chains(before, after, (was, now) => rules.moves_in_order(was, now)),
  )
  proved require steps_are_in_order

  taken_back_from_above = tx.keeps_rule(
    "a part is only taken back from above",
    all_chains(before, after, (was, now) => rules.is_taken_back_from_above(was, now, tx.user_id)),
  )
  proved require taken_back_from_above

  nobody_is_stranded = tx.keeps_rule(
    "taking a part back takes back what's unaccepted below it",
    all_chains(before, after, (was, now) => {
      rules.leaves_nobody_stranded(now) or not rules.leaves_nobody_stranded(was)
    }),
  )
  proved require nobody_is_stranded

  result_keeps_its_date = tx.keeps_rule(
    "accepting a result doesn't change its date",
    all_chains(before, after, (was, now) => rules.acceptance_keeps_the_date(was, now)),
  )
  proved require result_keeps_its_date
}

// Who asks whom, and for what.
fn guard_delegation(before: State, after: State, edit tx: Tx) {
  director_assigns = tx.keeps_rule(
    "only a director assigns work, and in their own name",
    all_chains(
      before,
      after,
      (was, now) => rules.is_started_by_director(was, now, tx.user_id, tx.role),
    ),
  )
  proved require director_assigns

  reviewer_is_another = tx.keeps_rule(
    "nobody is their own reviewer",
    all_chains(before, after, (was, now) => rules.nobody_asks_themselves(was, now)),
  )
  proved require reviewer_is_another

  holder_hands_down = tx.keeps_rule(
    "only its holder hands down parts of a piece of work",
    all_chains(before, after, (was, now) => rules.only_holder_hands_down(was, now, tx.user_id)),
  )
  proved require holder_hands_down

  askers_and_holders_stay = tx.keeps_rule(
    "no part is deleted, and who asked whom never changes",
    all_chains(before, after, (was, now) => rules.keeps_its_people(was, now)),
  )
  proved require askers_and_holders_stay

  asker_retitles = tx.keeps_rule(
    "only its asker retitles a part, and only while it's being worked on",
    all_chains(before, after, (was, now) => rules.only_asker_retitles(was, now, tx.user_id)),
  )
  proved require asker_retitles
}

// What a chain's deadlines are worked out from.
fn guard_dates(before: State, after: State, edit tx: Tx) {
  own_dates_only = tx.keeps_rule(
    "nobody changes someone else's review days or final date",
    all_chains(before, after, (was, now) => rules.only_own_dates_change(was, now, tx.user_id)),
  )
  proved require own_dates_only

  kind_of_day_stays = tx.keeps_rule(
    "work never changes between working days and calendar days",
    all_chains(before, after, (was, now) => rules.keeps_its_counting(was, now)),
  )
  proved require kind_of_day_stays

  director_takes_up_holidays = tx.keeps_rule(
    "only its director changes the holidays of work, and only while it's being worked on",
    all_chains(
      before,
      after,
      (was, now) => rules.only_director_changes_holidays(was, now, tx.user_id),
    ),
  )
  proved require director_takes_up_holidays
}

// A part's brief and its result are lines of its history, so these protect them too.
fn guard_history(before: State, after: State, edit tx: Tx) {
  history_only_grows = tx.keeps_rule(
    "history is never rewritten",
    after.history.all_old_rows(before.history, _ => false),
  )
  proved require history_only_grows

  author_is_true = tx.keeps_rule(
    "nobody writes under another's name",
    after.history.all_changes(before.history, (_, _, now) => rules.is_written_by(now, tx.user_id)),
  )
  proved require author_is_true

  tx.guard_rule(
    "a line of history is only written by someone who could do what it says",
    after.history.all_changes(
      before.history,
      (key, _, now) => rules.is_theirs_to_write(after, key.0, now, tx.user_id),
    ),
  )
}

// The files on a part.
fn guard_files(before: State, after: State, edit tx: Tx) {
  own_unsubmitted_files_only = tx.keeps_rule(
    "people change only their own files, and only before a submission",
    after.attachments.all_changes(before.attachments, (_, was, now) => {
      rules.is_theirs_to_change(before, was, tx.user_id)
        and rules.is_theirs_to_change(before, now, tx.user_id)
    }),
  )
  proved require own_unsubmitted_files_only

  // A part's files are found by their key, so the rule above relies on this one.
  filed_in_own_line = tx.keeps_rule(
    "a file goes on the part that it names, from someone in its line",
    after.attachments.all_changes(
      before.attachments,
      (key, _, now) => rules.is_filed_in_own_line(before, key.0, now, tx.user_id),
    ),
  )
  proved require filed_in_own_line
}

// People's names.
fn guard_names(before: State, after: State, edit tx: Tx) {
  tx.guard_rule(
    "only a director can set someone else's name",
    after.names.all_changes(before.names, (id, _, _) => rules.may_name(id, tx.user_id, tx.role)),
  )

  tx.guard_rule(
    "nobody is given another account's name",
    after.names.all_changes(
      before.names,
      (id, _, now) => rules.is_nobody_elses_name(after, tx.members, id, now),
    ),
    message: "That name is taken.",
  )
}
