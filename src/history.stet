// What has been said and done about each part. Only its holder and those above them can read it.
import calls
import server/backend { Tx, User }
import server/private_rows { Private }
import ./access
import ./account
import ./chains { Place }
import ./state { Entry, Event, Message, Note, State }
import ./work_mail

pub data ShownEntry { key position: Int, author: Text, at: Moment, event: Event, text: Text }

// Gives the oldest entry first.
pub fn shown(db: State, entries: [Entry]) -> List<ShownEntry> {
  List.filled_by(entries.size, position => {
    Entry { author_id, at, event, text } = entries[position]
    ShownEntry { position, author: account.name_of(db, author_id), at, event, text }
  })
}

export mutation comment(user: User, edit db: State, edit tx: Tx, place: Place, text: Message) {
  _ = access.chain_for(db, user, place, :open)
  record(edit db, edit tx, place, :commented, text)
}

// Whether the only changes to the history are new entries by this author.
pub spec fn is_added_to_by(before: State, after: State, author_id: Str) -> Bool {
  every key: (Text, Int) {
    match (before.history.row(key), after.history.row(key)) {
      (none, some(row)) => row.read(private_rows.read_as(row.owner))?.author_id == author_id
      (was, now) => identical(was, now)
    }
  }
}

// A history is read whole, so it mustn't grow without end. Talk stops first, which leaves room to
// move the deadline and return results. No other step can be repeated without a return.
table has_room(event: Event, entries: Int) -> Bool {
  :commented or :reworded                                | _ => entries < 500
  :rescheduled(_, _) or :returned                        | _ => entries < 1_000
  :handed_down or :submitted or :accepted or :taken_back | _ => true
  :moved_meanwhile(_, _)                                 | _ => true
}

pub fn record(edit db: State, edit tx: Tx, place: Place, event: Event, text: Note) {
  claim if succeeds { is_added_to_by(old db, db, old tx.user_id) }

  entry = Entry { author_id: tx.user_id, at: tx.now, event, text }
  position = db.history.count_under(place.key())
  if not has_room(event, position) {
    chain = db.chains.get(place.chain_id) else panic("a chain is saved before its history")
    fail calls.invalid("The history of “{chain.parts[place.number].title}” is full.")
  }

  db.history.insert((place.key(), position), Private(place.key(), entry))
  work_mail.queue(db, edit tx, place, event)
}
