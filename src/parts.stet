// One part in full, as its holder and the people above them see it.
import calls { Edit, Seen }
import server/backend { Tx, User }
import ./access
import ./access { Action }
import ./chains { Chain, Place, Title }
import ./deadlines
import ./history
import ./history { ShownEntry }
import ./mornings
import ./state { Entry, Note, State }

pub data Wording { title: Title, brief: Note }

// A part as someone saw it when they chose to submit, accept or return it.
pub data Version { place: Place, revision: Int }

pub data Details {
  version: Version,
  wording: Wording,
  history: List<ShownEntry>,
  allowed: List<Action>,
  may_give_again: Bool,
}

export query details(user: User, db: State, place: Place) -> Details {
  chain = access.chain_for(db, user, place, :open)
  entries = access.history(db, user, place)
  Details {
    version: version_of(place, entries),
    wording: wording_of(chain, place.number, entries),
    history: history.shown(db, entries),
    allowed: Action.all.filter(action => access.refusal(chain, place.number, user, action) is none),
    may_give_again: access.may_give_again(chain, place.number, user),
  }
}

// A comment or a new deadline doesn't change what's being decided, so it doesn't count.
fn version_of(place: Place, entries: [Entry]) -> Version {
  Version {
    place,
    revision: entries.count(
      entry => entry.event is not :commented | :rescheduled(_, _) | :moved_meanwhile(_, _)
    ),
  }
}

// Returns the chain if `user` may do `action` to the part, and it's still as they saw it.
pub fn chain_as_seen(db: State, user: User, seen: Seen<Version>, action: Action) -> Chain {
  place = seen.value.place
  chain = access.chain_for(db, user, place, action)
  seen.check_unchanged(version_of(place, access.history(db, user, place)))
  chain
}

// The brief is kept in the history, so that its holder can always show what they were first asked.
fn wording_of(chain: Chain, number: Size, entries: [Entry]) -> Wording {
  latest = entries.last_where(entry => entry.event is :handed_down | :reworded)
  Wording {
    title: chain.parts[number].title,
    brief: latest?.text else panic("handing a part down records its brief"),
  }
}

export mutation reword(
  user: User,
  edit db: State,
  edit tx: Tx,
  place: Place,
  change: Edit<Wording>,
) -> Wording {
  claim if succeeds {
    every today: Int { mornings.are_kept(old db, db, place.chain_id, today) }
  }

  var chain = access.chain_for(db, user, place, :reword)
  spec earlier = chain
  saved = wording_of(chain, place.number, access.history(db, user, place))
  wording = change.over(saved)
  if wording != saved {
    chain.parts[place.number].title = wording.title
    proof deadlines.stay_the_same(earlier, chain)
    db.chains.put(place.chain_id, chain)
    history.record(edit db, edit tx, place, :reworded, wording.brief)
  }

  wording
}
