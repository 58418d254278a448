// Results on their way back up the line.
import calls { Seen }
import server/backend { ServerZone, Tx, User }
import ../share/days
import ../share/status { Delivery }
import ./deadlines
import ./history
import ./mornings
import ./own_days
import ./parts
import ./parts { Version }
import ./state { Message, Note, State }

export mutation submit(
  user: User,
  edit db: State,
  edit tx: Tx,
  zone: ServerZone,
  seen: Seen<Version>,
  note: Message,
) {
  // The result is dated by the office's calendar, and saved with the deadline that it has now.
  claim if succeeds {
    number = seen.value.place.number
    (old db).chains.row(seen.value.place.chain_id) is some(earlier)
      and db.chains.row(seen.value.place.chain_id) is some(saved)
      and saved.parts[number].status is :submitted(came)
      and came.day == zone.to_local(old tx.now).date.day_number()
      and came.due_then == deadlines.due(earlier, number)
  }

  claim if succeeds {
    mornings.are_kept(old db, db, seen.value.place.chain_id, days.at(old tx.now, zone))
  }

  place = seen.value.place
  var chain = parts.chain_as_seen(db, user, seen, :submit)
  spec earlier = chain
  delivery = Delivery { day: days.at(tx.now, zone), due_then: deadlines.of(chain)[place.number] }
  chain.parts[place.number].status = :submitted(delivery)
  proof deadlines.stay_the_same(earlier, chain)
  db.chains.put(place.chain_id, chain)
  history.record(edit db, edit tx, place, :submitted, note)
}

export mutation accept(user: User, edit db: State, edit tx: Tx, seen: Seen<Version>, note: Note) {
  claim if succeeds {
    every today: Int {
      mornings.are_kept(old db, db, seen.value.place.chain_id, today)
    }
  }

  place = seen.value.place
  var chain = parts.chain_as_seen(db, user, seen, :accept)
  spec earlier = chain
  delivery =
    chain.parts[place.number].status.delivery() else panic("only submitted work may be accepted")
  chain.parts[place.number].status = :accepted(delivery)
  proof deadlines.stay_the_same(earlier, chain)
  db.chains.put(place.chain_id, chain)
  history.record(edit db, edit tx, place, :accepted, note)
}

// This reopens an accepted part too, as when the work that it went into has itself been returned.
export mutation send_back(
  user: User,
  edit db: State,
  edit tx: Tx,
  zone: ServerZone,
  seen: Seen<Version>,
  note: Message,
) {
  claim if succeeds {
    mornings.are_kept(old db, db, seen.value.place.chain_id, days.at(old tx.now, zone))
  }

  claim if succeeds {
    db.chains.row(seen.value.place.chain_id) is some(saved)
      and saved.parts[seen.value.place.number].returned_on == days.at(old tx.now, zone)
  }

  place = seen.value.place
  var chain = parts.chain_as_seen(db, user, seen, :send_back)
  spec earlier = chain
  delivery = chain.parts[place.number].status.delivery() else panic("only a result may be returned")
  (due, today) = (deadlines.of(chain)[place.number], days.at(tx.now, zone))
  own_days.save(edit chain.parts[place.number], due, today)
  chain.parts[place.number].status = :returned
  chain.parts[place.number].returned_on = today
  proof deadlines.stay_the_same(earlier, chain)
  db.chains.put(place.chain_id, chain)
  history.record(edit db, edit tx, place, :returned, note)

  // Its holder wasn't told of any move while their result was in.
  if due != delivery.due_then {
    history.record(edit db, edit tx, place, :moved_meanwhile(delivery.due_then, due), "")
  }
}
