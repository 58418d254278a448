// Changing a final date, someone's review days or the work's holidays, which moves deadlines below.
import calls { Edit, Seen }
import server/backend { ServerZone, Tx, User }
import ../share/calendars
import ../share/calendars { Difference }
import ../share/days
import ../share/days { Day }
import ./access
import ./chains { Chain, Part, Place, Plan, ReviewDays }
import ./deadlines
import ./history
import ./holidays
import ./mornings
import ./own_days
import ./state { State }

export mutation set_plan(
  user: User,
  edit db: State,
  edit tx: Tx,
  zone: ServerZone,
  chain_id: Text,
  change: Edit<Plan>,
) -> Plan {
  claim if succeeds { leaves_time(old db, db, chain_id, days.at(old tx.now, zone)) }
  claim if succeeds {
    mornings.are_kept(old db, db, chain_id, days.at(old tx.now, zone))
  }

  earlier = access.chain_for(db, user, Place { chain_id, number: 0 }, :set_plan)
  var chain = Chain { ..earlier, plan: change.over(earlier.plan) }
  record_moves(edit db, edit tx, chain_id, earlier, edit chain, days.at(tx.now, zone))
  db.chains.put(chain_id, chain)
  chain.plan
}

// Like `set_plan`, and also takes up the office's holidays. `seen` is how the form said they
// differ.
export mutation take_up_holidays(
  user: User,
  edit db: State,
  edit tx: Tx,
  zone: ServerZone,
  chain_id: Text,
  seen: Seen<List<Difference>>,
  change: Edit<Plan>,
) -> Plan {
  claim if succeeds { leaves_time(old db, db, chain_id, days.at(old tx.now, zone)) }
  claim if succeeds {
    mornings.are_kept(old db, db, chain_id, days.at(old tx.now, zone))
  }

  // After today, the work has just the office's days off.
  claim if succeeds {
    db.chains.row(chain_id) is some(saved) and every day: Int {
      day <= days.at(old tx.now, zone)
        or calendars.works_on(saved.calendar, day) == holidays.is_open_on(old db, day)
    }
  }

  earlier = access.chain_for(db, user, Place { chain_id, number: 0 }, :set_plan)
  if earlier.calendar is :calendar_days {
    fail calls.invalid("This work is counted in calendar days, so it has no holidays.")
  }

  (office, today) = (holidays.of_office(db), days.at(tx.now, zone))
  seen.check_unchanged(earlier.calendar.differences(office, today))
  calendar = earlier.calendar.taking_up(office, today)
  var chain = Chain { ..earlier, plan: change.over(earlier.plan), calendar }
  record_moves(edit db, edit tx, chain_id, earlier, edit chain, today)
  db.chains.put(chain_id, chain)
  chain.plan
}

export mutation set_review_days(
  user: User,
  edit db: State,
  edit tx: Tx,
  zone: ServerZone,
  place: Place,
  change: Edit<ReviewDays>,
) -> ReviewDays {
  claim if succeeds {
    leaves_time(old db, db, place.chain_id, days.at(old tx.now, zone))
  }

  claim if succeeds {
    mornings.are_kept(old db, db, place.chain_id, days.at(old tx.now, zone))
  }

  earlier = access.chain_for(db, user, place, :hand_down)
  review_days = change.over(earlier.parts[place.number].review_days)
  var chain = copy earlier
  chain.parts[place.number].review_days = review_days
  record_moves(edit db, edit tx, place.chain_id, earlier, edit chain, days.at(tx.now, zone))
  db.chains.put(place.chain_id, chain)
  review_days
}

// No part that's still being worked on has been brought forward to a day that has passed.
spec fn leaves_time(before: State, after: State, chain_id: Str, today: Int) -> Bool {
  (some(earlier), some(later)) =
    (before.chains.row(chain_id), after.chains.row(chain_id)) else return false
  later.parts.size == earlier.parts.size and every number, part in later.parts {
    part.status is not :working | :returned
      or deadlines.due(later, number) >= min(deadlines.due(earlier, number), today)
  }
}

// Notes the new deadline on each part that's still being worked on, and the days that it was past
// the old one. Fails if one would be brought forward to a day that has passed.
fn record_moves(
  edit db: State,
  edit tx: Tx,
  chain_id: Str,
  earlier: Chain,
  edit later: Chain,
  today: Day,
) {
  require later.parts.size == earlier.parts.size
  proved require calendars.agree_through(earlier.calendar, later.calendar, today)
  proved require every number, part in later.parts {
    identical(part, Part { ..earlier.parts[number], review_days: part.review_days })
  }

  claim if succeeds { mornings.are_kept_in(earlier, later, today) }
  claim if succeeds {
    every number, part in earlier.parts {
      later.parts[number].status == (old later).parts[number].status
        and (part.status is not :working | :returned
          or deadlines.due(later, number) >= min(deadlines.due(earlier, number), today))
    }
  }

  (old_deadlines, new_deadlines) = (deadlines.of(earlier), deadlines.of(later))
  for number, part in earlier.parts {
    invariant history.is_added_to_by(old db, db, tx.user_id)
    invariant every i in 0..number {
      not earlier.parts[i].status.is_in_hand() or new_deadlines[i] >= min(old_deadlines[i], today)
    }

    invariant every i, saved in later.parts {
      if i < number {
        mornings.are_same(earlier.parts[i], old_deadlines[i], saved, new_deadlines[i], today)
      } else {
        identical(saved, (old later).parts[i])
      }
    }

    (from, to) = (old_deadlines[number], new_deadlines[number])
    if from == to or not part.status.is_in_hand() { continue }
    if to < from and to < today {
      fail calls.invalid(
        "That would make “{part.title}” due on {days.label(to, today)}, which has passed."
      )
    }

    own_days.save(edit later.parts[number], from, today)
    prove mornings.are_same(part, from, later.parts[number], to, today)
    history.record(edit db, edit tx, Place { chain_id, number }, :rescheduled(from, to), "")
  }

  proof deadlines.stay_the_same(old later, later)
}
