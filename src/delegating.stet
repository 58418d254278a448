// Work on its way down the line.
import calls
import codec
import server/backend { ServerZone, Tx }
import ../share/days
import ../share/days { Day }
import ./access
import ./chain { Chain, Part, Plan, Title }
import ./state { State }

// What's being asked for, and of whom.
pub data Request { title: Title, holder_id: Text }

// Starts a chain, and returns its id.
export mutation assign(
  edit db: State,
  edit tx: Tx,
  zone: ServerZone,
  request: Request,
  plan: Plan,
) -> Text {
  access.check_may_assign(tx)
  today = zone.to_local(tx.now).date.day_number()
  check_is_available(tx, request.holder_id)
  if request.holder_id == tx.user_id {
    fail calls.invalid("You can't assign work to yourself.", field: "holder_id")
  }

  check_not_past(plan.needed_by.day_number() - plan.review_days, today)

  // An id from `tx` starts with a counter, which would tell people how much other work there is.
  id = codec.hex(Random.bytes(10))
  work = Part { parent: none, title: request.title, holder_id: request.holder_id, handed_on: today }
  db.chains.insert(id, Chain { director_id: tx.user_id, plan, parts: [work] })
  id
}

fn check_is_available(tx: Tx, holder_id: Str) {
  if tx.members.get(holder_id)?.disabled != false {
    fail calls.invalid("That person has no active account.", field: "holder_id")
  }
}

fn check_not_past(due: Day, today: Day) {
  if due < today {
    fail calls.invalid("That would make it due on {days.label(due, today)}, which has passed.")
  }
}
