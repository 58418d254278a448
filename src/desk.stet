// What needs one person's attention, across all of their chains.
import server/backend { Now, ServerZone, User }
import ../share/days
import ../share/days { Day }
import ./access

pub data Desk { today: Day, may_assign: Bool }

export query mine(user: User, now: Now, zone: ServerZone) -> Desk {
  Desk { today: days.at(now, zone), may_assign: access.may_assign(user.role) }
}
