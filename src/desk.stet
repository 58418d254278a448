// The unfinished chains that someone is in, from which the page picks what needs their attention.
import server/backend { Now, ServerZone, User }
import ../share/days
import ../share/days { Day }
import ../share/outline { Outline }
import ./access
import ./outlines { outline_of }
import ./state { State }

pub data Desk { today: Day, may_assign: Bool, chains: List<Outline> }

export query mine(user: User, db: State, now: Now, zone: ServerZone) -> Desk {
  today = days.at(now, zone)
  chains =
    access.unfinished_chains(db, user).map(((id, chain)) => outline_of(db, user, id, chain, today))
  Desk { today, may_assign: access.may_assign(user.role), chains }
}
