// The unfinished chains that someone is in, from which the page picks what needs their attention.
import server/backend { Now, ServerZone, User }
import ../share/days
import ../share/days { Day }
import ../share/outline { Outline }
import ./access
import ./outlines { outline_of }
import ./state { State }

pub data Desk { today: Day, may_assign: Bool, chains: List<Outline> }

export query mine(user: User, db: State, now: Now, zone: ServerZone) -> Desk {
  claim if succeeds {
    every shown in result.chains { outlines.is_current(db, user, days.at(now, zone), shown) }
  }

  // No unfinished work of theirs is left off.
  claim if succeeds {
    every id: Text {
      if db.chains.row(id) is some(saved) and saved.has_in_it(user.id) and saved.is_unfinished() {
        any shown in result.chains { shown.chain_id == id }
      }
    }
  }

  today = days.at(now, zone)
  chains =
    access.unfinished_chains(db, user).map(((id, chain)) => outline_of(db, user, id, chain, today))
  Desk { today, may_assign: access.may_assign(user.role), chains }
}
