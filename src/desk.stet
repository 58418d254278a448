// The unfinished chains that someone is in, from which the page picks what needs their attention.
import server/backend { Now, Request, ServerZone, User }
import server/members { Members }
import server/saved_state { Store }
import ../share/days
import ../share/days { Day }
import ../share/leaving
import ../share/leaving { is_gone }
import ../share/outline { Outline }
import ./access
import ./outlines { outline_of }
import ./state { database, State }

pub data Desk { today: Day, may_assign: Bool, chains: List<Outline> }

export query mine(user: User, request: Request, now: Now, zone: ServerZone) -> Desk {
  // It sends what `desk_of` makes of the work and the accounts that the store has now.
  claim if succeeds {
    last Store<State>.state() returned saved
      and last Store<State>.members() returned members
      and any desk_of(db, accounts, reader, at, office) returned shown {
        identical(db, saved.value)
          and identical(accounts, members.value)
          and identical((shown, reader, at, office), (result, user, now, zone))
      }
  }

  accounts = database.members()
  database.read(request, db => desk_of(db, accounts, user, now, zone))
}

pub fn desk_of(db: State, accounts: Members, user: User, now: Now, zone: ServerZone) -> Desk {
  claim every shown in result.chains {
    outlines.is_current(db, accounts, user, days.at(now, zone), shown)
  }

  // It has all their unfinished work, apart from that of a director who has left, if its top part
  // is submitted or its holder has left too.
  claim every id: Text {
    (any shown in result.chains { shown.chain_id == id })
      == (db.chains.row(id) is some(saved)
        and saved.has_in_it(user.id)
        and saved.is_unfinished()
        and not (is_gone(accounts, saved.director_id)
          and (saved.parts[0].status is :submitted(_)
            or is_gone(accounts, saved.parts[0].holder_id))))
  }

  today = days.at(now, zone)
  chains = access.unfinished_chains(db, user)
    .map(((id, chain)) => outline_of(db, accounts, user, id, chain, today))
    .filter(chain => not leaving.is_shelved(chain))
  Desk { today, may_assign: access.may_assign(user.role), chains }
}
