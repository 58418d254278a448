// What each person has in hand, for whoever is choosing who gets work. Only the people in a chain
// can see it, so this counts just the chains that the reader is in.
import text_search
import unicode
import server/backend { Now, Request, ServerZone, User }
import server/members { Members }
import server/saved_state { Store }
import ../share/calendars { Counting }
import ../share/days
import ../share/days { Day }
import ../share/leaving
import ../share/leaving { is_gone }
import ./access
import ./chains { Chain }
import ./deadlines
import ./review_time
import ./rules
import ./state { database, State }

pub data HeldPart { holder_id: Text, title: Text, due: Day, days_late: Int, counting: Counting }

pub data Workload { part_count: Int, next: HeldPart }

// `people` leaves out anyone who has no parts to show.
pub data Workloads { today: Day, people: List<Workload> }

export query visible(user: User, request: Request, now: Now, zone: ServerZone) -> Workloads {
  // It sends what `visible_to` makes of the work and the accounts that the store has now.
  claim if succeeds {
    last Store<State>.state() returned saved
      and last Store<State>.members() returned members
      and any visible_to(db, accounts, reader, at, office) returned shown {
        identical(db, saved.value)
          and identical(accounts, members.value)
          and identical((shown, reader, at, office), (result, user, now, zone))
      }
  }

  accounts = database.members()
  database.read(request, db => visible_to(db, accounts, user, now, zone))
}

pub fn visible_to(
  db: State,
  accounts: Members,
  user: User,
  now: Now,
  zone: ServerZone,
) -> Workloads {
  claim result.today == days.at(now, zone)

  // A line only names a part that its person has in hand, in a chain that the reader is in.
  claim every workload in result.people {
    is_visible(db, accounts, user, result.today, workload.next)
  }

  // Nobody looks free, or less pressed than they are, to a reader who can see their work.
  claim every held: HeldPart {
    if is_visible(db, accounts, user, result.today, held) {
      result.people.any(it => it.next.holder_id == held.holder_id)
        and result.people.all(it => it.next.holder_id != held.holder_id or it.next.due <= held.due)
    }
  }

  today = days.at(now, zone)
  held = all_held(access.unfinished_chains(db, user), accounts, today)
  Workloads { today, people: by_holder(held).values() }
}

// Whether this is a part in hand, in an unfinished chain that the reader is in.
spec fn is_visible(db: State, accounts: Members, user: User, today: Int, held: HeldPart) -> Bool {
  any id: Text {
    db.chains.row(id) is some(saved)
      and saved.has_in_it(user.id)
      and saved.is_unfinished()
      and is_held_in(accounts, saved, today, held)
  }
}

// Whether this is a part in hand, with the figures that `outline_of` gives its own screen.
spec fn is_held_in(accounts: Members, chain: Chain, today: Int, held: HeldPart) -> Bool {
  top = chain.parts[0]
  not (chain.is_unfinished()
      and is_gone(accounts, chain.director_id)
      and (top.status is :submitted(_) or is_gone(accounts, top.holder_id)))
    and any number, part in chain.parts {
      part.status is :working | :returned
        and held.holder_id == part.holder_id
        and held.title == part.title
        and held.due == deadlines.due(chain, number)
        and held.days_late == review_time.lateness(chain.calendar, part.status, held.due, today)
        and (held.counting is :calendar_days) == (chain.calendar is :calendar_days)
    }
}

// So leaving out work that's submitted to a director who has left hides no part.
pub proof fn submitted_work_has_nothing_in_hand(chain: Chain, number: Size) {
  require rules.is_orderly(chain) and chain.parts[0].status is :submitted(_)
  require number < chain.parts.size
  decreases number
  claim chain.parts[number].status is not :working | :returned

  if chain.parts[number].parent is some(parent) {
    submitted_work_has_nothing_in_hand(chain, parent)
  }
}

fn all_held(chains: [(Text, Chain)], accounts: Members, today: Day) -> List<HeldPart> {
  claim every held: HeldPart {
    result.has(held) == any (_, chain) in chains { is_held_in(accounts, chain, today, held) }
  }

  chains.flat_map(((_, chain)) => held_in(accounts, chain, today))
}

fn held_in(accounts: Members, chain: Chain, today: Day) -> List<HeldPart> {
  claim every held: HeldPart { result.has(held) == is_held_in(accounts, chain, today, held) }

  top = chain.parts[0]
  director_has_left = leaving.has_left(accounts, chain.director_id)
  holder_has_left = leaving.has_left(accounts, top.holder_id)
  if leaving.shelves(top.status, director_has_left, holder_has_left) { return [] }

  due = deadlines.of(chain)
  var found = List<HeldPart>()
  for number, part in chain.parts {
    if not part.status.is_in_hand() { continue }
    found.push(HeldPart {
      holder_id: part.holder_id,
      title: part.title,
      due: due[number],
      days_late: review_time.days_late(chain.calendar, part.status, due[number], today),
      counting: chain.calendar.counting(),
    })
  }

  found
}

fn by_holder(held: [HeldPart]) -> Map<Text, Workload> {
  claim every holder_id, workload in result {
    held.has(workload.next)
      and workload.next.holder_id == holder_id
      and workload.part_count == held.count(part => part.holder_id == holder_id)
  }

  claim every part in held {
    result.get(part.holder_id) is some(workload) and workload.next.due <= part.due
  }

  var workloads = Map<Text, Workload>()
  for part in held {
    edit workload = workloads.get_or_insert(part.holder_id, Workload { part_count: 0, next: part })
    workload.part_count += 1
    if comes_before(part, workload.next) { workload.next = part }
  }

  workloads
}

fn comes_before(one: HeldPart, other: HeldPart) -> Bool {
  if one.due != other.due { return one.due < other.due }
  alphabetical(one.title) < alphabetical(other.title)
}

// Without this, "Écran" would come after "Zebra", and " Zebra" before "Apple".
fn alphabetical(title: Str) -> Text { text_search.fold(unicode.trim(title)) }
