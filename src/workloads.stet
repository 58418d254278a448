// What each person has in hand, for whoever is choosing who gets work. Only the people in a chain
// can see it, so this counts just the chains that the reader is in.
import text_search
import unicode
import server/backend { Now, Request, ServerZone, User }
import server/members { Members }
import ../share/calendars { Counting }
import ../share/days
import ../share/days { Day }
import ./access
import ./chains { Chain }
import ./outlines { outline_of }
import ./state { database, State }

pub data HeldPart { holder_id: Text, title: Text, due: Day, days_late: Int, counting: Counting }

pub data Workload { part_count: Int, next: HeldPart }

// `by_holder` leaves out anyone who has no parts to show.
pub data Workloads { today: Day, by_holder: Map<Text, Workload> }

export query visible(user: User, request: Request, now: Now, zone: ServerZone) -> Workloads {
  accounts = database.members()
  database.read(request, db => visible_to(db, accounts, user, days.at(now, zone)))
}

pub fn visible_to(db: State, accounts: Members, user: User, today: Day) -> Workloads {
  held = access.unfinished_chains(db, user)
    .flat_map(((id, chain)) => held_in(db, accounts, user, id, chain, today))
  Workloads { today, by_holder: by_holder(held) }
}

// The figures come from the chain's outline, as those on each part's own screen do.
fn held_in(
  db: State,
  accounts: Members,
  user: User,
  id: Str,
  chain: Chain,
  today: Day,
) -> List<HeldPart> {
  shown = outline_of(db, accounts, user, id, chain, today)
  if shown.is_shelved() { return [] }
  shown.cards.filter(card => card.status.is_in_hand()).map(card => HeldPart {
    holder_id: chain.parts[card.number].holder_id,
    title: card.title,
    due: card.holder.due,
    days_late: card.days_late,
    counting: chain.calendar.counting(),
  })
}

fn by_holder(held: [HeldPart]) -> Map<Text, Workload> {
  var workloads = Map<Text, Workload>()
  for part in held {
    edit workload = workloads.get_or_insert(part.holder_id, Workload { part_count: 0, next: part })
    workload.part_count += 1
    if comes_before(part, workload.next) { workload.next = part }
  }

  workloads
}

fn comes_before(one: HeldPart, other: HeldPart) -> Bool {
  if one.due != other.due { return one.due < other.due }
  alphabetical(one.title) < alphabetical(other.title)
}

// Without this, "Écran" would come after "Zebra", and " Zebra" before "Apple".
fn alphabetical(title: Str) -> Text { text_search.fold(unicode.trim(title)) }
