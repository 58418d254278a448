// Who has left, and what follows for their work. site/src/leaving_notices.stet has what people are
// told of it.
import server/members { Members }
import ./outline { Card, Outline }
import ./status { Status }

// They're disabled, or they have no account because their invitation was withdrawn. Only the server
// can ask this, and it sends the answer in each Level.
pub fn has_left(accounts: Members, person_id: Str) -> Bool {
  claim result == is_gone(accounts, person_id)

  accounts.get(person_id)?.disabled != false
}

// Who has left, as NOTES.md defines it.
pub spec fn is_gone(accounts: Members, person_id: Str) -> Bool {
  match accounts.get(person_id) {
    some(member) => member.disabled
    none => true
  }
}

// Work is shelved if it can only end with people who have left, which depends on its top part. It's
// then on nobody's desk, and in nobody's line under "Give it to".
pub table shelves(top: Status, director_has_left: Bool, holder_has_left: Bool) -> Bool {
  :working or :returned | true | true => true
  :submitted(_)         | true | _    => true
  _                     | _    | _    => false
}

pub fn is_shelved(chain: Outline) -> Bool {
  shelves(chain.cards[0].status, chain.director.has_left, chain.cards[0].holder.has_left)
}

// A part is stuck if it's waiting for a holder who has left, in work that's still on desks.
pub fn is_stuck(chain: Outline, card: Card) -> Bool {
  card.holder.has_left and card.status.is_in_hand() and not is_shelved(chain)
}
