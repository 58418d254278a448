// A line for each chain that someone is in, including those that are over.
import fields
import time
import server/backend { Now, Request, ServerZone, User }
import ../share/days
import ../share/leaving
import ../share/outline { Outline }
import ./access
import ./outlines { outline_of }
import ./state { database }

// These are in order of how much attention they need.
pub type Health =
  | overdue
  | running_late
  | in_review
  | on_track
  | director_left
  | finished
  | taken_back

pub data Summary {
  chain_id: Text,
  own_number: Size,  // The part that the line leads to.
  own_title: Text,
  title: Text,
  director: Text,
  manager: Text,
  needed_by: time.Date,
  accepted: Int,
  part_count: Int,
  health: Health,
}

pub Summary is fields.Fields

export query all(user: User, request: Request, now: Now, zone: ServerZone) -> List<Summary> {
  (today, accounts) = (days.at(now, zone), database.members())
  database.read(request, db => {
    access.all_chains(db, user)
      .map(((id, chain)) => summary_of(outline_of(db, accounts, user, id, chain, today)))
      .sorted_by(summary => (Int(summary.health), summary.needed_by, summary.title[..]))
  })
}

fn summary_of(chain: Outline) -> Summary {
  // The part that's called theirs is one that they hold, and an unfinished one if they have any.
  claim chain.cards.all(card => not card.holder.is_me) or any card in chain.cards {
    card.holder.is_me
      and (card.number, card.title) == (result.own_number, result.own_title)
      and every other in chain.cards {
        if other.holder.is_me and other.status.is_outstanding() { card.status.is_outstanding() }
      }
  }

  own = chain.cards.first_where(card => card.holder.is_me and card.status.is_outstanding())
    else chain.cards.first_where(card => card.holder.is_me and card.status is :accepted(_))
    else chain.cards.first_where(card => card.holder.is_me)
    else chain.cards[0]  // The director holds no part.

  Summary {
    chain_id: chain.chain_id,
    own_number: own.number,
    own_title: own.title,
    title: chain.cards[0].title,
    director: chain.director.name,
    manager: chain.cards[0].holder.name,
    needed_by: days.date_of(chain.director.due),
    accepted: chain.cards.count(card => card.status is :accepted(_)),
    part_count: chain.cards.count(card => card.status is not :taken_back),
    health: health_of(chain),
  }
}

fn health_of(chain: Outline) -> Health {
  match chain.cards[0].status {
    :accepted(_) => :finished
    :taken_back => :taken_back
    _ if leaving.is_shelved(chain) => :director_left
    _ if chain.today > chain.director.due => :overdue
    :submitted(_) => :in_review
    _ if chain.cards.any(card => card.is_overdue()) => :running_late
    else => :on_track
  }
}
