// What a screen says when the work's director, or a part's holder, has left.
import ../../share/leaving
import ../../share/outline { Card, Outline }
import ./labels { PartLink }

// Says why nobody will accept the work, and how to get it off people's desks.
pub view DirectorHasLeft(chain: Outline) {
  top = chain.cards[0]

  if not chain.director.has_left or not top.status.is_outstanding() { return }

  <div class="alert warning">
    if top.holder.has_left {
      "{chain.director.name} and {top.holder.name} have both left, so nobody can finish “{top.title}”. "
      "It's on nobody's desk."
    } else {
      "{chain.director.name} has left, so nobody can accept “{top.title}”. "
      if leaving.is_shelved(chain) {
        "Submitting it has cleared it from everyone's desk."
      } else {
        "Submitting it will clear it from everyone's desk."
      }
    }
  </div>
}

// Says that a part is stuck, and tells whoever handed it down what to do about it.
pub view HolderHasLeft(chain: Outline, card: Card, links_to_part: Bool = false) {
  if not leaving.is_stuck(chain, card) { return }

  <div class="alert warning">
    <span>
      "{card.holder.name} has left, so nobody can finish “"
      if links_to_part { <PartLink chain_id={chain.chain_id} card={card}/> } else { {card.title} }
      "”."
      if chain.asker(card).is_me { " Take it back and give it to someone else." }
    </span>
  </div>
}
