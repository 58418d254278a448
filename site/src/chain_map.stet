// Draws a chain as a tree of cards, with the director at its root and a column for each level.
import avatar { Avatar }
import ../../share/days
import ../../share/days { Day }
import ../../share/outline { Card, Level, Outline }
import ./labels { OwnDays, PartLink, StatusBadges }
import ./review_days { ReviewMeter }

pub view ChainMap(chain: Outline, selected: Size) {
  live levels = 1 + (chain.cards.map(card => chain.line_to(card.number).size).max() else 0)

  <div class="map" style.--levels={@levels} role="group" aria-label="The chain" tabindex="0">
    <div class="branch">
      <article class="node director">
        <h3>"Final date"</h3>
        <Holder level={chain.director} today={chain.today}/>
        <ReviewMeter level={chain.director}/>
      </article>
      <Parts chain={chain} asker={chain.director} cards={[chain.cards[0]]} selected={selected}/>
    </div>
  </div>
}

view Parts(chain: Outline, asker: Level, cards: List<Card>, selected: Size) {
  <span class="step" class.eaten={asker.days_lost > 0} aria-hidden="true">
    <span>"−{asker.review_days}d"</span>
  </span>
  <ul>
    for card in cards {
      below = chain.parts_of(card.number)
      <li class="branch">
        <Node chain={chain} card={card} is_selected={card.number == selected}/>
        if not below.is_empty() {
          <Parts chain={chain} asker={card.holder} cards={below} selected={selected}/>
        }
      </li>
    }
  </ul>
}

view Node(chain: Outline, card: Card, is_selected: Bool) {
  <article
    class="node"
    class.late={card.is_overdue()}
    class.dropped={card.status is :taken_back}
    aria-current={if is_selected { "true" }}
  >
    <h3><PartLink chain_id={chain.chain_id} card={card}/></h3>
    <Holder level={card.holder} today={chain.today}/>
    <p class="badges">
      <StatusBadges status={card.status} days_late={card.days_late} calendar={chain.calendar}/>
    </p>
    <OwnDays card={card}/>
    if card.holder.has_delegated { <ReviewMeter level={card.holder}/> }
  </article>
}

view Holder(level: Level, today: Day) {
  <p class="holder">
    <Avatar name={level.name}/>
    <span class="name">
      {level.name} if level.is_me { " (you)" }
    </span>
    <span class="due muted">{days.label(level.due, today)}</span>
  </p>
}
