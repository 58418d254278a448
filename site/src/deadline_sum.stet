// Shows where a deadline comes from, as a subtraction that starts at the director's final date.
import ../../share/days
import ../../share/days { Day }
import ../../share/outline { Card, Level, Outline }

pub view DeadlineSum(chain: Outline, card: Card) {
  <h2>"Deadline"</h2>
  <ol class="sum">
    <Date label="Needed by {chain.director.name}" day={chain.director.due} today={chain.today}/>
    for step in chain.line_to(card.number) {
      <Reserved level={chain.asker(step)}/>
      <Date
        label="Due from {step.holder.name}"
        day={step.holder.due}
        today={chain.today}
        aria-current={if step.number == card.number { "step" }}
      />
    }
    if card.holder.has_delegated {
      <Reserved level={card.holder}/>
      <Date label="Parts due" day={card.holder.parts_due()} today={chain.today}/>
    }
  </ol>
}

view Date(label: Str, day: Day, today: Day, ...li) {
  <li class="date" ...><span>{label}</span><strong>{days.label(day, today)}</strong></li>
}

view Reserved(level: Level) {
  <li class="reserved"><span>"− {days.count(level.review_days)} to review"</span></li>
}
