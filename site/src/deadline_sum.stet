// Shows where a deadline comes from, as a subtraction that starts at the director's final date.
import ../../share/calendars { Holidays }
import ../../share/days
import ../../share/days { Day }
import ../../share/outline { Card, Level, Outline }
import ./scheduling_forms { PlanDialog, ReviewDaysDialog }

pub view DeadlineSum(chain: Outline, card: Card, office: Holidays) {
  var is_taking_up = false

  <h2>"Deadline"</h2>
  <ol class="sum">
    <Date label="Needed by {chain.director.name}" day={chain.director.due} today={chain.today}/>
    for step in chain.line_to(card.number) {
      <Reserved chain={chain} own={step.parent.map(parent => chain.cards[parent])} office={office}/>
      <Date
        label="Due from {step.holder.name}"
        day={step.holder.due}
        today={chain.today}
        aria-current={if step.number == card.number { "step" }}
      />
    }
    if card.holder.has_delegated {
      <Reserved chain={chain} own={copy card} office={office}/>
      <Date label="Parts due" day={chain.parts_due(card.holder)} today={chain.today}/>
    }
  </ol>
  if chain.has_old_holidays(office) {
    <div class="alert warning">
      <span>
        "This work's holidays are out of date. "
        <button class="link" on.click={@is_taking_up = true}>"See what differs"</button>
      </span>
    </div>
  }
  if @is_taking_up {
    <PlanDialog
      chain={chain}
      office={office}
      starts_ticked={true}
      on.close={@is_taking_up = false}
    />
  }
}

view Date(label: Str, day: Day, today: Day, ...li) {
  <li class="date" ...><span>{label}</span><strong>{days.label(day, today)}</strong></li>
}

// The review days of whoever holds `own`, or with none, the director's.
view Reserved(chain: Outline, own: Card?, office: Holidays) {
  live level = own?.holder else chain.director
  var is_changing = false

  <li class="reserved">
    <span>"− {chain.calendar.count(@level.review_days)} to review"</span>
    if @level.may_reschedule {
      <button class="link" on.click={@is_changing = true}>"Change"</button>
    }
    if @is_changing {
      match own {
        some(card) => <ReviewDaysDialog chain={chain} card={card} on.close={@is_changing = false}/>
        none => <PlanDialog chain={chain} office={office} on.close={@is_changing = false}/>
      }
    }
  </li>
}
