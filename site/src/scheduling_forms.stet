// The forms that change a director's final date or their work's holidays, and anyone's own review
// days.
import calls
import editing { Draft }
import ../../share/calendars { Calendar, Difference, Holidays }
import ../../share/days
import ../../share/days { Day }
import ../../share/outline { Card, Outline }
import ../../src/chains { Place, Plan, ReviewDays }
import ../../src/scheduling
import ./deadline_preview { DeadlinePreview }
import ./form_dialog { FormButtons, FormDialog }
import ./layout { Field }

table warning(calendar: Calendar) -> Str {
  :calendar_days   => "Every deadline below yours moves by the same number of days."
  :working_days(_) => "Every deadline below yours is worked out again, in working days."
}

pub view PlanDialog(chain: Outline, office: Holidays, starts_ticked: Bool = false, on.close) {
  var draft = Draft.of(Plan {
    needed_by: days.date_of(chain.director.due),
    review_days: chain.director.review_days,
  })

  var is_ticked = starts_ticked
  live differences = chain.calendar.differences(office, chain.today)
  live decision = calls.deciding_on(@differences)
  live takes_up = @is_ticked and not @differences.is_empty()
  live calendar = if @takes_up {
    chain.calendar.taking_up(office, chain.today)
  } else {
    chain.calendar
  }

  <FormDialog title="Change the dates" on.close={on.close()}>
    <form
      edits={edit @draft}
      key={chain.chain_id}
      on.submit={
        if @takes_up {
          await Server.scheduling.take_up_holidays(chain.chain_id, @decision.seen, form)
        } else {
          await Server.scheduling.set_plan(chain.chain_id, form)
        }
        await on.close()
      }
    >
      <p class="muted">{warning(chain.calendar)}</p>
      <div class="field-pair">
        <Field label="You need it by" type="date" value={edit @draft.needed_by} required/>
        <Field label="Your review days" type="number" value={edit @draft.review_days} required/>
      </div>
      if not @differences.is_empty() {
        <label>
          <input type="checkbox" checked={edit @is_ticked}/> "Take up the office's current holidays"
        </label>
        <Differences differences={@differences} today={chain.today}/>
      }
      <DeadlinePreview
        calendar={copy @calendar}
        above={@draft.needed_by.value()?.day_number()}
        review_days={@draft.review_days.value()}
        today={chain.today}
      />
      <FormButtons label="Save" on.cancel={on.close()}/>
    </form>
  </FormDialog>
}

view Differences(differences: List<Difference>, today: Day) {
  <ul class="list" aria-label="The holidays that differ">
    for difference in differences key (difference.holiday.day, difference.is_added) {
      <li>
        <div>
          {difference.holiday.name}<small>{days.label(difference.holiday.day, today)}</small>
        </div>
        <span class="badge">
          if difference.is_added { "Added" } else { "Removed" }
        </span>
      </li>
    }
  </ul>
}

pub view ReviewDaysDialog(chain: Outline, card: Card, on.close) {
  var draft = Draft<ReviewDays>.of(card.holder.review_days)

  <FormDialog title="Change your review days" on.close={on.close()}>
    <form
      edits={edit @draft}
      key={card.number}
      on.submit={
        place = Place { chain_id: chain.chain_id, number: card.number }
        await Server.scheduling.set_review_days(place, form)
        await on.close()
      }
    >
      <p class="muted">{warning(chain.calendar)}</p>
      <Field label="Your review days" type="number" value={edit @draft} required/>
      <DeadlinePreview
        calendar={copy chain.calendar}
        above={card.holder.due}
        review_days={@draft.value()}
        today={chain.today}
      />
      <FormButtons label="Save" on.cancel={on.close()}/>
    </form>
  </FormDialog>
}
