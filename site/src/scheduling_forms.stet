// The forms that change a director's final date, and anyone's own review days.
import editing { Draft }
import ../../share/calendars { Calendar }
import ../../share/days
import ../../share/outline { Card, Outline }
import ../../src/chains { Place, Plan, ReviewDays }
import ../../src/scheduling
import ./deadline_preview { DeadlinePreview }
import ./form_dialog { FormButtons, FormDialog }
import ./layout { Field }

table warning(calendar: Calendar) -> Str {
  :calendar_days   => "Every deadline below yours moves by the same number of days."
  :working_days(_) => "Every deadline below yours is worked out again, in working days."
}

pub view PlanDialog(chain: Outline, on.close) {
  var draft = Draft.of(Plan {
    needed_by: days.date_of(chain.director.due),
    review_days: chain.director.review_days,
  })

  <FormDialog title="Change the dates" on.close={on.close()}>
    <form
      edits={edit @draft}
      key={chain.chain_id}
      on.submit={
        await Server.scheduling.set_plan(chain.chain_id, form)
        await on.close()
      }
    >
      <p class="muted">{warning(chain.calendar)}</p>
      <div class="field-pair">
        <Field label="You need it by" type="date" value={edit @draft.needed_by} required/>
        <Field label="Your review days" type="number" value={edit @draft.review_days} required/>
      </div>
      <DeadlinePreview
        calendar={chain.calendar}
        above={@draft.needed_by.value()?.day_number()}
        review_days={@draft.review_days.value()}
        today={chain.today}
      />
      <FormButtons label="Save" on.cancel={on.close()}/>
    </form>
  </FormDialog>
}

pub view ReviewDaysDialog(chain: Outline, card: Card, on.close) {
  var draft = Draft<ReviewDays>.of(card.holder.review_days)

  <FormDialog title="Change your review days" on.close={on.close()}>
    <form
      edits={edit @draft}
      key={card.number}
      on.submit={
        place = Place { chain_id: chain.chain_id, number: card.number }
        await Server.scheduling.set_review_days(place, form)
        await on.close()
      }
    >
      <p class="muted">{warning(chain.calendar)}</p>
      <Field label="Your review days" type="number" value={edit @draft} required/>
      <DeadlinePreview
        calendar={chain.calendar}
        above={card.holder.due}
        review_days={@draft.value()}
        today={chain.today}
      />
      <FormButtons label="Save" on.cancel={on.close()}/>
    </form>
  </FormDialog>
}
