// The forms that assign new work and hand a part down. Each shows the deadline as it's typed.
import router
import time
import widgets/toasts
import ../../share/calendars
import ../../share/calendars { Counting }
import ../../share/days { Day }
import ../../share/outline { Card, Outline }
import ../../src/chains { Place, ReviewDays }
import ../../src/delegating
import ../../src/holidays
import ../../src/parts { Wording }
import ./deadline_preview { DeadlinePreview }
import ./form_dialog { FormButtons, FormDialog }
import ./holder_field { HolderField }
import ./layout { Field }

const usual_review_days = 2

// `wording` fills in the form, for work that's being given to someone else.
pub view AssignDialog(today: Day, wording: Wording? = none, on.close) {
  var needed_by: time.Date? = none
  var review_days: ReviewDays? = usual_review_days
  var counting = Counting.working_days
  live office = Server.holidays.list()
  live calendar = @office.map(listed => calendars.for_new_work(@counting, listed))

  <FormDialog title="Assign work" on.close={on.close()}>
    // allow(unchecked-edit): the fields only suggest values for something new.
    <form
      on.submit={
        chain_id = await Server.delegating.assign(form)
        router.push("/work/{chain_id}/0")
      }
    >
      <RequestFields below={none} wording={wording}/>
      <div class="field-pair">
        <Field
          label="You need it by"
          name="needed_by"
          type="date"
          required
          on.input={@needed_by = time.Date.parse(value)}
        />
        <ReviewDaysField review_days={edit @review_days}/>
      </div>
      <div>
        <label>
          "Count in"
          <select name="counting" value={edit @counting}>
            for choice in Counting.all { <option value={choice.name}>{choice.label}</option> }
          </select>
        </label>
        <small class="muted">
          "Working days skip weekends and holidays. You can't change this later."
        </small>
      </div>
      <DeadlinePreview
        calendar={@calendar}
        above={@needed_by?.day_number()}
        review_days={@review_days}
        today={today}
      />
      <FormButtons label="Assign" on.cancel={on.close()}/>
    </form>
  </FormDialog>
}

pub view HandDownDialog(chain: Outline, parent: Card, wording: Wording? = none, on.close) {
  live place = Place { chain_id: chain.chain_id, number: parent.number }
  live me = parent.holder
  var typed_days: ReviewDays? = parent.holder.review_days
  live review_days: ReviewDays? = if @me.has_delegated { @me.review_days } else { @typed_days }

  <FormDialog title="Hand down a part" on.close={on.close()}>
    // allow(unchecked-edit): the fields only suggest values for something new.
    <form
      on.submit={
        _ = await Server.delegating.hand_down(@place, form)
        toasts.show("The part has been handed down.", kind: :success)
        await on.close()
      }
    >
      <RequestFields below={@place} wording={wording}/>
      if @me.has_delegated {
        <input type="hidden" name="review_days" value="{@me.review_days}"/>
      } else {
        <ReviewDaysField review_days={edit @typed_days}/>
      }
      <DeadlinePreview
        calendar={copy chain.calendar}
        above={@me.due}
        review_days={@review_days}
        today={chain.today}
        may_start_late={true}
      />
      <FormButtons label="Hand down" on.cancel={on.close()}/>
    </form>
  </FormDialog>
}

view RequestFields(below: Place?, wording: Wording?) {
  <Field
    label="Title"
    name="title"
    value={wording?.title else ""}
    required
    autofocus
    autocomplete="off"
  />
  <div>
    <label>
      "Brief"
      <textarea
        name="brief"
        value={wording?.brief else ""}
        placeholder="What should come back?"
      ></textarea>
    </label>
  </div>
  <HolderField below={below}/>
}

// This is tied to the var that the preview reads, so the form can't send any other number.
view ReviewDaysField(edit review_days: ReviewDays?) {
  <Field
    label="Your review days"
    name="review_days"
    type="number"
    value={edit @review_days}
    required
  />
}
