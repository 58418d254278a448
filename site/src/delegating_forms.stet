// The forms that assign new work and hand a part down. Each shows the deadline as it's typed.
import router
import text_search
import time
import widgets/combobox
import widgets/toasts
import ../../share/days
import ../../share/days { Day }
import ../../share/outline { Card, Outline }
import ../../src/chains { Place }
import ../../src/delegating
import ../../src/parts { Wording }
import ./form_dialog { FormButtons, FormDialog }
import ./layout { Field }

const usual_review_days = 2

// `wording` fills in the form, for work that's being given to someone else.
pub view AssignDialog(today: Day, wording: Wording? = none, on.close) {
  var needed_by: time.Date? = none
  var review_days: Int? = usual_review_days

  <FormDialog title="Assign work" on.close={on.close()}>
    <form
      on.submit={
        chain_id = await Server.delegating.assign(form)
        router.push("/work/{chain_id}/0")
      }
    >
      <RequestFields below={none} wording={wording}/>
      <div class="field-pair">
        <Field
          label="You need it by"
          name="needed_by"
          type="date"
          required
          on.input={@needed_by = time.Date.parse(value)}
        />
        <ReviewDaysField initial={usual_review_days} on.enter={@review_days = value}/>
      </div>
      <DeadlinePreview above={@needed_by?.day_number()} review_days={@review_days} today={today}/>
      <FormButtons label="Assign" on.cancel={on.close()}/>
    </form>
  </FormDialog>
}

pub view HandDownDialog(chain: Outline, parent: Card, wording: Wording? = none, on.close) {
  live place = Place { chain_id: chain.chain_id, number: parent.number }
  live me = parent.holder
  var typed_days: Int? = parent.holder.review_days
  live review_days: Int? = if @me.has_delegated { @me.review_days } else { @typed_days }

  <FormDialog title="Hand down a part" on.close={on.close()}>
    <form
      on.submit={
        _ = await Server.delegating.hand_down(@place, form)
        toasts.show("The part has been handed down.", kind: :success)
        await on.close()
      }
    >
      <RequestFields below={@place} wording={wording}/>
      if @me.has_delegated {
        <input type="hidden" name="review_days" value="{@me.review_days}"/>
      } else {
        <ReviewDaysField initial={@me.review_days} on.enter={@typed_days = value}/>
      }
      <DeadlinePreview above={@me.due} review_days={@review_days} today={chain.today}/>
      <FormButtons label="Hand down" on.cancel={on.close()}/>
    </form>
  </FormDialog>
}

view RequestFields(below: Place?, wording: Wording?) {
  var typed = ""
  live colleagues = Server.delegating.colleagues(below)
  live options = @colleagues.map(everyone => {
    everyone
      .filter(colleague => text_search.contains(colleague.name, @typed))
      .map(colleague => combobox.Option { value: colleague.id, label: colleague.name })
  })

  <Field
    label="Title"
    name="title"
    value={wording?.title else ""}
    required
    autofocus
    autocomplete="off"
  />
  <div>
    <label>
      "Brief"
      <textarea
        name="brief"
        value={wording?.brief else ""}
        placeholder="What should come back?"
      ></textarea>
    </label>
  </div>
  <div>
    <label>
      "Give it to"
      <combobox.SearchableSelect
        name="holder_id"
        options={@options}
        mode={:auto_highlight}
        placeholder="Type a name"
        no_options="There's nobody to choose. A director can invite more people."
        not_an_option="Choose someone from the list."
        required
        on.search={@typed = value}
      />
    </label>
  </div>
}

view ReviewDaysField(initial: Int, on.enter: Int?) {
  <Field
    label="Your review days"
    name="review_days"
    type="number"
    value="{initial}"
    required
    on.input={on.enter(value.to_int())}
  />
}

pub view DeadlinePreview(above: Day?, review_days: Int?, today: Day) {
  <output class="preview">
    if above is some(due) and review_days is some(reserved) and 0 < reserved < due {
      <span>"{days.label(due, today)} − {days.count(reserved)} for your review"</span>
      <strong>"Due back on {days.label(due - reserved, today)}"</strong>
      if due - reserved < today { <span class="danger">"That day has passed."</span> }
    } else {
      <span>"Their deadline will be yours, minus your review days."</span>
    }
  </output>
}
