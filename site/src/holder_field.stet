// The field that chooses who gets work, and shows what each person has in hand. It works like a
// combobox.SearchableSelect, which can only draw a name in each row.
import widgets/combobox
import ../../share/days
import ../../src/chains { Place }
import ../../src/delegating { Colleague }
import ../../src/workloads { Workloads }
import ./holder_choice

pub view HolderField(below: Place?) {
  var picked: Colleague? = none
  var typed: Text? = none  // What has been typed over that person's name.
  live colleagues = Server.delegating.colleagues(below)
  live loads = Server.workloads.visible()

  // Typing someone's whole name chooses them too.
  live chosen: Colleague? = match @typed {
    some(text) => holder_choice.named(@colleagues else [], text)
    none => @picked
  }

  live matches = holder_choice.listed(@colleagues else [], @typed else "", @chosen)
  live text = @typed else @picked?.name else ""

  // The list takes the first Escape, to close. The next one takes back what was typed.
  <div
    on.keydown.escape={
      if @typed is none { return }
      @typed = none
      event.prevent_default()
      event.stop_propagation()
    }
  >
    <label>
      "Give it to"
      <combobox.Combobox
        name="holder_id"
        text={@text}
        options={@matches}
        form-value={@chosen?.id else @text}
        form-problem={if @chosen is none and @text != "" { "Choose someone from the list." }}
        mode={:auto_highlight}
        placeholder="Type a name"
        no_options={if @colleagues is none { "" } else { nobody }}
        aria-describedby="chosen-workload"
        required
        on.input={
          // A field with only spaces in it is then empty, and is called required, not a wrong name.
          // A space at the end stays, since the next word may follow.
          @typed = value.trim_start()
        }
        on.pick={
          @picked = value
          @typed = none
        }
      >
        view row(colleague) {
          <div class="colleague">
            <span>{colleague.name}</span>
            <InHand loads={@loads} holder_id={colleague.id}/>
          </div>
        }
      </combobox.Combobox>
    </label>
    if @chosen is some(person) {
      <InHand id="chosen-workload" loads={@loads} holder_id={person.id}/>
    }
  </div>
}

const nobody = "There's nobody to choose. A director can invite more people."

view InHand(loads: Workloads?, holder_id: Str, ...small) {
  all = loads else return
  load = all.people.first_where(it => it.next.holder_id == holder_id) else return

  <small class="in-hand muted" ...>
    "{load.part_count.with_noun("part", "parts")} in hand. Next: {load.next.title}, "
    <span class="when">"due {days.label(load.next.due, all.today)}"</span>
    if load.next.days_late > 0 {
      ", " <span class="when danger">"{load.next.counting.count(load.next.days_late)} late"</span>
    }
  </small>
}
