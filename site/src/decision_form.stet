// The form that submits, accepts, returns or takes back a part, with a note.
import calls
import widgets/toasts
import ../../share/days
import ../../share/outline { Card, Outline }
import ../../src/delegating
import ../../src/parts { Details }
import ../../src/reviewing
import ./form_dialog { FormButtons, FormDialog }
import ./history_list { Outcome }

pub table Decision | title: Str            | prompt: Str                | button: Str    | done: Str {
  submit           | "Submit your result"  | "What are you handing in?" | "Submit"       | "Your result has been submitted."
  accept           | "Accept this result"  | "Add a note, if you like"  | "Accept it"    | "You've accepted it."
  send_back        | "Return this work"    | "What needs to change?"    | "Return it"    | "You've returned it."
  take_back        | "Take this work back" | "Say why, if you like"     | "Take it back" | "You've taken it back."
}

pub view DecisionDialog(
  decision: Decision,
  chain: Outline,
  card: Card,
  details: Details,
  on.close,
) {
  // Only a change from now on stops the form, since it shows the latest result itself. Otherwise an
  // asker would be stopped whenever that came in while their page was open.
  live version = calls.deciding_on(details.version)

  <FormDialog title={decision.title} on.close={on.close()}>
    <form
      key={decision}
      on.submit={
        match decision {
          :submit => await Server.reviewing.submit(@version.seen, form)
          :accept => await Server.reviewing.accept(@version.seen, form)
          :send_back => await Server.reviewing.send_back(@version.seen, form)
          :take_back => await Server.delegating.take_back(@version.seen, form)
        }
        toasts.show(decision.done, kind: :success)
        await on.close()
      }
    >
      <Outcome entries={details.history}/>
      <p class="muted">{consequence(decision, chain, card)}</p>
      <div><label>{decision.prompt} <textarea name="note" autofocus></textarea></label></div>
      <FormButtons
        label={decision.button}
        is_destructive={decision is :take_back}
        on.cancel={on.close()}
      />
    </form>
  </FormDialog>
}

fn consequence(decision: Decision, chain: Outline, card: Card) -> Text {
  days_past = chain.calendar.days_between(card.holder.due, chain.today)
  match decision {
    :submit if card.parent is none and chain.director.has_left => "{chain.director.name} has left, so nobody can accept it. This clears it from everyone's desk."
    :submit => "It goes to {chain.asker(card).name}, who will accept it or return it."
    :accept if card.parent is none => "This finishes the whole piece of work."
    :accept => "Once you've accepted all of your parts, you can submit your own work."
    :send_back if days_past > 0 => "It goes back to {card.holder.name}, and will be {chain.calendar.count(days_past)} late at once."
    :send_back if card.holder.due < chain.today =>
      "It goes back to {card.holder.name}, and is due now."
    :send_back => "It goes back to {card.holder.name}, and is due on {days.label(card.holder.due, chain.today)}."
    :take_back => "This calls it off, along with anything unfinished that {card.holder.name} has handed down. It can't be undone."
  }
}
