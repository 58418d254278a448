// What has been said and done about a part, and a form to add a comment.
import avatar { Avatar }
import widgets/relative_time { RelativeTime }
import ../../share/days
import ../../share/days { Day }
import ../../src/chains { Place }
import ../../src/history { ShownEntry }
import ../../src/state { Event }

pub view History(place: Place, entries: List<ShownEntry>, today: Day) {
  <section>
    <h2>"History"</h2>
    <ol class="history">
      for entry in entries {
        <li>
          <Avatar name={entry.author}/>
          <div>
            <p>
              <span class="deed"><strong>{entry.author}</strong>" {deed(entry.event, today)}"</span>
              <small class="muted"><RelativeTime at={entry.at} is_past={true}/></small>
            </p>
            if not entry.text.is_blank() { <p class="written">{entry.text}</p> }
          </div>
        </li>
      }
    </ol>
    <form
      on.submit={
        await Server.history.comment(place, form)
        form.reset()
      }
    >
      <label>
        "Add a comment"
        <textarea name="text" rows="2" required></textarea>
      </label>
      <div class="row">
        <button>"Comment"</button>
        <small class="muted">
          "Only this part's holder and the people above them can read it."
        </small>
      </div>
    </form>
  </section>
}

// The latest result, or why it was returned.
pub view Outcome(entries: List<ShownEntry>) {
  step = entries.last_where(entry => entry.event is :submitted | :returned) else return
  is_returned = step.event is :returned

  <div class="outcome" class.returned={is_returned}>
    <h3>
      if is_returned { "Returned by {step.author}" } else { "Result from {step.author}" }
    </h3>
    <p class="written">{step.text}</p>
  </div>
}

fn deed(event: Event, today: Day) -> Text {
  match event {
    :handed_down => "handed this down"
    :reworded => "reworded this"
    :commented => "commented"
    :submitted => "submitted a result"
    :accepted => "accepted it"
    :returned => "returned it"
    :taken_back => "took this back"
    :rescheduled(from, to) =>
      "moved the deadline from {days.label(from, today)} to {days.label(to, today)}"
    :moved_meanwhile(from, to) =>
      "passed on a new deadline: {days.label(to, today)}, in place of {days.label(from, today)}"
  }
}
