// Shows what has become of the days that someone reserved for review.
import icons { Icon }
import ../../share/days
import ../../share/outline { Card, Level, Outline }
import ./labels { PartLink }

// A block for each reserved day. Those that are lost are marked.
pub view ReviewMeter(level: Level) {
  <div class="meter">
    <span class="blocks" aria-hidden="true">
      for day in 0..level.review_days { <span class.lost={day < level.days_lost}></span> }
    </span>
    if level.days_lost > 0 {
      <small class="danger">"{level.days_lost} of {reserved(level)} lost"</small>
    } else {
      <small class="muted">{reserved(level)}</small>
    }
  </div>
}

fn reserved(level: Level) -> Text { level.review_days.with_noun("review day", "review days") }

// Says who is losing review time, and which late parts are the cause.
pub view Squeeze(chain: Outline, level: Level, names_the_work: Bool = false) {
  <div class="squeeze">
    <Icon name={icons.hourglass}/>
    <div>
      <strong>
        if level.is_me { "You've" } else { "{level.name} has" }
        " lost {level.days_lost} of {reserved(level)}"
        if names_the_work { " on “{chain.cards[0].title}”" }
      </strong>
      for number in level.causes {
        cause = chain.cards[number]
        <p>
          <PartLink chain_id={chain.chain_id} card={cause}/>
          ", from {cause.holder.name}, {delay(cause)}."
        </p>
      }
    </div>
  </div>
}

fn delay(card: Card) -> Text {
  verb = if card.status.is_in_hand() { "is" } else { "came in" }
  "{verb} {days.count(card.days_late)} late"
}
