// The buttons at the top of a part. The server says which of them this person is offered.
import icons { Icon }
import ../../share/outline { Card, Outline }
import ../../src/access { Action }
import ../../src/parts { Details }
import ./delegating_forms { HandDownDialog }

pub view WorkActions(chain: Outline, card: Card, details: Details) {
  var opened: Action? = none

  <div class="row actions">
    if details.allowed.has(:hand_down) {
      <button on.click={@opened = :hand_down}>
        <Icon name={icons.corner_down_right}/>"Hand down a part"
      </button>
    }
  </div>
  if @opened is some(:hand_down) {
    <HandDownDialog chain={chain} parent={card} on.close={@opened = none}/>
  }
}
