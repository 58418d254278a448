// The buttons at the top of a part. The server says which of them this person is offered.
import icons { Icon }
import widgets/menus
import ../../share/outline { Card, Outline }
import ../../src/parts { Details }
import ./decision_form { Decision, DecisionDialog }
import ./delegating_forms { AssignDialog, HandDownDialog }
import ./reword_form { RewordDialog }

type Dialog = deciding(Decision) | handing_down | rewording | giving_again

pub view WorkActions(chain: Outline, card: Card, details: Details) {
  var opened: Dialog? = none
  live allowed = details.allowed

  <div class="row actions">
    if @allowed.has(:hand_down) {
      <button on.click={@opened = :handing_down}>
        <Icon name={icons.corner_down_right}/>"Hand down a part"
      </button>
    }
    if @allowed.has(:submit) {
      <button class="primary" on.click={@opened = :deciding(:submit)}>
        <Icon name={icons.corner_left_up}/>"Submit result"
      </button>
    }
    if @allowed.has(:send_back) {
      <button on.click={@opened = :deciding(:send_back)}>
        <Icon name={icons.undo_2}/>
        if card.status is :accepted(_) { "Reopen" } else { "Return" }
      </button>
    }
    if @allowed.has(:accept) {
      <button class="primary" on.click={@opened = :deciding(:accept)}>
        <Icon name={icons.check}/>"Accept"
      </button>
    }
    if details.may_give_again {
      <button on.click={@opened = :giving_again}>"Give to someone else"</button>
    }
    if @allowed.has(:take_back) {
      <menus.Menu class="icon" aria-label="More">
        view label() { <Icon name={icons.ellipsis}/> }
        if @allowed.has(:reword) {
          <menus.MenuItem on.click={@opened = :rewording}>"Edit title and brief"</menus.MenuItem>
        }
        <menus.MenuItem on.click={@opened = :deciding(:take_back)}>"Take back"</menus.MenuItem>
      </menus.Menu>
    }
  </div>

  dialog = @opened else return

  match dialog {
    :handing_down => <HandDownDialog chain={chain} parent={card} on.close={@opened = none}/>
    :rewording => <RewordDialog details={details} on.close={@opened = none}/>
    :giving_again => if card.parent is some(parent) {
      <HandDownDialog
        key={parent}
        chain={chain}
        parent={chain.cards[parent]}
        wording={details.wording}
        on.close={@opened = none}
      />
    } else {
      <AssignDialog today={chain.today} wording={details.wording} on.close={@opened = none}/>
    }
    :deciding(decision) => <DecisionDialog
      decision={decision}
      chain={chain}
      card={card}
      details={details}
      on.close={@opened = none}
    />
  }
}
