// The first screen, which has what needs this person's attention.
import icons { Icon }
import locale
import ../../share/days
import ../../share/outline { Level, Outline }
import ../../src/desk
import ../../src/holidays
import ./delegating_forms { AssignDialog }
import ./labels { PartLink }
import ./leaving_notices { HolderHasLeft }
import ./review_days { Squeeze }
import ./shell { Shell }
import ./trays { Tray, TrayCard }

view DeskScreen() at "/" in Shell {
  live mine = await Server.desk.mine()
  live office = await Server.holidays.list()
  var is_assigning = false

  <title>"My desk"</title>
  <main class="flow">
    <header>
      <hgroup><h1>"My desk"</h1><p>{locale.date(days.date_of(@mine.today), :full)}</p></hgroup>
      if @mine.may_assign {
        <button class="primary" on.click={@is_assigning = true}>
          <Icon name={icons.plus}/>"Assign work"
        </button>
      }
    </header>
    for chain in @mine.chains {
      for card in chain.cards if chain.asker(card).is_me {
        <HolderHasLeft chain={chain} card={card} links_to_part={true}/>
      }
    }
    for chain in @mine.chains if chain.has_old_holidays(@office) {
      <div class="alert warning">
        <span>
          "The holidays of "
          <PartLink chain_id={chain.chain_id} card={chain.cards[0]}/>
          " are out of date."
        </span>
      </div>
    }
    <div class="squeezes">
      for chain in @mine.chains.sorted_by(it => it.director.due) {
        for i, level in chain.squeezed() key i {
          if concerns_me(chain, level) {
            <Squeeze chain={chain} level={level} names_the_work={true}/>
          }
        }
      }
    </div>
    if @mine.chains.is_empty() {
      <ClearDesk may_assign={@mine.may_assign}/>
    } else {
      <div class="trays">
        for tray in Tray.all { <TrayCard tray={tray} chains={@mine.chains}/> }
      </div>
    }
    if @is_assigning {
      <AssignDialog today={@mine.today} on.close={@is_assigning = false}/>
    }
  </main>
}

// Whether the days lost are this person's, or were lost to a part that they hold or are above.
fn concerns_me(chain: Outline, level: Level) -> Bool {
  level.is_me
    or level.causes.any(
      number => chain.cards[number].may_open and chain.cards[number].status.is_outstanding()
    )
}

view ClearDesk(may_assign: Bool) {
  <div class="empty">
    <Icon name={icons.coffee}/>
    <h2>"Your desk is clear"</h2>
    if may_assign {
      <p>
        <a href="/people">"Invite your people"</a>
        ", and assign one of them a piece of work. They can hand parts of it further down."
      </p>
    } else {
      <p>"When someone hands you work, it will be here."</p>
    }
  </div>
}
