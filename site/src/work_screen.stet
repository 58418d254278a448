// One part: what was asked, its deadline, the chain around it, and its history.
import icons { Icon }
import ../../share/days
import ../../share/outline { Card, Outline }
import ../../src/attachments
import ../../src/chains { Place }
import ../../src/holidays
import ../../src/outlines
import ../../src/parts { Details }
import ./chain_section { ChainSection }
import ./deadline_sum { DeadlineSum }
import ./file_list { FileList }
import ./history_list { History, Outcome }
import ./labels { OwnDays, PartLink, StatusBadges }
import ./leaving_notices { DirectorHasLeft, HolderHasLeft }
import ./shell { Shell }
import ./work_actions { WorkActions }

view WorkScreen(chain_id: Text, number: Size) at "/work/{chain_id}/{number}" in Shell {
  live chain = await Server.outlines.around(Place { chain_id, number })
  live details = await Server.parts.details(Place { chain_id, number })
  live files = await Server.attachments.list(Place { chain_id, number })
  live office = await Server.holidays.list()
  live card = @chain.cards[number]

  <title>{@card.title}</title>
  <main class="flow">
    <header>
      <div class="heading">
        <Breadcrumbs chain={@chain} card={@card}/>
        <h1>{@card.title}</h1>
        <p class="row byline">
          <StatusBadges
            status={@card.status}
            days_late={@card.days_late}
            calendar={@chain.calendar}
          />
          <span class="muted">
            "{@chain.asker(@card).name} asked {@card.holder.name} on {days.label(@card.handed_on, @chain.today)}"
          </span>
        </p>
        <OwnDays card={@card} names_holder={true}/>
      </div>
      <WorkActions key={number} chain={@chain} card={@card} details={@details}/>
    </header>
    <DirectorHasLeft chain={@chain}/>
    <HolderHasLeft chain={@chain} card={@card}/>
    <div class="overview">
      <div class="card stack">
        <Brief details={@details}/>
        <FileList
          place={@details.version.place}
          files={@files}
          may_attach={@details.allowed.has(:attach)}
        />
        <AwaitedParts chain={@chain} card={@card}/>
      </div>
      <div class="card stack"><DeadlineSum chain={@chain} card={@card} office={@office}/></div>
    </div>
    <ChainSection chain={@chain} selected={number}/>
    <History place={@details.version.place} entries={@details.history} today={@chain.today}/>
  </main>
}

view Breadcrumbs(chain: Outline, card: Card) {
  parent = card.parent else return

  <p class="breadcrumbs muted">
    for above in chain.line_to(parent) {
      <PartLink chain_id={chain.chain_id} card={above}/>
      <Icon name={icons.chevron_right}/>
    }
  </p>
}

// What was asked for, and the latest that has come of it.
view Brief(details: Details) {
  <h2>"Brief"</h2>
  if details.wording.brief.is_blank() {
    <p class="muted">"The title says it all."</p>
  } else {
    <p class="written">{details.wording.brief}</p>
  }
  <Outcome entries={details.history}/>
}

// Says why there's no button to submit.
view AwaitedParts(chain: Outline, card: Card) {
  awaited = chain.parts_of(card.number).filter(part => part.status.is_outstanding())

  if awaited.is_empty() { return }

  <div class="awaited">
    <h3>
      if card.holder.is_me {
        "You can submit this once you've accepted"
      } else {
        "{card.holder.name} can submit this after accepting"
      }
    </h3>
    <ul class="list">
      for part in awaited {
        <li>
          <div>
            <PartLink chain_id={chain.chain_id} card={part}/><small>{part.holder.name}</small>
            <OwnDays card={part}/>
          </div>
          <StatusBadges status={part.status} days_late={part.days_late} calendar={chain.calendar}/>
        </li>
      }
    </ul>
  </div>
}
