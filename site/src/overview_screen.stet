// A table of every chain that this person is in.
import locale
import extra/data_table
import ../../src/overview { Health, Summary }
import ./shell { Shell }

table badge_for(health: Health) -> (Str, Literal) {
  :overdue       => ("Past its final date", "danger")
  :running_late  => ("Running late", "warning")
  :in_review     => ("In final review", "primary")
  :on_track      => ("On track", "")
  :director_left => ("Director has left", "")
  :finished      => ("Finished", "success")
  :taken_back    => ("Taken back", "")
}

fn columns() -> List<data_table.Column> {
  states = Health.all.map(health => data_table.FilterOption {
    value: health.name,
    label: badge_for(health).0,
  })

  [
    data_table.column("title", "Work", also_shows: ["own_title"]),
    data_table.column("director", "Assigned by", filter: true),
    data_table.column("manager", "Assigned to", filter: true),
    data_table.column("needed_by", "Final date"),
    data_table.column("accepted", "Accepted", sortable: false, searchable: false),
    data_table.column("health", "State", filter: true, options: states),
  ]
}

view OverviewScreen() at "/work" in Shell {
  live summaries = await Server.overview.all()
  live table = data_table.table(@summaries, summary => summary.chain_id, columns())

  <title>"All work"</title>
  <main class="flow">
    <header>
      <hgroup><h1>"All work"</h1><p>"Everything that you've assigned or had a part in."</p></hgroup>
    </header>
    <data_table.DataTable
      table={@table}
      label="All work"
      empty="You haven't had a part in any work yet."
    >
      view cell(summary, field) {
        match field {
          "title" => <WorkCell summary={summary}/>
          "needed_by" => "{locale.date(summary.needed_by)}"
          "accepted" => <Progress summary={summary}/>
          "health" => <HealthBadge health={summary.health}/>
          else => "{@table.cell_text(summary, field)}"
        }
      }
    </data_table.DataTable>
  </main>
}

view WorkCell(summary: Summary) {
  <a class="row-link" href="/work/{summary.chain_id}/{summary.own_number}">{summary.title}</a>
  if summary.own_number > 0 {
    <small class="own muted">"Your part: {summary.own_title}"</small>
  }
}

view Progress(summary: Summary) {
  if summary.health is :taken_back { return }

  <span class="tally">
    <progress aria-hidden="true" value={summary.accepted} max={summary.part_count}></progress>
    "{summary.accepted} of {summary.part_count}"
  </span>
}

view HealthBadge(health: Health) {
  (label, tone) = badge_for(health)

  <span class="badge {tone}">{label}</span>
}
