// The office's holidays, which everyone sees and admins keep.
import calls
import fields
import icons { Icon }
import time
import extra/data_table
import widgets/dialog
import widgets/toasts
import ../../share/calendars { Holiday }
import ../../share/days
import ../../src/account
import ../../src/holidays
import ./form_dialog { FormButtons, FormDialog }
import ./layout { Field }
import ./shell { Shell }

data Row { date: time.Date, name: Text }
Row is fields.Fields

fn columns() -> List<data_table.Column> {
  [
    data_table.column("date", "Date"),
    data_table.column("name", "Holiday"),
    data_table.actions_column("Actions"),
  ]
}

view HolidaysScreen() at "/holidays" in Shell {
  live listed = await Server.holidays.list()
  live is_admin = await Server.account.is_admin()
  live rows = @listed.map(holiday => Row { date: days.date_of(holiday.day), name: holiday.name })
  live table = data_table.table(@rows, row => "{row.date}", columns(), default_sort: "date")
  var is_adding = false

  <title>"Holidays"</title>
  <main class="flow">
    <header>
      <hgroup>
        <h1>"Holidays"</h1>
        <p>
          "New work in working days skips these. Work that's under way keeps its own, until its director takes up this list."
        </p>
      </hgroup>
      if @is_admin {
        <button class="primary" on.click={@is_adding = true}>
          <Icon name={icons.plus}/>"Add a holiday"
        </button>
      }
    </header>
    <data_table.DataTable table={@table} label="Holidays" empty="The office has no holidays yet.">
      view cell(row, field) {
        holiday = Holiday { day: row.date.day_number(), name: row.name }
        match field {
          "date" => "{days.label_with_year(holiday.day)}"
          "actions" => if @is_admin { <RemoveButton holiday={holiday}/> }
          else => "{row.name}"
        }
      }
    </data_table.DataTable>
    if @is_adding { <AddDialog on.close={@is_adding = false}/> }
  </main>
}

view RemoveButton(holiday: Holiday) {
  live decision = calls.deciding_on(holiday)
  live label = "Remove {holiday.name}, {days.label_with_year(holiday.day)}"

  <button
    class="ghost icon"
    aria-label={@label}
    on.click={
      if await dialog.confirm("{@label}?", accept: "Remove", is_destructive: true) {
        await Server.holidays.remove(@decision.seen)
      }
    }
  >
    <Icon name={icons.trash_2}/>
  </button>
}

view AddDialog(on.close) {
  <FormDialog title="Add a holiday" on.close={on.close()}>
    <form
      on.submit={
        await Server.holidays.add(form)
        toasts.show("The holiday has been added.", kind: :success)
        await on.close()
      }
    >
      <Field label="Date" name="date" type="date" required/>
      <Field label="Name" name="name" required autocomplete="off"/>
      <FormButtons label="Add" on.cancel={on.close()}/>
    </form>
  </FormDialog>
}
