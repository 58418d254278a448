// The people that scenes share, the calls that they make and the screens that they open.
// screens/steps.tests has the steps on those screens. Every scene starts on Monday, March 1, 2027.
import calls { Edit, ExportCall, Seen }
import test_tabs { BrowserTab, css }
import time
import server/scenarios { move_clock, TestClient }
import ../share/calendars { Counting }
import ../share/days
import ../share/status { Status }
import ./account { signed_in }
import ./chains { Place, Plan }
import ./delegating { Request }
import ./holidays
import ./outlines
import ./parts { Version }
import ./people { invited }
import ./reviewing
import ./roles { Role }
import ./scheduling

pub data Teammate { client: TestClient, id: Text }

pub fn hire(name: Str, role: Role = :member) -> Teammate {
  (client, id) = invited(name, role)
  Teammate { client, id }
}

// The admin disables their account, which signs them out, or enables it again.
pub fn set_disabled(person_id: Str, is_disabled: Bool) {
  signed_in("admin").send(Server.people.set_disabled(person_id, is_disabled))
}

pub fn march(day: Int) -> time.Date { time.Date.of(2027, 3, day) else panic("not in March") }

pub fn by_march(day: Int, review_days: Int) -> Plan { Plan { needed_by: march(day), review_days } }

pub fn skip_days(count: Int) { move_clock(24h * count) }

pub fn ask(holder: Teammate, title: Str) -> Request { ask_by_id(holder.id, title) }

pub fn ask_by_id(holder_id: Str, title: Str) -> Request {
  Request { title, brief: "The brief for {title}", holder_id }
}

// `Server.FILE.NAME(…)` makes the call that the page would. This sends it and returns the result,
// or fails as it would on the page. A client's `post_call` returns the whole reply.
pub fn Teammate.send<T: Owned>(self, call: ExportCall<T>) -> T { @client.send(call) }

// Sends a call that should be refused, and returns what the person is told.
pub fn Teammate.refusal<T: Owned>(self, call: ExportCall<T>) -> Text {
  _ = @client.send(call) catch error { return error.message }
  "It wasn't refused."
}

// Invites someone who doesn't accept, and returns their id.
pub fn Teammate.invite(self, name: Str) -> Text {
  email = "invited.{@send(Server.people.list()).size}@example.com"
  @send(Server.people.invite(name, email, :member))
  invitee = @send(Server.people.list()).first_where(it => it.email == email)
  copy (invitee else panic("not listed")).id
}

pub fn Teammate.assign(
  self,
  holder: Teammate,
  title: Str,
  plan: Plan,
  counting: Counting = :calendar_days,
) -> Place {
  @assign_by_id(holder.id, title, plan, counting)
}

// For someone who has only been invited. They have no session, so they aren't a Teammate.
pub fn Teammate.assign_by_id(
  self,
  holder_id: Str,
  title: Str,
  plan: Plan,
  counting: Counting = :calendar_days,
) -> Place {
  chain_id = @send(Server.delegating.assign(ask_by_id(holder_id, title), plan, counting))
  Place { chain_id, number: 0 }
}

pub fn Teammate.hand_down(
  self,
  place: Place,
  holder: Teammate,
  title: Str,
  review_days: Int,
) -> Place {
  @send(Server.delegating.hand_down(place, ask(holder, title), review_days))
}

pub fn Teammate.open(self, place: Place) -> BrowserTab {
  @client.open_tab("/work/{place.chain_id}/{place.number}")
}

pub fn Teammate.open_desk(self) -> BrowserTab { @client.open_tab("/") }

// Opens the form that hands down a part of `below`, or with none, the one that assigns work.
pub fn Teammate.open_form(self, below: Place? = none) -> BrowserTab {
  tab = if below is some(place) { @open(place) } else { @open_desk() }
  tab.click(if below is none { "Assign work" } else { "Hand down a part" })
  tab
}

// Reads their desk, and closes it so that days can pass.
pub fn Teammate.read_desk(self, selector: Str) -> List<Text> {
  tab = @open_desk()
  texts = tab.texts(css(selector))
  tab.close()
  texts
}

pub fn Teammate.desk_alerts(self) -> List<Text> { @read_desk(".alert") }

// Each heading that says who has lost review days, followed by its causes.
pub fn Teammate.desk_losses(self) -> List<Text> { @read_desk(".squeeze strong, .squeeze p") }

pub fn Teammate.states_in_all_work(self) -> List<Text> {
  tab = @client.open_tab("/work")
  states = tab.texts(css("tbody .badge"))
  tab.close()
  states
}

// The part as it would be on their screen now.
pub fn Teammate.sees(self, place: Place) -> Seen<Version> {
  Seen.of(@send(Server.parts.details(place)).version)
}

pub fn Teammate.submit(self, place: Place) {
  @send(Server.reviewing.submit(@sees(place), "Here it is."))
}

pub fn Teammate.accept(self, place: Place) { @send(Server.reviewing.accept(@sees(place), "")) }

pub fn Teammate.send_back(self, place: Place) {
  @send(Server.reviewing.send_back(@sees(place), "It needs more."))
}

pub fn Teammate.take_back(self, place: Place) {
  @send(Server.delegating.take_back(@sees(place), "Not needed."))
}

pub fn Teammate.add_holiday(self, day: Int, name: Str) {
  @send(Server.holidays.add(march(day), name))
}

pub fn Teammate.remove_holiday(self, day: Int) {
  listed = @send(Server.holidays.list()).first_where(it => it.day == march(day).day_number())
  @send(Server.holidays.remove(Seen.of(listed else panic("that isn't a holiday"))))
}

// The call that their form would send now, to take up the office's holidays with this plan.
pub fn Teammate.taking_up(self, top: Place, plan: Plan) -> ExportCall<Plan> {
  chain = @send(Server.outlines.around(top))
  differences = chain.calendar.differences(@send(Server.holidays.list()), chain.today)
  was = Plan {
    needed_by: days.date_of(chain.director.due),
    review_days: chain.director.review_days,
  }

  Server.scheduling.take_up_holidays(top.chain_id, Seen.of(differences), Edit.of(was, plan))
}

pub fn Teammate.take_up(self, top: Place, plan: Plan) { _ = @send(@taking_up(top, plan)) }

pub fn Teammate.status(self, place: Place) -> Status {
  @send(Server.outlines.around(place)).cards[place.number].status
}

// Each part's deadline, as a day of March.
pub fn Teammate.deadlines(self, place: Place) -> List<Int> {
  @send(Server.outlines.around(place)).cards
    .map(card => card.holder.due - march(1).day_number() + 1)
}

// Dana assigns the report to Marco, who hands the budget to Lena, who hands the figures to Sam.
pub data Line {
  dana: Teammate,
  marco: Teammate,
  lena: Teammate,
  sam: Teammate,
  report: Place,
  budget: Place,
  figures: Place,
}

// The three parts are due on Tuesday the 23rd, Friday the 19th and Wednesday the 17th.
pub fn calendar_line() -> Line { line_of_four(:calendar_days, lena_reserves: 2) }

// They're due on Tuesday the 23rd, Wednesday the 17th and Friday the 12th.
pub fn working_line() -> Line { line_of_four(:working_days, lena_reserves: 3) }

// Dana needs the report by Friday, March 26, and reserves 3 days. Marco reserves 4.
fn line_of_four(counting: Counting, lena_reserves: Int) -> Line {
  (dana, marco, lena, sam) = (hire("Dana", :director), hire("Marco"), hire("Lena"), hire("Sam"))
  report = dana.assign(marco, "Report", by_march(26, 3), counting)
  budget = marco.hand_down(report, lena, "Budget", 4)
  figures = lena.hand_down(budget, sam, "Figures", lena_reserves)
  Line { dana, marco, lena, sam, report, budget, figures }
}

// Assigns the same three parts again, and returns their deadlines.
pub fn Line.deadlines_of_more(self, plan: Plan, counting: Counting) -> List<Int> {
  top = @dana.assign(@marco, "More", plan, counting)
  @sam.deadlines(@lena.hand_down(@marco.hand_down(top, @lena, "Part", 4), @sam, "Piece", 3))
}

// How many days late the figures are, and how many of those their holder answers for.
pub fn Line.late_and_own(self, number: Size = 2) -> (Int, Int) {
  card = copy @dana.send(Server.outlines.around(@report)).cards[number]
  (card.days_late, card.own_days)
}

// How many review days Dana, Marco and Lena have each lost.
pub fn Line.days_lost(self) -> List<Int> {
  @dana.send(Server.outlines.around(@report)).levels()[..3].map(level => level.days_lost)
}
