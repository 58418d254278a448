// A slow, plain model of one chain, written from NOTES.md, and a test that the server agrees with
// it as the days go by. The model calls none of the server's code, so a slip can't be in both.
import calls { Edit }
import random
import server/scenarios { kill, move_clock, Reply, start, wait }
import ../share/calendars { Counting }
import ../share/leaving
import ../share/outline { Level, Outline }
import ./account { signed_in }
import ./chains { Place }
import ./delegating
import ./history
import ./main { play }
import ./outlines
import ./parts
import ./reviewing
import ./scheduling
import ./team { ask, by_march, hire, march, set_disabled, Teammate }
import ./work_mail { news_for, settled }
import ./workloads { Workloads }

type Person = dana | marco | lena | sam | tom
type Stage = working | returned | submitted | accepted | taken_back

type Deed =
  | hand_down(to: Person, review_days: Int)
  | submit
  | accept
  | send_back
  | take_back
  | comment
  | reserve(review_days: Int)
  | set_plan(needed_by: Int, review_days: Int)
  | take_up(needed_by: Int, review_days: Int)

// Each date is a day of March.
data Sheet {
  parent: Int?,
  holder: Person,
  above: List<Person>,  // Its asker comes first.
  first_due: Int,
  due: Int,
  review_days: Int = 2,
  stage: Stage = :working,
  came_on: Int = 0,
  due_then: Int = 0,
  overdue_mornings: List<Int> = [],
  entries: Int = 0,
}

data Paper {
  counting: Counting,
  hour: Int = 9,
  needed_by: Int = 16,
  review_days: Int = 2,
  holidays: List<Int> = [],
  office_holidays: List<Int> = [],
  sheets: List<Sheet> = [],
  mailed: List<Person> = [],
  has_left: Person? = none,  // This is never Dana, so the work stays on people's desks.
}

fn Paper.new(counting: Counting) -> Paper {
  var paper = Paper { counting }
  due = paper.due_before(paper.needed_by, paper.review_days)
  paper.sheets.push(Sheet {
    parent: none,
    holder: :marco,
    above: [:dana],
    first_due: due,
    due,
    entries: 1,
  })

  paper
}

// March 1 is a Monday.
fn is_weekend(day: Int) -> Bool { day.floor_mod(7) is 6 | 0 }

fn Paper.is_off(self, day: Int) -> Bool {
  @counting == :working_days and (is_weekend(day) or @holidays.has(day))
}

fn Paper.working_days(self, after: Int, through: Int) -> Int {
  var count = 0
  for day in after + 1..=through { count += Int(not @is_off(day)) }
  count
}

// Tries each day in turn, until one is a working day that leaves just the reserved number after it.
fn Paper.due_before(self, above: Int, reserved: Int) -> Int {
  var due = above
  while @is_off(due) or @working_days(due, above) != reserved { due -= 1 }
  due
}

fn Sheet.is_in_hand(self) -> Bool { @stage is :working | :returned }

fn Paper.today(self) -> Int { 1 + @hour / 24 }

// As each working day begins, a clerk goes round and notes who is holding a part that's past its
// deadline.
fn Paper.pass_hour(edit self) {
  @hour += 1
  if @hour % 24 != 0 or @is_off(@today()) { return }
  today = @today()
  for edit sheet in @sheets {
    if sheet.is_in_hand() and today > sheet.due { sheet.overdue_mornings.push(today) }
  }
}

fn Paper.below(self, level: Int?) -> List<Int> {
  List
    .filled_by(@sheets.size, number => Int(number))
    .filter(number => @sheets[number].parent == level)
}

// Returns false if the deed is refused, and the Paper is then to be thrown away.
fn Paper.apply(edit self, who: Person, number: Int, deed: Deed) -> Bool {
  sheet = copy @sheets[number]
  (is_working_on_it, is_asker) = (who == sheet.holder and sheet.is_in_hand(), who == sheet.above[0])
  delegated = @below(number).map(it => @sheets[it].stage).filter(stage => stage != :taken_back)
  match deed {
    :hand_down(to, review_days) => {
      (above, due) = ([sheet.holder] + sheet.above, @due_before(sheet.due, review_days))
      _ = @reserve(who, number, review_days)
      @sheets.push(Sheet { parent: number, holder: to, above, first_due: due, due })
      @note(who, @sheets.size - 1)
      is_working_on_it
        and not above.has(to)
        and (delegated.is_empty() or review_days == sheet.review_days)
    }
    :submit => {
      @sheets[number].came_on = @today()
      @sheets[number].due_then = sheet.due
      @set_stage(who, number, :submitted)
      is_working_on_it and delegated.all(stage => stage == :accepted)
    }
    :accept => {
      @set_stage(who, number, :accepted)
      is_asker and sheet.stage == :submitted
    }
    :send_back => {
      @set_stage(who, number, :returned)
      if sheet.due != sheet.due_then { @note(who, number) }
      is_asker
        and sheet.stage is :submitted | :accepted
        and (sheet.parent.map(parent => @sheets[parent].is_in_hand()) else true)
    }
    :take_back => {
      @call_off(who, number)
      is_asker and sheet.stage is not :accepted | :taken_back
    }
    :comment => {
      @note(who, number)
      who == sheet.holder or sheet.above.has(who)
    }
    :reserve(review_days) => @reserve(who, number, review_days) and is_working_on_it
    :set_plan(needed_by, review_days) => {
      @needed_by = needed_by
      @review_days = review_days
      @move(who, 0, @due_before(needed_by, review_days)) and is_asker and sheet.is_in_hand()
    }
    :take_up(needed_by, review_days) => {
      today = @today()
      @holidays.retain(day => day <= today)
      @holidays += @office_holidays.filter(day => day > today)
      @apply(who, number, :set_plan(needed_by, review_days))
    }
  }
}

fn Paper.note(edit self, who: Person, number: Int) {
  @sheets[number].entries += 1
  @mailed += [@sheets[number].holder, @sheets[number].above[0]].filter(person => person != who)
}

fn Paper.set_stage(edit self, who: Person, number: Int, stage: Stage) {
  @sheets[number].stage = stage
  @note(who, number)
}

fn Paper.call_off(edit self, who: Person, number: Int) {
  if @sheets[number].stage is :accepted | :taken_back { return }
  @set_stage(who, number, :taken_back)
  for part in @below(number) { @call_off(who, part) }
}

fn Paper.reserve(edit self, who: Person, number: Int, review_days: Int) -> Bool {
  @sheets[number].review_days = review_days
  @move_below(who, number)
}

// Moves a deadline, and all those below it. Returns false if that leaves someone no time.
fn Paper.move(edit self, who: Person, number: Int, due: Int) -> Bool {
  was = replace(edit @sheets[number].due, due)
  if due != was and @sheets[number].is_in_hand() {
    if due < was and due < @today() { return false }
    @note(who, number)
  }

  @move_below(who, number)
}

fn Paper.move_below(edit self, who: Person, number: Int) -> Bool {
  due = @due_before(@sheets[number].due, @sheets[number].review_days)
  for part in @below(number) {
    if not @move(who, part, due) { return false }
  }

  true
}

fn Paper.days_late(self, number: Int) -> Int {
  sheet = @sheets[number]
  if sheet.stage == :taken_back { return 0 }
  if sheet.is_in_hand() { return @working_days(sheet.due, @today()) }
  min(@working_days(sheet.due_then, sheet.came_on), @working_days(sheet.due, sheet.came_on))
}

// Of the days that a part is late, its holder answers for those that the clerk noted.
fn Paper.own_days(self, number: Int) -> Int {
  sheet = @sheets[number]
  last = if sheet.is_in_hand() { @today() } else { sheet.came_on }
  sheet.overdue_mornings.count(day => day <= last and @working_days(day, last) < @days_late(number))
}

fn Paper.blame(self, number: Int) -> List<Int> {
  awaited = @below(number).filter(part => @sheets[part].is_in_hand())
  if awaited.is_empty() { [number] } else { awaited.flat_map(part => @blame(part)) }
}

data Review { due: Int, reserved: Int, lost: Int, blamed: List<Int> }

fn Paper.review(self, level: Int?, due: Int, reserved: Int) -> Review {
  late = @below(level).filter(part => @days_late(part) > 0)
  lost = min(late.map(part => @days_late(part)).max() else 0, reserved)
  Review { due, reserved, lost, blamed: late.flat_map(part => @blame(part)) }
}

fn day_of_march(day: Int) -> Int { day - march(1).day_number() + 1 }

fn review_in(level: Level) -> Review {
  Review {
    due: day_of_march(level.due),
    reserved: level.review_days,
    lost: level.days_lost,
    blamed: level.causes.map(number => Int(number)),
  }
}

fn Paper.compare(self, shown: Outline) {
  expect shown.cards.size == @sheets.size
  expect review_in(shown.director) == @review(none, @needed_by, @review_days)
  for number, sheet in @sheets {
    card = shown.cards[number]
    expect card.holder.name == sheet.holder.name and card.days_late == @days_late(number)
    expect card.own_days == @own_days(number)
    expect leaving.is_stuck(shown, card) == (sheet.holder == @has_left and sheet.is_in_hand())
    expect review_in(card.holder) == @review(number, sheet.due, sheet.review_days)
    expect sheet.stage == match card.status {
      :working => Stage.working
      :returned => :returned
      :submitted(_) => :submitted
      :accepted(_) => :accepted
      :taken_back => :taken_back
    }
  }
}

// Someone who is in the chain is told how many sheets each person has in hand, and which is due
// first. Anyone else is told nothing.
fn Paper.compare_workloads(self, people: [Teammate], reader: Person, shown: Workloads) {
  is_in_chain = reader == :dana or @sheets.any(sheet => sheet.holder == reader)
  for who in Person.all {
    held = @sheets.filter(sheet => is_in_chain and sheet.holder == who and sheet.is_in_hand())
    workload = shown.people.first_where(it => it.next.holder_id == people[Int(who)].id)
    expect (workload is none) == held.is_empty()
    if workload is some(told) {
      due = held.map(sheet => sheet.due).min() else panic("they have a sheet")
      expect told.part_count == held.size and day_of_march(told.next.due) == due
      expect told.next.title == if who == :marco { "Report" } else { "Part" }
      expect told.next.days_late == @working_days(due, @today()) and told.next.counting == @counting
    }
  }
}

// Nobody is held to a deadline that they haven't been told of. So the moves in the history of a
// part that's being worked on lead, with no gap, from its first deadline to the one that it has
// now.
fn Sheet.check_was_told(self, entries: [history.ShownEntry]) {
  var told = @first_due
  for entry in entries {
    if entry.event is :rescheduled(from, to) | :moved_meanwhile(from, to) {
      expect day_of_march(from) == told
      told = day_of_march(to)
    }
  }

  expect told == @due or not @is_in_hand()
}

// The first steps grow a chain, and it's usually the right person who tries, so that the work gets
// somewhere. Taking back the top part would end the run, so that's left to other tests.
fn Paper.draw(self, step: Int, edit dice: random.Rng) -> (Person, Int, Deed) {
  (anyone, review_days) = (Person.all[dice.below(5)], 1 + dice.below(3))
  deed: Deed = match dice.below(30) {
    _ if step <= 20 => :hand_down(Person.all[2 + dice.below(3)], 2)
    0..=3 => :hand_down(Person.all[dice.below(5)], review_days)
    4..=12 => :submit
    13..=18 => :accept
    19..=23 => :send_back
    24 if step > 100 and @sheets.size > 1 => :take_back
    25..=27 => :reserve(review_days)
    28 => :set_plan(min(@today() + 2 + dice.below(12), 31), review_days)
    else => :comment
  }

  number = match deed {
    :set_plan(_, _) => 0
    :take_back => 1 + dice.below(@sheets.size - 1)
    else => dice.below(@sheets.size)
  }

  is_for_holder = deed is :hand_down(_, _) | :submit | :reserve(_)
  rightful = if is_for_holder { @sheets[number].holder } else { @sheets[number].above[0] }
  (if dice.below(5) == 0 { anyone } else { rightful }, number, deed)
}

// A line of three, whose results go up and come back while their deadlines swing around today.
fn Paper.draw_rework(self, step: Int, edit dice: random.Rng) -> (Person, Int, Deed) {
  if step == 1 { return (:marco, 0, :hand_down(:lena, 6)) }
  if step == 2 { return (:lena, 1, :hand_down(:sam, 6)) }
  match dice.below(16) {
    0..=2 => (:sam, 2, :submit)
    3..=5 => (:lena, 2, :send_back)
    6 => (:lena, 2, :accept)
    7..=9 => (:lena, 1, :reserve(1 + dice.below(8)))
    10..=11 => (:lena, 1, :submit)
    12..=13 => (:marco, 1, :send_back)
    14 => (:marco, 0, :reserve(1 + dice.below(8)))
    else => (:dana, 0, :set_plan(min(@today() + 1 + dice.below(14), 31), 1))
  }
}

// Now and then, Dana takes up the office's holidays in place of the step that was drawn.
fn Paper.or_take_up(
  self,
  drawn: (Person, Int, Deed),
  edit dice: random.Rng,
) -> (Person, Int, Deed) {
  if @sheets.size < 3 or dice.below(8) != 0 { return drawn }
  needed_by = if dice.below(2) == 0 { @needed_by } else { min(@today() + 2 + dice.below(16), 31) }
  (if dice.below(8) == 0 { :marco } else { :dana }, 0, :take_up(needed_by, @review_days))
}

// An admin adds or removes a holiday near today, which may have passed.
fn Paper.change_a_holiday(edit self, admin: Teammate, edit dice: random.Rng) {
  day = (@today() - 2 + dice.below(12)).clamp(1, 31)
  if is_weekend(day) { return }
  if @office_holidays.has(day) {
    admin.remove_holiday(day)
    @office_holidays.retain(other => other != day)
  } else {
    admin.add_holiday(day, "Closed")
    @office_holidays.push(day)
  }
}

fn perform(people: [Teammate], paper: Paper, who: Person, place: Place, deed: Deed) -> Reply {
  (client, seen) = (people[Int(who)].client, people[0].sees(place))
  match deed {
    :hand_down(to, review_days) => client.post_call(
      Server.delegating.hand_down(place, ask(people[Int(to)], "Part"), review_days)
    )
    :submit => client.post_call(Server.reviewing.submit(seen, "Done."))
    :accept => client.post_call(Server.reviewing.accept(seen, ""))
    :send_back => client.post_call(Server.reviewing.send_back(seen, "Again."))
    :take_back => client.post_call(Server.delegating.take_back(seen, ""))
    :comment => client.post_call(Server.history.comment(place, "Hello."))
    :reserve(review_days) => client.post_call(
      Server.scheduling.set_review_days(
        place,
        Edit.of(paper.sheets[place.number].review_days, review_days),
      )
    )
    :set_plan(needed_by, review_days) => {
      change =
        Edit.of(by_march(paper.needed_by, paper.review_days), by_march(needed_by, review_days))
      client.post_call(Server.scheduling.set_plan(place.chain_id, change))
    }
    :take_up(needed_by, review_days) =>
      client.post_call(people[0].taking_up(place, by_march(needed_by, review_days)))
  }
}

test "the server agrees with an office that keeps everything on paper" with scenarios {
  set_time_limit(5m)
  compare_for_weeks(:calendar_days, each(0..16), (paper, step, dice) => paper.draw(step, edit dice))
}

test "however results come back and deadlines move, people answer only for their own days"
    with scenarios {
  set_time_limit(5m)
  compare_for_weeks(
    :calendar_days,
    each(0..12),
    (paper, step, dice) => paper.draw_rework(step, edit dice),
  )
}

test "they agree in working days too, while holidays come and go and are taken up" with scenarios {
  set_time_limit(5m)
  seed = each(0..16)
  compare_for_weeks(:working_days, seed, (paper, step, dice) => {
    drawn = if seed % 2 == 0 {
      paper.draw(step, edit dice)
    } else {
      paper.draw_rework(step, edit dice)
    }

    paper.or_take_up(drawn, edit dice)
  })
}

fn compare_for_weeks(
  counting: Counting,
  seed: Int,
  draw: fn(Paper, Int, edit random.Rng) -> (Person, Int, Deed),
) {
  play(() => {
    var people =
      Person.all.map(who => hire(who.name, if who == :dana { :director } else { :member }))
    dana = copy people[0]
    top = dana.assign(people[1], "Report", by_march(16, 2), counting)
    admin = hire("omar", :admin)
    since = settled()
    var paper = Paper(counting), dice = random.new(seed)
    for step in 1..=250 {
      (who, number, deed) = draw(paper, step, edit dice)
      var tried = copy paper
      is_allowed = tried.apply(who, number, deed)
      place = Place { ..top, number }
      status = perform(people, paper, who, place, deed).status()
      if is_allowed {
        expect status == 200
        paper = tried
        paper.sheets[number].check_was_told(dana.send(Server.parts.details(place)).history)
      } else if who == :dana or paper.sheets.any(sheet => sheet.holder == who) {
        expect status is 400 | 403
      } else {
        expect status == 404
      }

      // While the hours pass, someone has left. That changes none of the figures.
      if step % 10 == 0 {
        (hours, leaver) = (5 + dice.below(23), Person.all[1 + step / 10 % 4])
        wait(5s)  // Any mail that's still queued for them would be dropped.
        set_disabled(people[Int(leaver)].id, true)
        paper.has_left = leaver
        move_clock(1h * hours)
        for _ in 0..hours { paper.pass_hour() }
        paper.compare(dana.send(Server.outlines.around(top)))

        set_disabled(people[Int(leaver)].id, false)
        paper.has_left = none
        people[Int(leaver)].client = signed_in(leaver.name)
      }

      if counting == :working_days and step % 6 == 0 { paper.change_a_holiday(admin, edit dice) }
      paper.compare(dana.send(Server.outlines.around(top)))
      paper.compare_workloads(people, who, people[Int(who)].send(Server.workloads.visible()))
    }

    wait(5m)
    for who in Person.all {
      expect news_for(who.name, since).size == paper.mailed.count(person => person == who)
    }

    kill()
    start([])
    paper.compare(dana.send(Server.outlines.around(top)))
    for number, sheet in paper.sheets {
      expect dana.send(Server.parts.details(Place { ..top, number })).history.size == sheet.entries
    }
  })
}
