// A form's field for review days, its preview and the deadline that it saves have to agree.
import calls { Edit }
import random
import test_tabs { BrowserTab, wait }
import server/scenarios
import /share/days
import /share/outline { Outline }
import /src/chains { Place, ReviewDays }
import /src/desk
import /src/main { play }
import /src/outlines
import /src/scheduling
import /src/team { hire, Line, Teammate, working_line }
import ./steps { fill_in, preview }

test "review days that another tab reserves, and gives up, don't change an open form"
    with scenarios, test_tabs {
  (typed, count, due, day_of_march) =
    each((false, 2, "Wed, Mar 10", 10), (true, 4, "Mon, Mar 8", 8))
  play(() => {
    (Line { sam, figures, .. }, tom) = (working_line(), hire("Tom"))
    tab = sam.open_form(figures)
    fill_in(tab, "Charts", "Tom")
    if typed { tab.type("Your review days", "{count}") }
    other = sam.hand_down(figures, tom, "Tables", 5)
    wait(3s)
    sam.take_back(other)
    wait(3s)

    expect tab.value("Your review days") == "{count}"
    expect preview(tab)
      == ["Fri, Mar 12 − {count} working days for your review", "Due back on {due}"]
    tab.click("Hand down")
    expect sam.deadlines(figures).last() == day_of_march
  })
}

// Ways to write a number of days, some of which don't fit.
const entries: List<Text> = ["1", "4", "7", "60", "05", "1e1", "3.0", "2.5", "0", "61", "-3", ""]

// Returns the deadline in the preview, which has to use the field's days if there's a field.
fn previewed_deadline(tab: BrowserTab) -> Text? {
  [sum, due, ..] = preview(tab) else return none
  if tab.is_visible("Your review days") {
    in_field = tab.value("Your review days").to_float()?.to_int() else panic("that's no number")
    expect sum.contains("− {in_field} working day")
  }

  Text(due.strip_prefix("Due back on ") else panic("that's no deadline"))
}

fn deadline_label(chain: Outline, number: Size) -> Text {
  days.label(chain.cards[number].holder.due, chain.today)
}

// Sam changes something that the deadlines below Figures depend on, or Lena does.
fn Line.act_elsewhere(self, helper: Teammate, edit dice: random.Rng) {
  (chain, review_days) = (@sam.send(Server.outlines.around(@figures)), 1 + dice.below(5))
  open_part = chain.parts_of(@figures.number).first_where(card => card.status.is_outstanding())
  if dice.below(3) == 0 {
    (person, place) = if dice.below(2) == 0 { (@sam, @figures) } else { (@lena, @budget) }
    change = Edit<ReviewDays>.of(chain.cards[place.number].holder.review_days, min(review_days, 4))
    _ = person.send(Server.scheduling.set_review_days(place, change))
  } else if open_part is some(card) {
    @sam.take_back(Place { ..@figures, number: card.number })
  } else {
    _ = @sam.hand_down(@figures, helper, "Tables", review_days)
  }
}

test "whatever is typed, or done elsewhere, a part is handed down with just the previewed deadline"
    with scenarios, test_tabs {
  set_time_limit(5m)
  seed = each(0..24)
  play(() => {
    (line, tom) = (working_line(), hire("Tom"))
    (sam, gives_again) = (copy line.sam, seed % 2 == 1)
    earlier = sam.hand_down(line.figures, tom, "Charts", 3)
    sam.take_back(earlier)
    tab = sam.open(if gives_again { earlier } else { line.figures })
    tab.click(if gives_again { "Give to someone else" } else { "Hand down a part" })
    fill_in(tab, "Charts", "Tom")

    var dice = random.new(seed)
    for _ in 0..1 + dice.below(8) {
      if dice.below(3) == 0 and tab.is_visible("Your review days") {
        tab.type("Your review days", entries[dice.below(entries.size)])
      } else {
        line.act_elsewhere(tom, edit dice)
        wait(3s)
      }

      _ = previewed_deadline(tab)
    }

    (previewed, next) =
      (previewed_deadline(tab), sam.send(Server.outlines.around(line.figures)).cards.size)
    tab.click("Hand down")
    chain = sam.send(Server.outlines.around(line.figures))
    expect previewed
      == if chain.cards.size > next { some(deadline_label(chain, next)) } else { none }
  })
}

test "however its review days are written, work is assigned with just the previewed deadline"
    with scenarios, test_tabs {
  entry = each(entries)
  play(() => {
    (dana, _) = (hire("Dana", :director), hire("Tom"))
    tab = dana.open_form()
    fill_in(tab, "Memo", "Tom")
    tab.type("You need it by", "2027-06-30")
    tab.type("Your review days", entry)
    previewed = previewed_deadline(tab)
    tab.click("Assign")
    expect dana.send(Server.desk.mine()).chains.first().map(it => deadline_label(it, 0))
      == previewed
  })
}
