// Everything that needs today's date takes it from the office's clock. These scenes act just before
// and just after midnight there, when a clock that's off in either direction gives another day.
import calls { Edit }
import server/scenarios { move_clock }
import ../share/status { Delivery }
import ./delegating
import ./desk
import ./main { play_in_zone }
import ./outlines
import ./overview
import ./scheduling
import ./team { ask, by_march, calendar_line, Line, march }

// Starts the line in calendar days, and runs the scene on the last evening of Sam's part, which is
// March 17, or else ten minutes later. It's given the day.
fn around_midnight(scene: fn(Line, Int)) {
  (time_zone, hours_ahead) = each(("UTC0", 0), ("JST-9", 9), ("HST10", -10))
  (day, past_midnight) = each((17, -5m), (18, 5m))
  play_in_zone(time_zone, () => {
    line = calendar_line()
    move_clock(24h * 17 - 1h * (9 + hours_ahead) + past_midnight)
    scene(line, day)
  })
}

test "a result is on time until midnight in the office" with scenarios {
  around_midnight((line, day) => {
    line.sam.submit(line.figures)
    card = copy line.lena.send(Server.outlines.around(line.figures)).cards[2]
    expect card.status
      == :submitted(Delivery { day: march(day).day_number(), due_then: march(17).day_number() })
    expect card.days_late == day - 17
  })
}

test "a part becomes late on every screen at midnight in the office" with scenarios {
  around_midnight((line, day) => {
    expect line.sam.send(Server.outlines.around(line.figures)).cards[2].days_late == day - 17
    expect line.sam.send(Server.desk.mine()).chains[0].cards[2].days_late == day - 17
    expect line.sam.send(Server.overview.all())[0].health
      == if day == 17 { :on_track } else { :running_late }
  })
}

test "a holder answers for a day if the part came back before midnight in the office"
    with scenarios {
  around_midnight((line, day) => {
    line.sam.submit(line.figures)
    move_clock(48h)
    line.lena.send_back(line.figures)
    move_clock(10m)

    // It's just after midnight on the 20th. He answers for either that day or the 18th.
    card = copy line.lena.send(Server.outlines.around(line.figures)).cards[2]
    expect card.returned_on == march(day + 2).day_number()
    expect card.days_late == 3 and card.own_days == 1
  })
}

test "a deadline can be set for today until midnight in the office" with scenarios {
  around_midnight((line, day) => {
    Line { dana, marco, sam, .. } = line
    memo = dana.assign(marco, "Memo", by_march(26, 3))
    survey = dana.assign(marco, "Survey", by_march(26, 3))
    _ = marco.hand_down(survey, sam, "Questions", 1)
    cards = dana.send(Server.outlines.around(survey)).cards
    expect cards.all(card => card.handed_on == march(day).day_number())

    // Each of these would make something due on the 17th.
    sooner = Edit.of(by_march(26, 3), by_march(20, 3))
    replies = [
      dana.client.post_call(
        Server.delegating.assign(ask(marco, "Minutes"), by_march(20, 3), :calendar_days)
      ),
      dana.client.post_call(Server.scheduling.set_plan(memo.chain_id, sooner)),
      marco.client.post_call(Server.scheduling.set_review_days(survey, Edit.of(1, 6))),
    ]

    for reply in replies {
      expect if day == 17 {
        reply.status() == 200
      } else {
        reply.contains("Mar 17, which has passed")
      }
    }
  })
}

test "a part that's handed down after midnight in the office starts out late" with scenarios {
  around_midnight((line, day) => {
    totals = line.lena.hand_down(line.budget, line.sam, "Totals", 2)
    card = copy line.lena.send(Server.outlines.around(totals)).cards[totals.number]
    expect card.days_late == day - 17 and card.own_days == 0
  })
}
