import server/scenarios
import ./main { play }
import ./team { by_march, hire, Line, march, set_disabled, skip_days, Teammate, working_line }
import ./workloads

// How many parts the reader is told that the holder has, and the title of the next.
fn Teammate.is_told(self, holder: Teammate) -> (Int, Text)? {
  workload = try copy @send(Server.workloads.visible()).people
    .first_where(it => it.next.holder_id == holder.id)
  (workload.part_count, workload.next.title)
}

test "a part is in hand until it's submitted or taken back, and again once it's returned"
    with scenarios {
  play(() => {
    Line { dana, marco, lena, sam, budget, figures, .. } = working_line()
    expect [dana.is_told(marco), dana.is_told(lena), dana.is_told(sam), marco.is_told(dana)]
      == [(1, "Report"), (1, "Budget"), (1, "Figures"), none]

    sam.submit(figures)
    expect dana.is_told(sam) is none
    lena.accept(figures)
    expect dana.is_told(sam) is none
    lena.send_back(figures)
    expect dana.is_told(sam) == (1, "Figures")
    marco.take_back(budget)
    expect dana.is_told(sam) is none and dana.is_told(lena) is none
  })
}

test "the earliest deadline is next, and not the part that's the most days late" with scenarios {
  play(() => {
    Line { dana, sam, .. } = working_line()
    _ = dana.assign(sam, "Agenda", by_march(15, 2), :calendar_days)
    _ = dana.assign(sam, "Budget", by_march(31, 1), :calendar_days)
    skip_days(20)
    next = HeldPart {
      holder_id: sam.id,
      title: "Figures",
      due: march(12).day_number(),
      days_late: 5,
      counting: :working_days,
    }

    expect dana.send(Server.workloads.visible()).people
        .first_where(it => it.next.holder_id == sam.id)
      == Workload { part_count: 3, next }
  })
}

test "a tie goes to the title that comes first in the alphabet" {
  (first, second) =
    each(("charts", "Figures"), ("Charts", "figures"), ("Écran", "figures"), ("Apple", " Zebra"))
  titled = [first, second].map(title => HeldPart {
    holder_id: "sam",
    title,
    due: 5,
    days_late: 0,
    counting: :calendar_days,
  })

  for held in [copy titled, titled.reversed()] {
    expect by_holder(held).get("sam")?.next.title == first
  }
}

test "nobody is told of work that they have no part in, not even by a count" with scenarios {
  play(() => {
    Line { dana, marco, lena, sam, report, .. } = working_line()
    (omar, priya, tom) = (hire("Omar", :admin), hire("Priya", :director), hire("Tom"))
    _ = priya.assign(sam, "Merger", by_march(5, 1))
    for insider in [copy dana, copy marco, lena] { expect insider.is_told(sam) == (1, "Figures") }
    expect priya.is_told(sam) == (1, "Merger") and priya.is_told(marco) is none
    for outsider in [omar, copy tom] {
      expect outsider.send(Server.workloads.visible()).people.is_empty()
    }

    // Everyone in a chain sees its titles, even beside their part, or after that's taken back.
    marco.take_back(marco.hand_down(report, tom, "Photos", 4))
    expect tom.is_told(sam) == (1, "Figures")
  })
}

test "work is only left out once both its director and its top part's holder have left"
    with scenarios {
  play(() => {
    Line { dana, marco, lena, sam, .. } = working_line()
    (dana_left, marco_left) = (each(false, true), each(false, true))
    set_disabled(dana.id, dana_left)
    set_disabled(marco.id, marco_left)
    expect (lena.is_told(sam) is none) == (dana_left and marco_left)
  })
}
