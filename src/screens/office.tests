// A busy office for the screens' tests, and for screenshots.
import /src/chains { Place, Plan }
import /src/delegating { Request }
import /src/history
import /src/reviewing
import /src/team { by_march, hire, march, skip_days, Teammate }

pub data Office {
  dana: Teammate,
  marco: Teammate,
  lena: Teammate,
  sam: Teammate,
  priya: Teammate,
  report: Place,
  statements: Place,
  figures: Place,
  stories: Place,
}

// It's Monday, March 22, and Dana has assigned three pieces of work.
//
//     Annual report             needed Mar 26  Dana   reserves 3
//                                  due Mar 23  Marco  reserves 4
//       Financial statements       due Mar 19  Lena   reserves 3, and is 3 days late
//         Regional sales figures   due Mar 16  Sam    is 6 days late
//         Auditor's letter         due Mar 16  Tom    accepted
//       Customer stories           due Mar 19  Priya  submitted on Mar 12
//       Cover photos               due Mar 19  Tom    taken back
//     Office move               needed Apr 16  Dana   reserves 4
//                                  due Apr 12  Lena   reserves 5
//       Network cutover            due Apr 7   Marco  returned
//     Travel policy             needed Mar 19  Dana   reserves 2
//                                  due Mar 17  Priya  accepted
pub fn busy_office() -> Office {
  (dana, marco, lena) = (hire("Dana Whitfield", :director), hire("Marco Ruiz"), hire("Lena Okafor"))
  (sam, priya, tom) = (hire("Sam Patel"), hire("Priya Nair"), hire("Tom Berg"))

  brief = "Forty pages for the April shareholders' meeting. Follow last year's outline, and add a section on the Lisbon office."
  request = Request { title: "Annual report", brief, holder_id: marco.id }
  report = Place {
    chain_id: dana.send(Server.delegating.assign(request, by_march(26, 3), :calendar_days)),
    number: 0,
  }

  policy = dana.assign(priya, "Travel policy", by_march(19, 2))

  skip_days(2)
  statements = marco.hand_down(report, lena, "Financial statements", 4)
  stories = marco.hand_down(report, priya, "Customer stories", 4)
  marco.take_back(marco.hand_down(report, tom, "Cover photos", 4))
  figures = lena.hand_down(statements, sam, "Regional sales figures", 3)
  letter = lena.hand_down(statements, tom, "Auditor's letter", 3)

  skip_days(9)
  tom.submit(letter)
  lena.accept(letter)
  priya.submit(policy)
  dana.accept(policy)
  priya.send(Server.reviewing.submit(priya.sees(stories), "Five stories, all signed off."))
  sam.send(Server.history.comment(figures, "Iberia hasn't closed its books yet."))

  april_16 = march(31).plus_days(16) else panic("that's a date")
  cutover = lena.hand_down(
    dana.assign(lena, "Office move", Plan { needed_by: april_16, review_days: 4 }),
    marco,
    "Network cutover",
    5,
  )
  marco.submit(cutover)
  lena.send_back(cutover)

  skip_days(10)
  Office { dana, marco, lena, sam, priya, report, statements, figures, stories }
}
