import calls { Edit, Seen }
import server/access_test { Customer }
import server/scenarios { anonymous, TestClient }
import server/two_worlds
import ./account { joined, signed_in }
import ./attachments { attaching }
import ./chains { Place }
import ./delegating
import ./history
import ./holidays
import ./main { play }
import ./parts
import ./people { invited }
import ./scheduling
import ./team { ask, by_march, calendar_line, hire, Line, march }

// This fails if a user can see or change what's another's, or use what's only for staff. It finds
// each export by itself, so only what the app is meant to share is listed here.
test "each route keeps users apart" with scenarios {
  set_time_limit(5m)
  access_test.run(play, set_up_users, [
    :shared("/_calls/account/join"),
    :shared("/_calls/reset/*"),

    // Work can go to anyone in the office.
    :shared_reply("/_calls/delegating/colleagues"),
    :shared_input("/_calls/delegating/hand_down", "holder_id"),

    // The office has one list of holidays.
    :shared_reply("/_calls/holidays/list"),
  ])
}

// The test above lets a `:shared` route send anything. This one plays a scene twice, changing only
// a secret, and fails if any route then sends an outsider something different.
test "only directors can tell what a member's email address is" with scenarios {
  set_time_limit(5m)
  two_worlds.run(play, worlds => {
    (admin, (bo, _)) = (signed_in("admin"), invited("bo"))
    _ = worlds.secretly_either(
      owner: admin,
      outsiders: [bo, anonymous()],
      () => admin.post_call(Server.people.invite("Ann", "ann@example.com", :member)),
      () => admin.post_call(Server.people.invite("Ann", "amy@example.com", :member)),
    )

    pry_into(bo, Place { chain_id: "unknown", number: 0 }, "unknown")
  })
}

test "nobody outside a chain can tell that it exists, not even an admin" with scenarios {
  set_time_limit(5m)
  two_worlds.run(play, worlds => {
    (dana, marco, omar) = (hire("dana", :director), hire("marco"), hire("omar", :admin))
    assigned = worlds.secretly(
      owner: dana.client,
      outsiders: [omar.client, anonymous()],
      () => dana.client.post_call(
        Server.delegating.assign(ask(marco, "Merger"), by_march(26, 3), :calendar_days)
      ),
    )

    for outsider in [omar.client, anonymous()] {
      pry_into(outsider, Place { chain_id: assigned.text_at(""), number: 0 }, "unknown")
      _ = outsider.post_call(Server.people.withdraw(marco.id))
    }
  })
}

test "nobody below or beside a part can tell that it has a comment or a file" with scenarios {
  set_time_limit(5m)
  two_worlds.run(play, worlds => {
    Line { marco, lena, sam, report, budget, .. } = calendar_line()
    tom = hire("tom")
    _ = marco.hand_down(report, tom, "Photos", 4)
    listed = worlds.secretly(owner: lena.client, outsiders: [sam.client, tom.client], () => {
      lena.send(attaching(budget, "salaries.csv", "sam,100"))
      lena.send(Server.history.comment(budget, "Sam is struggling."))
      lena.client.post_call(Server.attachments.list(budget))
    })

    for outsider in [sam, tom] { pry_into(outsider.client, budget, listed.text_at("0.id")) }
  })
}

// Makes the calls about a part whose arguments two_worlds can't find by itself.
fn pry_into(outsider: TestClient, place: Place, file_id: Str) {
  later = Edit.of(by_march(26, 3), by_march(30, 3))
  _ = outsider.post_call(Server.parts.details(place))
  _ = outsider.post_call(Server.scheduling.set_plan(place.chain_id, later))
  _ = outsider.post_call(Server.scheduling.take_up_holidays(place.chain_id, Seen.of([]), later))
  _ = outsider.post_call(Server.attachments.list(place))
  _ = outsider.post_call(attaching(place, "salaries.csv", "sam,100"))
  _ = outsider.get("/files/{place.key()}/{file_id}")
  _ = outsider.post_call(Server.attachments.remove(place, file_id))
}

// List what a lower role may use after `except`, so that a route that's added later is refused too.
const only_for_admins = """
  /_calls/people/* except /_calls/people/list /_calls/people/invite /_calls/people/withdraw
  /_calls/people/set_disabled
  """

// This is called for each of two users, on one server. If the test can't make an export work, it
// prints a line to add here, and a release waits for that.
fn set_up_users(name: Str) -> Customer {
  (user, signed_out, admin) = (hire(name), joined("old-{name}"), signed_in("admin"))
  expect signed_out.post("/_calls/sign_out", "").status() == 204
  (director, leaver) = (hire("director-{name}", :director), hire("left-{name}", :director))
  helper = hire("helper-{name}")

  plan = by_march(26, 3)
  report = director.assign(user, "Report by {name}", plan)
  figures = user.hand_down(report, helper, "Figures for {name}", 2)
  wording = user.send(Server.parts.details(figures)).wording
  _ = user.send(Server.parts.reword(figures, Edit.of(wording, wording)))
  _ = user.send(Server.scheduling.set_review_days(report, Edit.of(2, 2)))
  _ = director.send(Server.scheduling.set_plan(report.chain_id, Edit.of(plan, plan)))

  for file_name in ["draft.txt", "{name}.txt"] {
    user.send(attaching(report, file_name, "Notes by {name}"))
  }

  files = user.send(Server.attachments.list(report))
  user.send(Server.attachments.remove(report, files[0].id))
  expect user.client.get("/files/{report.key()}/{files[1].id}").status() == 200

  helper.submit(figures)
  user.accept(figures)
  user.send_back(figures)
  user.take_back(user.hand_down(report, helper, "Photos for {name}", 2))

  director.take_up(director.assign(user, "Memo by {name}", plan, :working_days), plan)
  holiday = if name == access_test.names[0] { 29 } else { 30 }
  admin.send(Server.holidays.add(march(holiday), "Closed"))

  Customer {
    people: [user.client, helper.client],
    staff: [copy admin, copy director.client],
    staff_only: [
      "/_calls/people/*", "/_calls/delegating/assign", "/_calls/scheduling/set_plan",
      "/_calls/scheduling/take_up_holidays", "/_calls/holidays/add", "/_calls/holidays/remove",
    ],
    refused: [
      (signed_out, "/_calls/account/my_name"),
      (copy director.client, only_for_admins),
      (director.client, "/_calls/holidays/* except /_calls/holidays/list"),
    ],
    leavers: [(leaver.client, admin.new_call(Server.people.set_disabled(leaver.id, true)))],
  }
}
