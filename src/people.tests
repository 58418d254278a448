import calls { Edit }
import test_tabs
import server/scenarios { TestClient, anonymous, checkpoint, start }
import ./account { mailed_code, signed_in }
import ./delegating { Request }
import ./main { play }
import ./outlines
import ./people
import ./reset
import ./roles { Role }
import ./team { calendar_line, Line }

// Returns someone whom the admin has invited, and their account's id. Their address is made from
// their first name.
pub fn invited(full_name: Str, role: Role = :member) -> (TestClient, Text) {
  (admin, since) = (signed_in("admin"), checkpoint())
  name = full_name.cut(' ').0.lower_ascii()
  admin.send(Server.people.invite(full_name, "{name}@example.com", role))
  anonymous().send(Server.reset.set_password(mailed_code(name, since), "a-password"))
  (signed_in(name), id_of(admin, name))
}

fn id_of(staff: TestClient, name: Str) -> Text {
  everyone = staff.send(Server.people.list())
  copy (everyone.first_where(it => it.email == "{name}@example.com") else panic("not listed")).id
}

test "an admin invites someone as a director, demotes them, and disables them"
    with scenarios, test_tabs {
  play(() => {
    (office, since) = (signed_in("admin").open_tab("/account"), checkpoint())
    office.click("People")
    office.click("Invite someone")
    office.type("Their name", "ann")
    office.type("Their email", "ann@example.com")
    office.type("Their role", "director")
    office.click("Invite")
    anonymous().send(Server.reset.set_password(mailed_code("ann", since), "a-password"))

    ann = signed_in("ann")
    expect ann.send(Server.people.list()).size == 2
    office.click("Change ann@example.com")
    office.click("Make member")
    expect ann.send(Server.people.list()) fails e and e.kind is :forbidden
    office.click("Change ann@example.com")
    office.click("Disable")
    expect ann.send(Server.people.list()) fails e and e.kind is :signed_out
  })
}

test "directors can't give a role, or change their equals or an admin" with scenarios {
  play(() => {
    ((ann, _), _) = (invited("ann", :director), invited("bo", :director))
    inviting = Server.people.invite("cy", "cy@example.com", :director)
    expect ann.send(inviting) fails e and e.kind is :forbidden
    for person in ann.send(Server.people.list()) {
      expect ann.send(Server.people.set_disabled(person.id, true)) fails e and e.kind is :forbidden
    }
  })
}

test "an admin can disable another, even the first, but not themselves" with scenarios {
  play(() => {
    ((ann, ann_id), first) = (invited("ann", :admin), signed_in("admin"))
    ann.send(Server.people.set_disabled(id_of(ann, "admin"), true))
    expect first.send(Server.people.list()) fails e and e.kind is :signed_out
    expect ann.send(Server.people.set_disabled(ann_id, true)) fails e and e.kind is :forbidden
  })
}

test "people can change their name, but no two can have the same one" with scenarios, test_tabs {
  play(() => {
    taken = "Someone here already has that name. Add an initial or a team to it."
    (admin, _) = (signed_in("admin"), invited("Sam Patel"))
    expect admin.send(Server.people.invite("sam patel ", "patel@example.com", :member)) fails e
      and e.message == taken

    tab = admin.open_tab("/account")
    tab.type("Your name", "Sam Patel")
    tab.click("Change name")
    expect tab.is_visible(taken)
    tab.type("Your name", "Ines Duarte")
    tab.click("Change name")
    expect admin.send(Server.people.list()).map(person => person.name)
      == ["Ines Duarte", "Sam Patel"]
  })
}

test "a second space doesn't make a new name" with scenarios {
  play(() => {
    (_, (tom, _)) = (invited("Sam Patel"), invited("Tom"))
    expect tom.send(Server.account.rename(Edit.of("Tom", "Sam  Patel"))) fails e
      and e.message.contains("already has that name")
  })
}

// Ways to write "José Patel" that a reader would take for the same name.
fn disguises() -> List<Text> {
  var names: List<Text> = ["JOSE\u{301} PATEL", "Ｊosé Patel", "Jose\u{200d}\u{301} Patel"]
  for gap in ["  ", "\t", "\n", "\u{a0}", "\u{2009}", "\u{3000}", " \u{200b} "] {
    names += ["José{gap}Patel", "{gap}José Patel{gap}"]
  }

  for unseen in "\u{0}\u{7f}\u{ad}\u{200b}\u{200e}\u{2060}\u{3164}\u{fe0f}\u{feff}".chars {
    names += ["{unseen}José Patel", "José Pa{unseen}tel", "José Patel{unseen}"]
  }

  names
}

test "no spacing or invisible character makes a new name, though any letter does" with scenarios {
  play(() => {
    ((tom, _), admin) = (invited("Tom"), signed_in("admin"))
    _ = admin.send(Server.account.rename(Edit.of("Admin", "José Patel")))
    for name in disguises() {
      expect tom.send(Server.account.rename(Edit.of("Tom", name))) fails e
        and e.message.contains("already has that name")
      expect admin.send(Server.people.invite(name, "jo@example.com", :member)) fails e
        and e.message.contains("already has that name")
    }

    for name in ["Jose Patel", "JoséPatel", "José A. Patel", "José Patel 2"] {
      admin.send(Server.people.invite(name, "jo@example.com", :member))
    }
  })
}

test "each admin that the settings add gets a name that nobody else has" with scenarios {
  play(() => {
    signed_in("admin").send(Server.people.invite("admin 2", "bo@example.com", :member))
    start(["ADMIN_EMAIL=ann@example.com"])
    expect names_seen_by(signed_in("ann")) == ["Admin", "admin 2", "Admin 3"]
  })
}

// Returns the id and the mailed code of someone who has been invited, and hasn't accepted.
fn invitation(name: Str, role: Role = :member) -> (Text, Text) {
  (admin, since) = (signed_in("admin"), checkpoint())
  admin.send(Server.people.invite(name, "{name}@example.com", role))
  (id_of(admin, name), mailed_code(name, since))
}

fn names_seen_by(staff: TestClient) -> List<Text> {
  staff.send(Server.people.list()).map(person => person.name)
}

test "withdrawing an invitation ends its link, and frees its address and its name"
    with scenarios, test_tabs {
  play(() => {
    ((_, code), _, admin) = (invitation("ann"), invitation("bo"), signed_in("admin"))
    tab = admin.open_tab("/people")
    tab.click("Change ann@example.com")
    tab.click("Withdraw the invitation")
    expect not tab.is_visible("Change ann@example.com")
    expect names_seen_by(admin) == ["Admin", "bo"]
    expect anonymous().send(Server.reset.set_password(code, "a-password")) fails e
      and e.kind is :invalid

    _ = invited("ann")
    expect names_seen_by(admin) == ["Admin", "bo", "ann"]
  })
}

test "an invitation is only withdrawn by a higher rank, and before it's accepted" with scenarios {
  play(() => {
    ((dana, _), (sam, sam_id)) = (invited("dana", :director), invited("sam"))
    ((ann_id, _), (bo_id, _)) = (invitation("ann"), invitation("bo", :director))
    expect sam.send(Server.people.withdraw(ann_id)) fails e and e.kind is :forbidden
    expect dana.send(Server.people.withdraw(bo_id)) fails e and e.kind is :forbidden
    expect dana.send(Server.people.withdraw(sam_id)) fails e and e.code == "in_use"
    dana.send(Server.people.withdraw(ann_id))
    expect names_seen_by(dana) == ["Admin", "dana", "sam", "bo"]
  })
}

test "someone whose invitation is withdrawn is still named on their work, and gets no more"
    with scenarios {
  play(() => {
    Line { dana, lena, budget, .. } = calendar_line()
    (ann_id, _) = invitation("ann")
    request = Request { title: "Totals", brief: "", holder_id: ann_id }
    totals = lena.send(Server.delegating.hand_down(budget, request, 2))
    dana.send(Server.people.withdraw(ann_id))

    expect lena.send(Server.outlines.around(totals)).cards[3].holder.name == "ann"
    lena.take_back(totals)
    expect lena.refusal(Server.delegating.hand_down(budget, request, 2))
      == "That person has no active account."
  })
}

test "inviting an address again can't rename a member, or demote an equal" with scenarios {
  play(() => {
    ((dana, _), _, _) = (invited("dana", :director), invited("sam"), invitation("bo", :director))
    expect dana.send(Server.people.invite("Sammy", "sam@example.com", :member)) fails e
      and e.code == "taken"
    expect dana.send(Server.people.invite("Bob", "bo@example.com", :member)) fails e
      and e.kind is :forbidden
    expect names_seen_by(dana) == ["Admin", "dana", "sam", "bo"]
  })
}
