// src/screens/choosing.tests has what the field does with these answers.

fn office(names: [Str]) -> List<Colleague> { names.map(name => Colleague { id: name, name }) }

fn choice(names: [Str], typed: Str) -> Text? { copy named(office(names), typed)?.name }

// What the list shows once this has been typed.
fn list_for(names: [Str], typed: Str) -> List<Text> {
  listed(office(names), typed, named(office(names), typed)).map(it => it.name)
}

test "a whole name chooses its person, whatever its case, spaces or invisible characters" {
  typed = each("Ann Lee", "ANN LEE", " ann\u{a0} lee ", "Ann L\u{200b}ee")
  expect choice(["Ann", "Joann Lee", "Ann  Lee"], typed) == "Ann  Lee"
}

test "part of a name, another accent or a blank field chooses nobody" {
  expect choice(["Elena", "José", "\u{200e}"], each("Lena", "Jose", "", "\u{a0}")) is none
}

test "a plain i names someone with a Turkish İ, unless it's another's own spelling" {
  expect choice(["Ali İrem", "İrem"], "irem") == "İrem"
  expect choice(["İpek", "Ipek"], "ipek") == "Ipek" and choice(["Ipek", "İpek"], "İpek") == "İpek"
}

test "whoever is chosen is listed first, and then those whose names contain what's typed" {
  names: [Str] = ["Elena", "Helena  Berg", "Lena", "Léna", "Tom"]
  expect list_for(names, "lena ") == ["Lena", "Elena", "Helena  Berg", "Léna"]
  expect list_for(names, "na b") == ["Helena  Berg"] and list_for(names, "x").is_empty()
  expect list_for(names, "") == ["Elena", "Helena  Berg", "Lena", "Léna", "Tom"]
}

test "someone who was picked is listed first, until they can't be given work" {
  (people, tom) = (office(["Ann", "Tom"]), Colleague { id: "Tom", name: "Tom" })
  expect listed(people, "", tom).map(it => it.name) == ["Tom", "Ann"]
  expect listed(people[..1], "", tom).map(it => it.name) == ["Ann"]
}
