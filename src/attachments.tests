import calls { ExportCall }
import test_tabs { css }
import server/scenarios { anonymous }
import ./main { play }
import ./team { calendar_line, hire, Line }

pub fn attaching(place: Place, name: Str, text: Str) -> ExportCall<()> {
  file = calls.Upload<10_000_000> {
    client_file_name: name,
    client_content_type: "text/plain",
    bytes: text.bytes,
  }

  Server.attachments.add(place, file)
}

test "a file is sent only to its part's holder and those above" with scenarios {
  play(() => {
    Line { dana, lena, sam, budget, figures, .. } = calendar_line()
    lena.send(attaching(budget, "budget.csv", "rent,900"))
    id = copy lena.send(Server.attachments.list(budget))[0].id
    address = "/files/{budget.key()}/{id}"
    expect dana.client.get(address).body == "rent,900"
    expect sam.client.get(address).status() == 403
    expect sam.client.get("/files/{figures.key()}/{id}").status() == 404
    expect hire("omar", :admin).client.get(address).status() == 404
    expect anonymous().get(address).status() == 401
  })
}

test "only its uploader removes a file, and none changes after a submission" with scenarios {
  play(() => {
    Line { lena, sam, figures, .. } = calendar_line()
    for number in 0..20 { sam.send(attaching(figures, "{number}.csv", "1,2")) }
    expect sam.refusal(attaching(figures, "more.csv", "3"))
      == "A part can't have more than 20 files."

    removing = Server.attachments.remove(figures, sam.send(Server.attachments.list(figures))[0].id)
    expect lena.refusal(removing) == "Only the person who attached a file can remove it."
    sam.submit(figures)
    expect sam.refusal(removing) == "This has already been submitted."
    expect sam.refusal(attaching(figures, "more.csv", "3")) == "This has already been submitted."
  })
}

test "files that are dropped on a part go up with its result" with scenarios, test_tabs {
  play(() => {
    Line { lena, sam, figures, .. } = calendar_line()
    tab = sam.open(figures)
    for name in ["north.csv", "draft.csv"] { tab.add_file(name, "text/csv", "1,2") }
    tab.drop_files(css(".drop-zone"), ["north.csv", "draft.csv"])
    tab.click("Remove draft.csv")
    tab.click(css("dialog button", text: "Remove"))

    sam.submit(figures)
    lenas = lena.open(figures)
    expect lenas.texts(css(".files a")) == ["north.csv"]
    expect lena.client.get(lenas.attribute(css(".files a"), "href") else "").body == "1,2"
    expect lenas.count(css(".files button, .drop-zone")) == 0
  })
}
