// The example in README.md, press by press. Change the two together.
import test_tabs { BrowserTab, open_tab }
import server/scenarios { checkpoint }
import /src/account { mailed_code, sign_in_by_form }
import /src/main { play }
import /src/team { skip_days }
import ./steps { fill_in, preview }

fn switch_to(tab: BrowserTab, name: Str) {
  tab.click("Account")
  tab.click("Sign out")
  sign_in_by_form(tab, name, "a-password")
}

fn submit(tab: BrowserTab, title: Str) {
  for button in ["My desk", title, "Submit result"] { tab.click(button) }
  tab.type("What are you handing in?", "Done.")
  tab.click("Submit")
}

fn accept(tab: BrowserTab, title: Str) {
  for button in ["My desk", title, "Accept", "Accept it"] { tab.click(button) }
}

test "the example in README.md runs as shown, now and years from now" with scenarios, test_tabs {
  set_time_limit(2m)
  years = each(0, 1, 10)
  play(() => {
    skip_days(365 * years)
    (tab, since) = (open_tab("/"), checkpoint())
    sign_in_by_form(tab, "admin", "a-password")
    tab.click("People")
    for name in ["Marco", "Lena"] {
      tab.click("Invite someone")
      tab.type("Their name", name)
      tab.type("Their email", "{name.lower_ascii()}@example.com")
      tab.click("Invite")
    }

    for name in ["marco", "lena"] {
      tab.visit("/reset#{mailed_code(name, since)}")
      tab.type("Password", "a-password")
      tab.click("Set password")
      tab.click("Sign in with it")
    }

    sign_in_by_form(tab, "admin", "a-password")
    tab.click("Assign work")
    fill_in(tab, "Report", "Marco")
    tab.type("You need it by", "2038-03-26")
    tab.type("Your review days", "3")
    expect preview(tab).last() == "Due back on Tue, Mar 23, 2038"
    tab.click("Assign")

    switch_to(tab, "marco")
    for button in ["Report", "Hand down a part"] { tab.click(button) }
    fill_in(tab, "Budget", "Lena")
    tab.type("Your review days", "4")
    expect preview(tab).last() == "Due back on Wed, Mar 17, 2038"
    tab.click("Hand down")
    expect not tab.is_visible("Submit result")

    switch_to(tab, "lena")
    submit(tab, "Budget")
    switch_to(tab, "marco")
    accept(tab, "Budget")
    submit(tab, "Report")
    switch_to(tab, "admin")
    accept(tab, "Report")
    tab.click("All work")
    expect tab.is_visible("Finished")
  })
}
