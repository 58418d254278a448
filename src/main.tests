// Scenes run the real main on a simulated network, disk and clock. Those in screens/ use the page
// too.
import test_tabs { css, open_tab }
import server/scenarios
import ./account { signed_in }
import ./desk
import ./screens/office { busy_office }  // so that stet eval has it
import ./team { march }

// Starts the server and runs a scene.
pub fn play(scene: fn()) { play_in_zone("UTC0", scene) }

// Put any settings that the server needs here, as in "LIMIT=5".
pub fn play_in_zone(time_zone: Str, scene: fn()) {
  settings: [Str] = [
    "TZ={time_zone}",
    "ADMIN_EMAIL=admin@example.com",
    "ADMIN_PASSWORD=a-password",
    "SMTP={scenarios.mail_relay_address("smtp")}",
    "MAIL_FROM=app@example.com",
    "SITE_URL=https://app.example",
  ]

  scenarios.run(main, settings: settings, scene)
}

test "a server with no settings starts, and says how to add the first account"
    with scenarios, test_tabs {
  scenarios.run(main, () => { expect open_tab("/").has_text(css(".alert"), "ADMIN_EMAIL") })
}

test "today is the day in the server's time zone" with scenarios {
  play_in_zone("HST10", () => {
    // It's 09:00 on March 1 in UTC, so it's still February in Hawaii.
    expect signed_in("admin").send(Server.desk.mine()).today == march(1).day_number() - 1
  })
}
