// Scenes run the real main on a simulated network, disk and clock.
import test_tabs { css, open_tab }
import server/scenarios
import ./account { joined }  // so that stet eval has it

// Starts the server and runs a scene. It begins on 2027-03-01, at about 3 a.m. in Chicago.
pub fn play(scene: fn()) { play_in("America/Chicago", scene) }

// `files` is what the disk starts with.
pub fn play_in(time_zone: Str, files: [(Str, [u8])] = [], scene: fn()) {
  settings: [Str] = [
    "ADMIN_EMAIL=owner@example.com",
    "ADMIN_PASSWORD=a-password",
    "SMTP={scenarios.mail_relay_address("smtp")}",
    "TIME_ZONE={time_zone}",
    "MAIL_FROM=app@example.com",
    "SITE_URL=https://app.example",
  ]

  scenarios.run(main, settings: settings, files: files, scene)
}

test "a server with no settings starts, and says how to add its owner" with scenarios, test_tabs {
  scenarios.run(main, () => {
    expect open_tab("/").has_text(css("body"), "This desk has no owner yet.")
  })
}
