// Scenes run the real main on a simulated network, disk and clock.
import test_tabs { css, open_tab }
import server/scenarios { checkpoint, wait }
import ./account { joined, sign_in_by_form }  // `joined` is so that stet eval has it.
import ./firm { mails_to }
import ./screens { outlook_lines }

// Starts the server and runs a scene. It begins on 2027-03-01, at about 3 a.m. in Chicago.
pub fn play(scene: fn()) { play_in("America/Chicago", scene) }

// `files` is what the disk starts with.
pub fn play_in(time_zone: Str, files: [(Str, [u8])] = [], scene: fn()) {
  settings: [Str] = [
    "ADMIN_EMAIL=owner@example.com",
    "ADMIN_PASSWORD=a-password",
    "SMTP={scenarios.mail_relay_address("smtp")}",
    "TIME_ZONE={time_zone}",
    "MAIL_FROM=app@example.com",
    "SITE_URL=https://app.example",
  ]

  scenarios.run(main, settings: settings, files: files, scene)
}

test "a server with no settings starts, and says how to add its owner" with scenarios, test_tabs {
  scenarios.run(main, () => {
    expect open_tab("/").has_text(css("body"), "This desk has no owner yet.")
  })
}

test "README.md's example gives the figures that it shows, on any day" with scenarios, test_tabs {
  set_time_limit(2m)
  play(() => {
    wait(24h * each(0, 1000), jumps: 4)
    (tab, since) = (open_tab("/"), checkpoint())
    sign_in_by_form(tab, "owner", "a-password")
    tab.click("Add a machine")
    tab.type("Name", "Mower 1")
    tab.type("Purchase price", "1200")
    tab.type("Bought on", "2020-04-01")
    tab.type("Expected life in years", "5")
    tab.click("Add machine")
    expect tab.texts(css(".stats dd:first-of-type"))[..3] == ["$1,200", "$0", "$0"]

    tab.click("Report trouble")
    tab.type("What's wrong?", "It stalls")
    tab.click("Send report")
    tab.click("Desk")
    tab.click(css("[aria-label='To estimate'] .job-card"))
    tab.type("Parts and labor", "180")
    tab.type("Work to be done", "New carburetor")
    tab.click("Save the estimate")
    expect tab.is_visible("With the owner") and not tab.is_visible("Start the repair")
    expect outlook_lines(tab) == [
      "Fixing it has stopped making sense",
      "Repairs come out $180 higher than the machine is worth.",
    ]
    expect mails_to("owner", since).map(lines => lines[..2].join(" "))
      == ["Mower 1 is worth $0. An estimate of $180 takes its past year's repairs to $180."]

    tab.click("Fix it: approve $180")
    expect tab.is_visible("Approved")
    tab.click("Start the repair")
    tab.type("Real cost", "165")
    tab.click("Finish the repair")
    tab.click("See the machine")
    expect tab.texts(css(".stats div:nth-child(3) > *")) == ["Past year's repairs", "$165"]
  })
}
