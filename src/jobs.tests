// A request's screen. Mower 1 is worth $500 when a scene begins, and loses $1 a day.
import test_tabs { BrowserTab, css }
import server/scenarios { becomes_true, checkpoint, wait }
import ./firm { Firm, mails_to }
import ./main { play, play_in }
import ./reports
import ./repairs
import ./screens { width }

with scenarios, test_tabs

const back_in_service =
  "This is the last open request for Mower 1, so workers will be told that it's back in service."

// What the bars are labeled with, from the finding at the top to the legend.
fn figures(tab: BrowserTab) -> List<Text> {
  tab.texts(css(".outlook strong, .bar-label strong, .weighing .key"))
}

// The widths of the value, the bills, the repairs under way and the estimate.
fn widths(tab: BrowserTab) -> List<Text> {
  ["value", "billed", "under-way", "estimate"].map(series => width(tab, ".segment.{series}"))
}

test "the mechanic estimates a repair, starts it and enters the real cost" {
  play(() => {
    firm = Firm()
    firm.add_bill(200, "2026-11-05")
    firm.start(firm.estimated(50, "Flat tire"))
    tab = firm.mechanic.open_tab("/requests/{firm.report()}")
    expect figures(tab)
      == ["Worth fixing for up to $250", "$500", "$250", "Billed $200", "Under way $50"]
    expect tab.texts(css(".jobs a, .jobs small, .jobs .badge"))
      == ["Flat tire", "Estimated at $50", "Under way"]

    tab.type("Parts and labor", "125")
    tab.type("Work to be done", "New belt")
    tab.click("Save the estimate")
    weighed: List<Text> = [
      "Still worth fixing", "$500", "$375", "Billed $200", "Under way $50", "This estimate $125",
    ]
    expect figures(tab) == weighed and tab.has_text(css(".outlook"), "with $125 to spare")

    tab.click("Start the repair")
    expect figures(tab) == weighed and widths(tab) == ["100%", "40%", "10%", "25%"]
    expect tab.attribute(css(".unbilled"), "y2") == "75%"  // $375 of $1,500

    tab.type("Real cost", "140.50")
    tab.click("Finish the repair")
    expect tab.is_visible("The real cost was $140.50, which is $15.50 more.")
    expect tab.count(css(".next-step button")) == 0
    expect tab.attribute(css(".unbilled"), "y2") == "73.97%"  // $390.50, with the flat tire
    expect tab.texts(css(".history p"))[0] == "mo (mechanic) finished the repair for $140.50"
  })
}

test "the bars follow an estimate as it's typed, and go back if it's canceled" {
  play(() => {
    firm = Firm()
    firm.add_bill(200, "2026-11-05")
    tab = firm.mechanic.open_tab("/requests/{firm.estimated(100)}")
    tab.click("Revise the estimate")
    tab.type("Parts and labor", "300")
    expect figures(tab)[0] == "Still worth fixing" and tab.count(css(".excess")) == 0

    tab.type("Parts and labor", "600")
    expect tab.is_visible("Repairs come out $300 higher than the machine is worth.")
    expect widths(tab) == ["62.5%", "25%", "0%", "75%"] and width(tab, ".excess") == "37.5%"

    tab.type("Parts and labor", "-5")
    tab.click("Save the estimate")
    expect tab.is_visible("Enter an amount from $0 to $1,000,000.")
    tab.type("Parts and labor", "600")
    tab.click("Cancel")
    expect figures(tab)
      == ["Still worth fixing", "$500", "$300", "Billed $200", "This estimate $100"]
  })
}

test "a stopped repair is drawn once, on its own screen and on the others'" {
  play(() => {
    firm = Firm()
    (stopped, other) = (firm.estimated(300), firm.estimated(250))
    firm.start(stopped)
    firm.estimate(stopped, 400)
    tab = firm.mechanic.open_tab("/requests/{stopped}")
    expect figures(tab) == ["Still worth fixing", "$500", "$400", "Billed $0", "This estimate $400"]
    expect tab.has_text(css(".next-step"), "This repair was stopped partway.")
    expect tab.texts(css(".next-step button")) == ["Start the repair", "Revise the estimate"]

    office = firm.owner.open_tab("/requests/{other}")
    expect figures(office)[1..]
      == ["$500", "$550", "Billed $0", "Under way $300", "This estimate $250"]
    office.click("Retire it")
    expect office.has_text(css("dialog"), "This closes its 2 open requests, including 1 under way.")
    office.type("Spent on “New carburetor”, estimated at $400, for “It stalls”", "0")
    office.click("Retire Mower 1")
    expect firm.case(stopped).status is :retired and firm.balance().begun == 0
  })
}

test "approved money is drawn on every screen, apart from what's under way" {
  play(() => {
    firm = Firm()
    (stopped, other) = (firm.estimated(100), firm.estimated(250))
    firm.start(stopped)
    firm.start(firm.estimated(150))
    firm.estimate(stopped, 600)
    firm.approve(stopped)
    tab = firm.mechanic.open_tab("/requests/{other}")
    expect figures(tab)[1..]
      == ["$500", "$1,000", "Billed $0", "Under way $150", "Approved $600", "This estimate $250"]
    expect widths(tab) == ["50%", "0%", "15%", "25%"] and width(tab, ".segment.approved") == "60%"
    expect tab.attribute(css(".unbilled"), "y2") == "33.33%"  // $1,000 of $1,500

    tab.visit("/requests/{stopped}")
    expect figures(tab)[1..]
      == ["$500", "$750", "Billed $0", "Under way $150", "This estimate $600"]

    tab.visit("/machines/{firm.machine_id}")
    expect tab.texts(css(".stats div:nth-child(3) dd"))
      == ["$750", "$150 of that is under way", "$600 of that is approved to start"]
    expect tab.attribute(css(".unbilled"), "y2") == "50%"

    tab.visit("/machines")
    expect tab.texts(css("tbody td"))[3..] == ["$500", "$750", "150%"]
  })
}

test "a machine that's already over its value says so before there's an estimate" {
  play(() => {
    firm = Firm()
    firm.add_bill(530, "2026-11-05")
    tab = firm.mechanic.open_tab("/requests/{firm.report()}")
    expect tab.texts(css(".tone-bad strong")) == ["Already $30 over its value"]
    expect tab.count(css(".tone-good")) == 0
  })
}

test "an amount with a comma is drawn just as it's saved" {
  play(() => {
    firm = Firm()
    id = firm.report()
    tab = firm.mechanic.open_tab("/requests/{id}")
    tab.type("Parts and labor", "1,450")
    expect tab.is_visible("Repairs come out $950 higher than the machine is worth.")
    tab.type("Work to be done", "New pump")
    tab.click("Save the estimate")
    expect firm.case(id).estimate?.amount == 1450
  })
}

test "the mechanic gets a Start button once the owner approves" {
  play(() => {
    firm = Firm()
    id = firm.estimated(600)
    tab = firm.mechanic.open_tab("/requests/{id}")
    expect tab.texts(css(".next-step button")) == ["Revise the estimate"]
    firm.approve(id)
    expect becomes_true(15s, () => tab.is_visible("Start the repair"))
    tab.set_network(:lost_reply(1))
    tab.click("Start the repair")
    expect becomes_true(45s, () => tab.is_visible("The repair is under way."))
  })
}

test "a Start button that was left overnight says why it no longer works" {
  // The hourly job doesn't run at midnight here, so the page is still yesterday's just after it.
  play_in("Asia/Kolkata", () => {
    firm = Firm()
    wait(9h + 10m)  // It's now about 11:40 p.m.
    tab = firm.mechanic.open_tab("/requests/{firm.estimated(500)}")
    wait(20m)
    tab.click("Start the repair")
    expect tab.has_text(css("body"), "so it needs the owner's approval")
    expect tab.texts(css(".trouble .badge")) == ["With the owner"]
  })
}

test "the mechanic closes a request, with a reason" {
  play(() => {
    firm = Firm()
    tab = firm.mechanic.open_tab("/requests/{firm.report()}")
    tab.click("Close with no repair")
    tab.type("Why?", "No fuel")
    tab.click("Close the request")
    expect tab.texts(css(".history p"))[0]
      == "mo (mechanic) closed the request with no repair: “No fuel”"
    expect tab.count(css("dialog")) == 0
  })
}

// ## Finishing with something still wrong

test "a repair that's given up leaves the machine on the desk, and the worker waiting" {
  play(() => {
    firm = Firm()
    (since, id) = (checkpoint(), firm.report("Dead", is_down: true))
    firm.estimate(id, 300)
    firm.start(id)
    firm.estimate(id, 900)
    expect mails_to("owner", since).size == 1
    tab = firm.mechanic.open_tab("/requests/{id}")
    expect tab.has_text(css(".next-step"), "Say what's left to fix under “Still wrong”")

    firm.estimate(id, 40)
    firm.start(id)
    tab.reload()
    tab.type("Real cost", "40")
    tab.type("Still wrong", "Crankshaft is bent")
    tab.click("Finish the repair")
    expect firm.case(id).status is :finished
    expect firm.file().bills.map(bill => bill.details.amount) == [40]
    expect mails_to("owner", since).size == 1

    tab.click("Desk")
    expect tab.texts(css("[aria-label='To estimate'] .job-card :is(.typed, .muted, .badge)"))
      == ["Crankshaft is bent", "mo, 1 minute ago", "Can't be used"]
    phone = firm.worker.open_tab("/")
    expect phone.is_visible("Not known yet") and not phone.received_text().contains("Crankshaft")

    rest = copy firm.file().jobs[0].id
    firm.estimate(rest, 460)
    expect firm.case(rest).status is :within_value
    firm.estimate(rest, 460.01)
    expect firm.case(rest).status is :with_owner
  })
}

fn warnings(tab: BrowserTab) -> List<Text> { tab.texts(css(".next-step form .alert")) }

test "finishing a machine's last open request warns of what workers will read, while it's true" {
  play(() => {
    firm = Firm()
    _ = firm.mechanic.send(Server.reports.add(firm.add_mower("Mower 2"), "It leaks", false))
    (id, other) = (firm.estimated(100), firm.report("It smokes"))
    firm.start(id)
    tab = firm.mechanic.open_tab("/requests/{id}")
    expect tab.is_visible("Still wrong") and warnings(tab).is_empty()
    firm.worker.send(Server.reports.withdraw(other))
    expect becomes_true(15s, () => warnings(tab) == [back_in_service])

    tab.type("Still wrong", "It rattles")
    expect warnings(tab).is_empty()
    wait(5s)
    tab.reload()
    expect tab.value("Still wrong") == "It rattles" and warnings(tab).is_empty()

    tab.type("Still wrong", each("", "   ", " \n\u{a0}\u{200b}", " ".repeat(501)))
    expect warnings(tab) == [back_in_service]
    tab.type("Real cost", "100")
    tab.click("Finish the repair")
    expect firm.file().jobs.is_empty() and firm.worker.open_tab("/").is_visible("Back in service")
  })
}

test "what's still wrong has a report's limit" {
  play(() => {
    firm = Firm()
    id = firm.estimated(100)
    firm.start(id)
    tab = firm.owner.open_tab("/requests/{id}")
    tab.type("Real cost", "100")
    tab.type("Still wrong", "é".repeat(501))
    tab.click("Finish the repair")
    expect tab.is_visible("Say what's wrong, in up to 500 characters.")
    expect firm.case(id).status is :under_way

    tab.type("Still wrong", "é".repeat(500))
    tab.click("Finish the repair")
    expect firm.file().jobs.map(job => (copy job.trouble, copy job.reporter, job.is_down))
      == [("é".repeat(500), Text("Owner"), false)]
  })
}

// ## The owner's decisions

test "only the owner closes a request that's with them or sent back, and is warned first" {
  play(() => {
    firm = Firm()
    id = firm.report("It won't start", is_down: true)
    firm.estimate(id, 900)
    if each(false, true) { firm.send_back(id) }
    expect firm.mechanic.send(Server.repairs.dismiss(firm.seen(id), "It's fine")) fails e
      and e.kind is :forbidden
    shop = firm.mechanic.open_tab("/requests/{id}")
    expect shop.texts(css(".next-step button")) == ["Revise the estimate"]
    phone = firm.worker.open_tab("/")
    expect phone.is_visible("Not known yet")

    office = firm.owner.open_tab("/requests/{id}")
    office.click("Close with no repair")
    expect office.texts(css("dialog .alert")) == [back_in_service]
    office.type("Why?", "It was out of fuel")
    office.click("Close the request")
    expect becomes_true(15s, () => phone.is_visible("Back in service"))
  })
}

test "closing warns the mechanic too, once no other request for that machine is open" {
  play(() => {
    firm = Firm()
    _ = firm.with_mower("Mower 2").report()
    (id, other) = (firm.report(), firm.report("It smokes"))
    tab = firm.mechanic.open_tab("/requests/{id}")
    tab.click("Close with no repair")
    expect tab.count(css("dialog")) == 1 and tab.count(css("dialog .alert")) == 0
    firm.worker.send(Server.reports.withdraw(other))
    expect becomes_true(15s, () => tab.texts(css("dialog .alert")) == [back_in_service])
  })
}

test "Approve is stopped once if the estimate changes while the owner has it open" {
  play(() => {
    firm = Firm()
    id = firm.estimated(600)
    tab = firm.owner.open_tab("/requests/{id}")
    expect tab.is_visible("Fix it: approve $600")
    firm.estimate(id, 6000)
    expect becomes_true(15s, () => tab.is_visible("Fix it: approve $6,000"))
    tab.click("Fix it: approve $6,000")
    expect tab.has_text(css("body"), "has changed since") and firm.case(id).status is :with_owner
    tab.click("Fix it: approve $6,000")
    expect firm.case(id).status is :approved
  })
}

test "an approval that's overtaken on the way by a higher estimate is refused" {
  play(() => {
    firm = Firm()
    id = firm.estimated(600)
    tab = firm.owner.open_tab("/requests/{id}")
    tab.set_network(:late_request(2s))
    tab.click("Fix it: approve $600")
    firm.estimate(id, 6000)
    expect becomes_true(10s, () => tab.has_text(css("body"), "The figures have changed"))
    expect firm.case(id).status is :with_owner
  })
}

test "the owner sends an estimate back, and the mechanic reads why" {
  play(() => {
    firm = Firm()
    address: Text = "/requests/{firm.estimated(600)}"
    office = firm.owner.open_tab(address)
    office.click("Send it back")
    office.type("Why?", "Try a used engine")
    office.click("Send it back to the shop")
    expect firm.mechanic.open_tab(address).is_visible("“Try a used engine”")
  })
}

test "an estimate that follows a send-back is on the owner's desk, and its page says why" {
  play(() => {
    firm = Firm()
    (id, other) = (firm.estimated(300), firm.estimated(600, "It smokes"))
    firm.send_back(id)
    firm.estimate(id, 300)
    tab = firm.owner.open_tab("/desk")
    expect tab.texts(css(".with-owner .typed, .with-owner .job-card > small"))
      == ["It stalls", "An earlier estimate was sent back.", "It smokes"]
    tab.visit("/requests/{other}")
    expect tab.count(css(".next-step .alert")) == 0

    tab.visit("/requests/{id}")
    expect tab.texts(css(".trouble .badge, .next-step .alert")) == [
      "With the owner",
      "An earlier estimate was sent back, so this one needs the owner, whatever its amount.",
    ]
    tab.click("Fix it: approve $300")
    expect tab.texts(css(".trouble .badge, .next-step .alert")) == ["Approved"]
  })
}

test "the owner is told what retiring will close, and the worker sees the result" {
  play(() => {
    firm = Firm()
    firm.start(firm.estimated(50))
    office = firm.owner.open_tab("/requests/{firm.estimated(600)}")
    phone = firm.worker.open_tab("/")
    office.click("Retire it")
    expect office.has_text(css("dialog"), "This closes its 2 open requests, including 1 under way.")
    office.click("Cancel")
    expect firm.outlook() is :undecided

    office.click("Retire it")
    office.type("Spent on “New carburetor”, estimated at $50, for “It stalls”", "20")
    office.click("Retire Mower 1")
    expect office.texts(css(".badge")) == ["Machine retired"]
    expect becomes_true(15s, () => phone.is_visible("Not coming back"))
  })
}
