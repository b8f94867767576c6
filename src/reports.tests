import test_tabs { css, open_tab }
import server/scenarios { anonymous, becomes_true, kill, start, wait }
import ./account { joined, sign_in_by_form }
import ./firm { Firm, mower_details }
import ./main { play }
import ./screens { outlook_lines }

test "a new worker has no machines, and a sign-out clears every tab" with scenarios, test_tabs {
  play(() => {
    tab = open_tab("/")
    _ = joined("ann")
    sign_in_by_form(tab, "ann", "a-password")
    expect tab.has_text(css(".empty"), "Report trouble with a machine")
    open_tab("/").click("Sign out")
    expect tab.is_visible("Sign in") and not tab.is_visible("Your machines")
  })
}

test "a worker reports trouble, after two mistakes, and withdraws it" with scenarios, test_tabs {
  play(() => {
    tab = Firm().worker.open_tab("/")
    tab.click(css("main a", text: "Report trouble"))
    tab.type("Which machine?", "Tractor")
    tab.type("What's wrong?", " ")
    tab.click("Send report")
    expect tab.is_visible("Choose a machine from the list.")
    expect tab.is_visible("Say what's wrong, in up to 500 characters.")

    tab.type("Which machine?", "toro")
    tab.click("Mower 1 · Toro 30")
    tab.type("What's wrong?", "It stalls")
    tab.click("Send report")
    expect tab.texts(css("article h2, .outlook strong, .typed"))
      == ["Mower 1", "Not known yet", "It stalls"]

    tab.click("Withdraw It stalls")
    tab.click("Withdraw it")
    expect tab.count(css("article")) == 0
  })
}

test "a report is saved once, whatever the network does" with scenarios, test_tabs {
  play(() => {
    firm = Firm()
    tab = firm.worker.open_tab("/report?machine={firm.machine_id}")
    tab.type("What's wrong?", "It stalls")
    tab.set_network(each(:lost_request(1), :lost_reply(1), :repeat(5s)))
    tab.click("Send report")
    wait(45s)
    kill()
    start([])
    expect firm.worker.send(Server.reports.mine())[0].reports.size == 1
  })
}

test "reports are grouped by machine, with the latest first" with scenarios {
  play(() => {
    firm = Firm()
    other = firm.with_mower("Mower 2")
    _ = (firm.report("Stalls"), other.report("Smokes"), firm.report("Leaks"))
    own = firm.worker.send(Server.reports.mine())
    expect own.map(machine => machine.tag.name) == ["Mower 1", "Mower 2"]
    expect own[0].reports.map(report => report.trouble) == ["Leaks", "Stalls"]
  })
}

test "nobody else sees a worker's report as theirs, or withdraws it" with scenarios {
  play(() => {
    firm = Firm()
    id = firm.report()
    for other in [joined("bo"), copy firm.mechanic] {
      expect other.send(Server.reports.mine()).is_empty()
      expect other.send(Server.reports.withdraw(id)) fails e and e.kind is :not_found
    }

    expect anonymous().send(Server.reports.add(firm.machine_id, "Stalls", false)) fails e
      and e.kind is :signed_out
  })
}

test "a worker's open page follows their machine, and is never sent a figure"
    with scenarios, test_tabs {
  play(() => {
    firm = Firm()
    _ = firm.repaired(10, 10)
    id = firm.estimated(777.25, "It smokes")
    tab = firm.worker.open_tab("/")
    expect tab.texts(css(".outlook strong, .typed")) == ["Not known yet", "It smokes"]
    expect not tab.is_visible("Withdraw It smokes")

    firm.approve(id)
    firm.start(id)
    expect becomes_true(15s, () => tab.is_visible("Coming back"))
    firm.finish(id, 777.25)
    expect becomes_true(15s, () => tab.is_visible("Back in service"))
    expect tab.received_text().contains("It smokes") and not tab.received_text().contains("777.25")
  })
}

test "a report was made just now for its first minute, on each screen" with scenarios, test_tabs {
  play(() => {
    firm = Firm()
    id = firm.report()
    tab = match each(0..3) {
      0 => firm.worker.open_tab("/")
      1 => firm.mechanic.open_tab("/desk")
      else => firm.mechanic.open_tab("/requests/{id}")
    }

    wait(50s)
    expect tab.texts(css("time")) == ["just now"]
    expect becomes_true(15s, () => tab.texts(css("time")) != ["just now"])
    expect tab.texts(css("time")) == ["1 minute ago"]
    wait(2m)
    expect tab.texts(css("time")) == ["3 minutes ago"]
  })
}

test "a worker who reported a machine follows its replacement, and nobody else is told of it"
    with scenarios, test_tabs {
  play(() => {
    firm = Firm()
    _ = firm.estimated(320)
    firm.quote()
    firm.replace()
    kill()
    start([])
    (tab, ana) = (firm.worker.open_tab("/"), joined("ana"))
    expect outlook_lines(tab) == ["Not coming back", "A replacement is on order"]
    expect ana.send(Server.reports.mine()).is_empty()

    firm.owner.send(firm.canceling())
    expect becomes_true(
      15s,
      () => outlook_lines(tab) == ["Not coming back", "It has been retired."],
    )
    firm.replace()
    successor = firm.with_machine(firm.owner.send(firm.arriving("Mower 1")))
    expect becomes_true(15s, () => outlook_lines(tab) == ["Not coming back", "Replaced by Mower 1"])
    successor.update(mower_details("Mower 7"))
    expect becomes_true(15s, () => outlook_lines(tab) == ["Not coming back", "Replaced by Mower 7"])
    expect ana.send(Server.reports.mine()).is_empty()

    _ = successor.report()
    expect becomes_true(15s, () => tab.texts(css("article h2")) == ["Mower 7", "Mower 1"])
  })
}

test "a withdrawn report brings no news of a replacement, and the news outlasts its retirement"
    with scenarios, test_tabs {
  play(() => {
    (firm, ana) = (Firm(), joined("ana"))
    _ = firm.report()
    hers = ana.send(Server.reports.add(firm.machine_id, "It smokes", false))
    ana.send(Server.reports.withdraw(hers))
    firm.quote()
    firm.replace()
    expect ana.send(Server.reports.mine()).is_empty()

    firm.with_machine(firm.owner.send(firm.arriving("Mower 7"))).retire()
    tab = firm.worker.open_tab("/")
    expect tab.texts(css("article h2")) == ["Mower 1"]
    expect outlook_lines(tab) == ["Not coming back", "Replaced by Mower 7"]
    expect ana.send(Server.reports.mine()).is_empty()
  })
}
