// Mower 1 is worth $500 when a scene begins, and loses $1 a day.
import test_tabs { BrowserTab, css }
import server/scenarios { becomes_true, wait }
import ./account { signed_in }
import ./firm { Firm }
import ./main { play }
import ./reports

with scenarios, test_tabs

fn lane(tab: BrowserTab, title: Str) -> List<Text> {
  tab.texts(css("[aria-label='{title}'] h2 .badge, [aria-label='{title}'] .typed"))
}

test "a new owner is shown where to begin" {
  play(() => {
    tab = signed_in("owner").open_tab("/")
    expect tab.address() == "/desk" and tab.is_visible("Set up your desk")
    expect tab.is_visible("There are no open requests.")
  })
}

test "each open request is in the lane for its next step, with stopped machines first" {
  play(() => {
    firm = Firm()
    _ = (firm.repaired(40, 40), firm.report("Rattles"))
    for trouble in ["Dead", "Seized"] {
      _ = firm.worker.send(Server.reports.add(firm.mower, trouble, true))
    }

    firm.send_back(firm.estimated(700, "Leaks"))
    other = Firm { ..firm, mower: firm.add_mower("Mower 2") }
    _ = (other.estimated(20, "Dull"), firm.estimated(900, "Smokes"))
    firm.start(firm.estimated(60, "Flat"))
    firm.approve(firm.estimated(800, "Knocks"))

    tab = firm.owner.open_tab("/desk")
    expect tab.is_visible("8 open requests, 1 machine out of action")
    expect lane(tab, "To estimate") == ["4", "Dead", "Seized", "Rattles", "Leaks"]
    expect lane(tab, "Ready to start") == ["2", "Dull", "Knocks"]
    expect lane(tab, "Under way") == ["1", "Flat"]
    expect tab.texts(css(".lane .amount")) == ["$700", "$20", "$800", "$60"]
    expect tab.texts(css(".waiting .typed, .waiting strong"))
      == ["$900", "Smokes", "$500", "$1,800"]
  })
}

test "a request reaches the owner's open desk when another repair uses up its room" {
  play(() => {
    firm = Firm()
    (first, _) = (firm.estimated(300, "Leaks"), firm.estimated(300, "Smokes"))
    tab = firm.owner.open_tab("/desk")
    expect tab.count(css(".waiting")) == 0
    firm.start(first)
    expect becomes_true(15s, () => tab.texts(css(".waiting .typed")) == ["Smokes"])
  })
}

test "a repair that cost more than its estimate is listed for 30 days" {
  play(() => {
    firm = Firm()
    _ = (firm.repaired(50, 50), firm.repaired(50, 40), firm.repaired(100, 650))
    firm.add_bill(30, "2027-03-01")
    tab = firm.owner.open_tab("/desk")
    expect tab.texts(css(".overruns small, .overruns .badge"))
      == ["Estimated at $100, and cost $650 on Mar 1", "$550 over"]

    tab.close()
    wait(24h * 29)
    other = Firm { ..firm, mower: firm.add_mower("Mower 2") }
    _ = other.repaired(10, 15)
    expect firm.owner.send(Server.desk.overview()).overruns.map(it => it.cost) == [15, 650]
    wait(24h)
    owner = signed_in("owner")  // A session lasts 30 days too.
    expect owner.send(Server.desk.overview()).overruns.map(it => it.cost) == [15]
  })
}
