// Mower 1 is worth $500 when a scene begins, and loses $1 a day.
import test_tabs { css }
import server/scenarios { becomes_true, checkpoint }
import ../share/worth { day }
import ./firm { Firm, mails_to, mower_details }
import ./machines
import ./main { play }
import ./orders { Proposal }
import ./races { is_saved, race }
import ./reports

with scenarios

test "retiring a machine closes each of its open requests, and no others" {
  play(() => {
    firm = Firm()
    done = firm.repaired(50, 60)
    elsewhere = firm.with_mower("Mower 2").report()
    ids = [firm.report(), firm.estimated(900), firm.estimated(800), firm.estimated(100)]
    firm.start(ids[3])
    firm.approve(ids[2])
    firm.retire()

    for id in ids { expect firm.case(id).status is :retired }
    expect firm.case(done).status is :finished and firm.case(elsewhere).status is :needs_estimate
    expect firm.case(done).balance.costs() == 60
    expect firm.outlook() is :not_coming_back
    expect firm.start(ids[2]) fails e and e.message.contains("has been retired")
  })
}

test "a retired machine can't be reported or changed, and its name is free again" {
  play(() => {
    firm = Firm()
    firm.retire()
    expect firm.worker.send(Server.machines.in_service()).is_empty()
    expect firm.report() fails e and e.message == "Mower 1 has been retired."
    expect firm.retire() fails e and e.message == "Mower 1 has been retired."
    expect firm.update(mower_details("Mower 2")) fails e
      and e.message == "Mower 1 has been retired."
    _ = firm.add_mower("Mower 1")
  })
}

test "only the owner retires a machine, and only with the requests that they saw" {
  play(() => {
    firm = Firm()
    id = firm.estimated(100)
    retiring = Server.retirements.retire(firm.retirement(), [])
    for person in [copy firm.mechanic, copy firm.worker] {
      expect person.send(retiring) fails e and e.message == "Only the owner can retire a machine."
    }

    firm.start(id)
    expect firm.owner.send(retiring) fails e and e.message.contains("requests have changed")
  })
}

test "a crash never leaves a machine half retired" {
  set_time_limit(5m)
  play(() => {
    firm = Firm()
    ids = [firm.report(), firm.estimated(100), firm.estimated(900)]
    firm.start(ids[1])
    retiring = Server.retirements.retire(firm.retirement(), firm.spending(70))
    _ = simulate(() => firm.owner.post_call(retiring))
    closed = ids.count(id => firm.case(id).status is :retired)
    expect closed == (if firm.outlook() is :not_coming_back { 3 } else { 0 })
    expect firm.balance().billed.units == (if closed == 3 { 7000 } else { 0 })
  })
}

test "of a report and a retirement that race, just one is saved" {
  play(() => {
    firm = Firm()
    retiring = Server.retirements.retire(firm.retirement(), [])
    reporting = Server.reports.add(firm.machine_id, "It stalls", false)
    replies = race([firm.owner.new_call(retiring), firm.worker.new_call(reporting)])
    expect replies.count(is_saved) == 1
  })
}

// ## Work cut short

// A, B and C have started, A has been stopped by a new estimate, and D hasn't started.
fn four_requests(firm: Firm) -> List<Text> {
  ids = [firm.estimated(200, "A"), firm.estimated(100, "B"), firm.estimated(50, "C")]
  for id in ids { firm.start(id) }
  firm.estimate(ids[0], 900, work: "New engine")
  ids + [firm.estimated(10, "D")]
}

test "retiring and replacing ask what was spent on each begun repair, and bill it as no overrun"
    with test_tabs {
  play(() => {
    firm = Firm()
    ids = four_requests(firm)
    firm.quote()
    verb = each("Retire", "Replace")
    _ = mails_to("owner", checkpoint())
    (since, tab) = (checkpoint(), firm.owner.open_tab("/machines/{firm.machine_id}"))
    tab.click("{verb} it")
    asked = [
      "Spent on “New engine”, estimated at $900, for “A”",
      "Spent on “New carburetor”, estimated at $100, for “B”",
      "Spent on “New carburetor”, estimated at $50, for “C”",
    ]
    expect tab.count(css("dialog label")) == 3
    tab.type(asked[0], "180")
    tab.type(asked[2], "0")
    tab.click("{verb} Mower 1")
    expect tab.count(css("dialog .field-error")) == 1
    expect firm.outlook() is :undecided and firm.balance().billed == 0

    tab.type(asked[1], "450")
    tab.click("{verb} Mower 1")
    expect tab.count(css("dialog")) == 0 and tab.texts(css(".stats dd:first-of-type"))[2] == "$630"
    bills = firm.file().bills.sorted_by(bill => bill.id[..])
    expect bills.map(bill => bill.id) == ids[..3]
    expect bills.map(bill => bill.details.amount) == [180, 450, 0]
    expect bills.map(bill => bill.details.work)
      == ["New engine", "New carburetor", "New carburetor"]
    expect bills.all(bill => bill.details.paid_on == day("2027-03-01"))
    for id in ids { expect firm.case(id).status is :retired }
    expect firm.desk().overruns.is_empty()
    expect mails_to("owner", since).is_empty()
    expect firm.orders().size == (if verb == "Replace" { 1 } else { 0 })

    tab.visit("/requests/{ids[1]}")
    expect tab.texts(css(".next-step .alert")) == ["$450 was spent before it was cut short."]
    expect tab.texts(css(".history p"))[0]
      == "Owner (owner) recorded $450 as spent on “New carburetor”, which was cut short"
  })
}

test "retiring and replacing are refused if an amount is left out, repeated or for another request" {
  play(() => {
    firm = Firm()
    ids = four_requests(firm)
    firm.quote()
    before = firm.file()
    proposal = Seen.of(Proposal { retirement: before.retirement, quote: firm.shown_quote().value })
    wrong_rows: List<List<Int>> = [[], [0, 2], [0, 2, 2], [0, 2, 3], [0, 1, 2, 2], [0, 1, 2, 3]]
    for rows in wrong_rows {
      spent = rows.map(row => Spent { request_id: ids[row], amount: 5 })
      expect firm.owner.send(Server.retirements.retire(firm.retirement(), spent)) fails e
        and e.kind is :invalid
      expect firm.owner.send(Server.orders.place(proposal, spent)) fails e and e.kind is :invalid
    }

    expect firm.file() == before
  })
}

test "typed amounts stay with their repairs when another is finished meanwhile" with test_tabs {
  play(() => {
    firm = Firm()
    (first, second) = (firm.estimated(100, "A"), firm.estimated(50, "B"))
    for id in [first, second] { firm.start(id) }
    tab = firm.owner.open_tab("/machines/{firm.machine_id}")
    tab.click("Retire it")
    tab.type("Spent on “New carburetor”, estimated at $100, for “A”", "11")
    tab.type("Spent on “New carburetor”, estimated at $50, for “B”", "22")
    firm.finish(first, 100)
    expect becomes_true(15s, () => tab.count(css("dialog label")) == 1)
    tab.click("Retire Mower 1")
    expect tab.has_text(css("dialog .form-error"), "changed") and firm.file().retired_at is none
    tab.click("Retire Mower 1")
    expect tab.is_visible("Mower 1 is retired.") and firm.balance().billed == 122
  })
}
