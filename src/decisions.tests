// Mower 1 is worth $500 when a scene begins, and loses $1 a day.
import calls { Edit }
import tasks
import test_tabs { css }
import server/scenarios { becomes_true, checkpoint, wait }
import ../share/status { Status }
import ../share/worth { day }
import ./account { joined }
import ./firm { Firm, mails_to, mower_details }
import ./machines
import ./main { play }
import ./orders { Proposal }
import ./races { is_saved, race }
import ./reports
import ./repairs

with scenarios

test "only the owner approves an estimate or sends it back" {
  play(() => {
    firm = Firm()
    id = firm.estimated(600)
    for person in [copy firm.mechanic, copy firm.worker] {
      expect person.send(Server.decisions.approve(firm.shown(id))) fails e and e.kind is :forbidden
      expect person.send(Server.decisions.send_back(firm.shown(id), "No")) fails e
        and e.kind is :forbidden
    }

    firm.approve(id)
    expect firm.case(id).status is :approved
  })
}

test "a new estimate has no approval, whether it's higher, lower or the same" {
  play(() => {
    firm = Firm()
    id = firm.estimated(600)
    firm.approve(id)
    firm.estimate(id, each(900, 550, 600))
    expect firm.case(id).status is :with_owner
  })
}

test "the owner can't approve an estimate that they haven't been shown" {
  play(() => {
    firm = Firm()
    id = firm.estimated(600)
    shown = firm.shown(id)
    firm.estimate(id, each(6000, 600))
    expect firm.owner.send(Server.decisions.approve(shown)) fails e
      and e.message.contains("The figures have changed")
    expect firm.case(id).status is :with_owner
  })
}

test "the owner can change their mind, but not from a screen that's behind" {
  play(() => {
    firm = Firm()
    id = firm.estimated(600)
    shown = firm.shown(id)
    firm.send_back(id)
    expect firm.case(id).estimate?.sent_back_for == "Try a used part"
    expect firm.owner.send(Server.decisions.approve(shown)) fails e
      and e.code == "changed_elsewhere"
    firm.approve(id)
    firm.send_back(id)
    expect firm.case(id).status is :sent_back
  })
}

test "once an estimate is sent back, each later one is with the owner, until they approve one" {
  play(() => {
    firm = Firm()
    id = firm.estimated(300)
    firm.send_back(id)
    since = checkpoint()
    firm.estimate(id, 300)
    expect firm.case(id).status is :with_owner
    expect mails_to("owner", since) == [
      [
        "Mower 1 is worth $500.",
        "An estimate of $300 takes its past year's repairs to $300.",
        "An earlier estimate was sent back, so this one needs your approval, whatever its amount.",
        "https://app.example/requests/{id}",
      ],
    ]

    expect firm.start(id) fails e
      and e.message == "An earlier estimate was sent back, so this one needs the owner's approval."

    firm.estimate(id, 0)
    scenarios.kill()
    scenarios.start([])
    expect firm.start(id) fails e and e.kind is :forbidden
    expect firm.mechanic.send(Server.repairs.dismiss(firm.seen(id), "It's fine")) fails e
      and e.kind is :forbidden

    firm.estimate(id, 50)
    firm.approve(id)
    firm.estimate(id, 60)
    expect firm.case(id).status is :within_value
    firm.start(id)
  })
}

test "an approval is refused if another repair has added to the costs that the owner saw" {
  play(() => {
    firm = Firm()
    shown = firm.shown(firm.estimated(600))
    firm.start(firm.estimated(400))
    expect firm.owner.send(Server.decisions.approve(shown)) fails e
      and e.message.contains("The figures have changed")
  })
}

test "an approval lasts through a restart, and doesn't cover another request" {
  play(() => {
    firm = Firm()
    (first, second) = (firm.estimated(600), firm.estimated(600))
    firm.approve(first)
    scenarios.kill()
    scenarios.start([])
    expect firm.start(second) fails e and e.message.contains("needs the owner's approval")
    firm.start(first)
  })
}

test "an approval doesn't lapse when other costs rise" {
  play(() => {
    firm = Firm()
    (first, second) = (firm.estimated(600), firm.estimated(700))
    firm.approve(first)
    firm.approve(second)
    firm.add_bill(900, "2027-01-01")
    firm.start(second)
    firm.start(first)
  })
}

test "of an approval and another repair's start that race, just one is saved" {
  play(() => {
    firm = Firm()
    (first, second) = (firm.estimated(600), firm.estimated(500))
    (shown, seen) = (firm.shown(first), firm.seen(second))
    replies = race([
      firm.owner.new_call(Server.decisions.approve(shown)),
      firm.mechanic.new_call(Server.repairs.start(seen)),
    ])

    expect replies.count(is_saved) == 1
  })
}

// ## Approving the small ones

fn statuses(firm: Firm, ids: [Text]) -> List<Status> { ids.map(id => firm.case(id).status) }

test "only an owner approves the small ones, and a worker is told nothing of it" {
  play(() => {
    firm = Firm().with_trimmer()
    id = firm.estimated(4)
    for person in [copy firm.mechanic, copy firm.worker] {
      for call in [firm.approving([id]), firm.approving([])] {
        expect person.send(call) fails e and e.kind is :forbidden
      }
    }

    told = firm.worker.send(Server.reports.mine())
    expect firm.case(id).status is :with_owner and firm.outlook() is :undecided
    joined("ann", :owner).send(firm.approving([id]))
    expect firm.case(id).status is :approved and firm.worker.send(Server.reports.mine()) == told
    line = copy firm.file().history[0]
    expect line.who == "ann"
      and line.deed == "approved the estimate of $4"
      and line.request_id == id
  })
}

test "a call that lists an estimate that doesn't qualify, or leaves one out, approves nothing" {
  play(() => {
    mower = Firm()
    firm = mower.with_trimmer()
    (a, b, dearer) = (firm.estimated(4), firm.estimated(50), firm.estimated(50.01))
    (within_value, sent_back, approved) = (mower.estimated(5), firm.estimated(6), firm.estimated(7))
    firm.send_back(sent_back)
    firm.approve(approved)
    before = firm.desk()
    for extra in [copy dearer, within_value, sent_back, approved, copy a] {
      expect firm.owner.send(firm.approving([a, b, extra])) fails e
        and e.code == "changed_elsewhere"
    }

    expect firm.owner.send(firm.approving([a])) fails e and e.code == "changed_elsewhere"
    expect firm.desk() == before
    firm.owner.send(firm.approving([a, b]))
    expect statuses(firm, [a, b, dearer]) == [:approved, :approved, :with_owner]
  })
}

test "none is approved if one has been revised, decided or added since the button counted them" {
  play(() => {
    firm = Firm().with_trimmer()
    blower = firm.with_trimmer("Blower")
    (a, b) = (firm.estimated(4), blower.estimated(20))
    approving = firm.approving([a, b])
    match each(0..7) {
      0 => firm.estimate(b, 900)
      1 => firm.estimate(b, 20)
      2 => firm.estimate(b, 10)
      3 => firm.send_back(b)
      4 => firm.approve(b)
      5 => blower.retire()
      else => _ = blower.estimated(5)
    }

    before = firm.desk()
    expect firm.owner.send(approving) fails e and e.message.contains("The estimates have changed")
    expect firm.desk() == before
  })
}

test "a new bill, or an estimate above the amount, doesn't stop the small ones" {
  play(() => {
    firm = Firm().with_trimmer()
    small = firm.estimated(4)
    approving = firm.approving([small])
    firm.add_bill(900, "2027-01-01")
    large = firm.estimated(60)
    firm.owner.send(approving)
    expect statuses(firm, [small, large]) == [:approved, :with_owner]
  })
}

test "an estimate that the approvals push over the value isn't approved with them" {
  play(() => {
    firm = Firm()
    firm.add_bill(470, "2027-01-01")
    (over, within) = (firm.estimated(40), firm.estimated(20))
    firm.owner.send(firm.approving([over]))
    expect statuses(firm, [over, within]) == [:approved, :with_owner]
  })
}

test "a crash never leaves the small ones half approved" {
  set_time_limit(5m)
  play(() => {
    firm = Firm().with_trimmer()
    blower = firm.with_trimmer("Blower")
    ids = [firm.estimated(4), blower.estimated(5), firm.estimated(6)]
    approving = firm.approving(ids)
    wait(1m)  // for the estimates' mail
    reply = simulate(() => firm.owner.post_call(approving))
    approved = statuses(firm, ids).count(status => status is :approved)
    expect approved == 3 or (approved == 0 and reply.end is not :status(200))
    lines = firm.file().history + blower.file().history
    expect lines.count(line => line.deed.starts_with("approved")) == approved
  })
}

test "of two owners who press the button at once, just one approves, and never a raised estimate" {
  set_time_limit(2m)
  play(() => {
    (firm, ann) = (Firm().with_trimmer(), joined("ann", :owner))
    (a, b) = (firm.estimated(4), firm.estimated(20))
    (approving, seen) = (firm.approving([a, b]), firm.seen(b))
    saved = race([
      firm.owner.new_call(approving),
      ann.new_call(approving),
      firm.mechanic.new_call(Server.repairs.estimate(seen, 900, "New engine")),
    ]).map(is_saved)

    expect saved[2] and not (saved[0] and saved[1]) and firm.case(b).status is :with_owner
    is_approved = saved[0] or saved[1]
    expect (firm.case(a).status is :approved) == is_approved
    expect firm.file().history.count(line => line.deed.starts_with("approved"))
      == (if is_approved { 2 } else { 0 })
  })
}

// ## Retiring

test "retiring a machine closes each of its open requests, and no others" {
  play(() => {
    firm = Firm()
    done = firm.repaired(50, 60)
    elsewhere = firm.with_mower("Mower 2").report()
    ids = [firm.report(), firm.estimated(900), firm.estimated(800), firm.estimated(100)]
    firm.start(ids[3])
    firm.approve(ids[2])
    firm.retire()

    for id in ids { expect firm.case(id).status is :retired }
    expect firm.case(done).status is :finished and firm.case(elsewhere).status is :needs_estimate
    expect firm.case(done).balance.costs() == 60
    expect firm.outlook() is :not_coming_back
    expect firm.start(ids[2]) fails e and e.message.contains("has been retired")
  })
}

test "a retired machine can't be reported or changed, and its name is free again" {
  play(() => {
    firm = Firm()
    firm.retire()
    expect firm.worker.send(Server.machines.in_service()).is_empty()
    expect firm.report() fails e and e.message == "Mower 1 has been retired."
    expect firm.retire() fails e and e.message == "Mower 1 has been retired."
    expect firm.update(mower_details("Mower 2")) fails e
      and e.message == "Mower 1 has been retired."
    _ = firm.add_mower("Mower 1")
  })
}

test "only the owner retires a machine, and only with the requests that they saw" {
  play(() => {
    firm = Firm()
    id = firm.estimated(100)
    retiring = Server.decisions.retire(firm.retirement(), [])
    for person in [copy firm.mechanic, copy firm.worker] {
      expect person.send(retiring) fails e and e.message == "Only the owner can retire a machine."
    }

    firm.start(id)
    expect firm.owner.send(retiring) fails e and e.message.contains("requests have changed")
  })
}

test "a crash never leaves a machine half retired" {
  set_time_limit(5m)
  play(() => {
    firm = Firm()
    ids = [firm.report(), firm.estimated(100), firm.estimated(900)]
    firm.start(ids[1])
    retiring = Server.decisions.retire(firm.retirement(), firm.spending(70))
    _ = simulate(() => firm.owner.post_call(retiring))
    closed = ids.count(id => firm.case(id).status is :retired)
    expect closed == (if firm.outlook() is :not_coming_back { 3 } else { 0 })
    expect firm.balance().billed.units == (if closed == 3 { 7000 } else { 0 })
  })
}

test "of a report and a retirement that race, just one is saved" {
  play(() => {
    firm = Firm()
    retiring = Server.decisions.retire(firm.retirement(), [])
    reporting = Server.reports.add(firm.machine_id, "It stalls", false)
    replies = race([firm.owner.new_call(retiring), firm.worker.new_call(reporting)])
    expect replies.count(is_saved) == 1
  })
}

// ## Work cut short

// A, B and C have started, A has been stopped by a new estimate, and D hasn't started.
fn four_requests(firm: Firm) -> List<Text> {
  ids = [firm.estimated(200, "A"), firm.estimated(100, "B"), firm.estimated(50, "C")]
  for id in ids { firm.start(id) }
  firm.estimate(ids[0], 900, work: "New engine")
  ids + [firm.estimated(10, "D")]
}

test "retiring and replacing ask what was spent on each begun repair, and bill it as no overrun"
    with test_tabs {
  play(() => {
    firm = Firm()
    ids = four_requests(firm)
    firm.quote()
    verb = each("Retire", "Replace")
    _ = mails_to("owner", checkpoint())
    (since, tab) = (checkpoint(), firm.owner.open_tab("/machines/{firm.machine_id}"))
    tab.click("{verb} it")
    asked = [
      "Spent on “New engine”, estimated at $900, for “A”",
      "Spent on “New carburetor”, estimated at $100, for “B”",
      "Spent on “New carburetor”, estimated at $50, for “C”",
    ]
    expect tab.count(css("dialog label")) == 3
    tab.type(asked[0], "180")
    tab.type(asked[2], "0")
    tab.click("{verb} Mower 1")
    expect tab.count(css("dialog .field-error")) == 1
    expect firm.outlook() is :undecided and firm.balance().billed == 0

    tab.type(asked[1], "450")
    tab.click("{verb} Mower 1")
    expect tab.count(css("dialog")) == 0 and tab.texts(css(".stats dd:first-of-type"))[2] == "$630"
    bills = firm.file().bills.sorted_by(bill => bill.id[..])
    expect bills.map(bill => bill.id) == ids[..3]
    expect bills.map(bill => bill.details.amount) == [180, 450, 0]
    expect bills.map(bill => bill.details.work)
      == ["New engine", "New carburetor", "New carburetor"]
    expect bills.all(bill => bill.details.paid_on == day("2027-03-01"))
    for id in ids { expect firm.case(id).status is :retired }
    expect firm.desk().overruns.is_empty()
    expect mails_to("owner", since).is_empty()
    expect firm.orders().size == (if verb == "Replace" { 1 } else { 0 })

    tab.visit("/requests/{ids[1]}")
    expect tab.texts(css(".next-step .alert")) == ["$450 was spent before it was cut short."]
    expect tab.texts(css(".history p"))[0]
      == "Owner (owner) recorded $450 as spent on “New carburetor”, which was cut short"
  })
}

test "retiring and replacing are refused if an amount is left out, repeated or for another request" {
  play(() => {
    firm = Firm()
    ids = four_requests(firm)
    firm.quote()
    before = firm.file()
    proposal = Seen.of(Proposal { retirement: before.retirement, quote: firm.shown_quote().value })
    wrong_rows: List<List<Int>> = [[], [0, 2], [0, 2, 2], [0, 2, 3], [0, 1, 2, 2], [0, 1, 2, 3]]
    for rows in wrong_rows {
      spent = rows.map(row => Spent { request_id: ids[row], amount: 5 })
      expect firm.owner.send(Server.decisions.retire(firm.retirement(), spent)) fails e
        and e.kind is :invalid
      expect firm.owner.send(Server.orders.place(proposal, spent)) fails e and e.kind is :invalid
    }

    expect firm.file() == before
  })
}

test "typed amounts stay with their repairs when another is finished meanwhile" with test_tabs {
  play(() => {
    firm = Firm()
    (first, second) = (firm.estimated(100, "A"), firm.estimated(50, "B"))
    for id in [first, second] { firm.start(id) }
    tab = firm.owner.open_tab("/machines/{firm.machine_id}")
    tab.click("Retire it")
    tab.type("Spent on “New carburetor”, estimated at $100, for “A”", "11")
    tab.type("Spent on “New carburetor”, estimated at $50, for “B”", "22")
    firm.finish(first, 100)
    expect becomes_true(15s, () => tab.count(css("dialog label")) == 1)
    tab.click("Retire Mower 1")
    expect tab.has_text(css("dialog .form-error"), "changed") and firm.file().retired_at is none
    tab.click("Retire Mower 1")
    expect tab.is_visible("Mower 1 is retired.") and firm.balance().billed == 122
  })
}
