// Mower 1 is worth $500 when a scene begins, on 2027-03-01, and loses $1 a day.
import test_tabs { css }
import server/scenarios { checkpoint, wait }
import ../share/worth { day }
import ./firm { Firm, mower_details, scene_day }
import ./machines { Details }
import ./main { play }
import ./jobs

with scenarios

test "an earlier bill counts until it's a year old" {
  play(() => {
    firm = Firm()
    firm.add_bill(1000, "2026-03-01")
    firm.add_bill(450, "2026-03-02")
    id = firm.estimated(100)
    expect firm.case(id).balance.billed == 450 and firm.case(id).status is :with_owner
    wait(24h)
    expect firm.case(id).balance.billed == 0
    firm.start(id)
  })
}

test "a bill's date has to be within the machine's time at the firm" {
  play(() => {
    firm = Firm()
    expect firm.add_bill(50, "2027-03-02") fails e and e.message.contains("in the future")
    expect firm.add_bill(50, "2024-07-12") fails e and e.message.contains("before the machine")
    firm.add_bill(50, "2027-03-01")
    firm.add_bill(50, "2024-07-13")
  })
}

test "the owner corrects a mistyped cost, which the mechanic can't" {
  play(() => {
    firm = Firm()
    id = firm.repaired(45, 4500)
    (correction, late_correction) = (firm.correction(45), firm.correction(450))
    expect firm.mechanic.send(correction) fails e
      and e.message == "Only the owner can correct a bill."
    _ = firm.owner.send(correction)
    expect firm.owner.send(late_correction) fails e and e.code == "changed_elsewhere"
    expect firm.case(id).balance.billed == 45
  })
}

test "a bill that turns out to be from before the purchase can be corrected to nothing" {
  play(() => {
    firm = Firm()
    firm.add_bill(900, "2026-06-01")
    firm.update(Details { ..mower_details(), bought_on: day("2026-07-13") })
    _ = firm.owner.send(firm.correction(0))
    expect firm.balance().billed == 0
  })
}

test "a correction is refused only if it moves a bill out of the machine's time at the firm" {
  (paid, bought) = (each(0..3), each(0..3))
  play(() => {
    firm = Firm()
    firm.add_bill(900, "{scene_day(-paid)}")
    firm.update(Details { ..mower_details(), bought_on: scene_day(-bought) })
    for age in [paid, 3, 2, 1, 0, -1] {
      bill = copy firm.file().bills[0]
      wanted = BillDetails { amount: 90, paid_on: scene_day(-age), work: "New deck" }
      reply = firm.owner.post_call(
        Server.bills.correct(firm.machine_id, bill.id, Edit.of(bill.details, wanted))
      )
      is_allowed = wanted.paid_on == bill.details.paid_on or 0 <= age <= bought
      expect reply.status() == (if is_allowed { 200 } else { 400 })
      expect firm.file().bills[0].details == (if is_allowed { wanted } else { bill.details })
    }
  })
}

test "the owner records a bill and corrects it, and the figures follow" with test_tabs {
  play(() => {
    firm = Firm()
    firm.add_bill(90, "2026-03-01", work: "Old belt")
    tab = firm.owner.open_tab("/machines/{firm.machine_id}")
    tab.click("Record a bill")
    tab.type("Work that was done", "New deck")
    tab.type("What it cost", "620")
    tab.type("Paid on", "2026-08-15")
    tab.click("Save the bill")
    expect tab.texts(css(".bills td:nth-child(2), .bills td:nth-child(3), .bills td small"))
      == ["Aug 15, 2026", "$620", "Over a year old, so not counted", "Mar 1, 2026", "$90"]
    expect tab.texts(css(".stats div:last-child > *"))[..2] == ["Over its value by", "$120"]

    tab.click("Correct New deck")
    tab.type("What it cost", "62")
    tab.click("Save the bill")
    expect tab.texts(css(".stats div:last-child > *"))[..2] == ["Room for repairs", "$438"]

    shop = firm.mechanic.open_tab("/machines/{firm.machine_id}")
    for button in ["Record a bill", "Correct New deck", "Retire it"] {
      expect tab.is_visible(button) and not shop.is_visible(button)
    }
  })
}

test "a correction of a request's bill is at the top of that request's history" with test_tabs {
  play(() => {
    firm = Firm()
    id = firm.estimated(100)
    firm.start(id)
    is_cut_short = each(false, true)
    if is_cut_short { firm.retire(spent_on_each: 100) } else { firm.finish(id, 100) }
    _ = firm.owner.send(firm.correction(400))
    corrected = "Owner (owner) corrected a bill of $100 on Mar 1, 2027 to $400 on Mar 1, 2027 for “New carburetor”"
    billed = if is_cut_short {
      "Owner (owner) recorded $100 as spent on “New carburetor”, which was cut short"
    } else {
      "mo (mechanic) finished the repair for $100"
    }

    tab = firm.owner.open_tab("/requests/{id}")
    expect tab.texts(css(".history p"))[..2] == [corrected, billed]
    tab.click("See the machine")
    lines = tab.texts(css(".history p"))
    expect lines[0] == corrected and lines.count(line => line == corrected) == 1
    expect tab.attribute(css(".history li:first-child a"), "href") == "/requests/{id}"
  })
}

test "a correction of a bill that was recorded by hand is in no request's history" {
  play(() => {
    firm = Firm()
    firm.add_bill(100, "2027-03-01")
    (correction, id) = (firm.correction(400), firm.repaired(100, 100))
    _ = firm.owner.send(correction)
    line = copy firm.file().history[0]
    expect line.deed.starts_with("corrected") and line.request_id is none
    expect firm.owner.send(Server.jobs.file(id)).history[0].deed == "finished the repair for $100"
  })
}

test "a corrected bill is an overrun on the desk while it's dated in the last 30 days"
    with test_tabs {
  play(() => {
    firm = Firm()
    (since, _) = (checkpoint(), firm.repaired(100, 100))
    earlier = firm.file().history
    _ = firm.owner.send(firm.correction(100))
    expect firm.file().history == earlier and firm.desk().overruns.is_empty()

    _ = firm.owner.send(firm.correction(130))
    badges = css(".overruns .badge")
    expect firm.owner.open_tab("/desk").texts(badges) == ["$30 over"]
    _ = firm.owner.send(firm.correction(130, paid_on: day("2027-01-31")))
    expect firm.owner.open_tab("/desk").texts(badges) == ["$30 over"]
    _ = firm.owner.send(firm.correction(130, paid_on: day("2027-01-30")))
    expect firm.owner.open_tab("/desk").texts(badges).is_empty() and firm.balance().costs() == 130
    wait(1m)
    expect since.outgoing_calls("MAIL").is_empty()
  })
}

test "a retired machine's bills are still recorded and corrected" with test_tabs {
  play(() => {
    (firm, since) = (Firm(), checkpoint())
    firm.retire()
    firm.add_bill(80, "2027-03-01")
    _ = firm.owner.send(firm.correction(60))
    tab = firm.owner.open_tab("/machines/{firm.machine_id}")
    expect tab.texts(css(".history p"))[..2] == [
      "Owner (owner) corrected a bill of $80 on Mar 1, 2027 to $60 on Mar 1, 2027 for “New blades”",
      "Owner (owner) recorded a bill of $80 on Mar 1, 2027 for “New blades”",
    ]
    expect tab.is_visible("This machine was retired on Mar 1, 2027.")
    expect tab.texts(css(".stats div:last-child > *")) == ["Repairs over its life", "$60"]
    wait(1m)
    expect since.outgoing_calls("MAIL").is_empty()
  })
}
