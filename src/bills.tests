// Mower 1 is worth $500 when a scene begins, on 2027-03-01, and loses $1 a day.
import server/scenarios { wait }
import ./firm { Firm }
import ./main { play }

with scenarios

test "an earlier bill counts until it's a year old" {
  play(() => {
    firm = Firm()
    firm.add_bill(1000, "2026-03-01")
    firm.add_bill(450, "2026-03-02")
    id = firm.estimated(100)
    expect firm.case(id).balance.billed == 450 and firm.case(id).status is :with_owner
    wait(24h)
    expect firm.case(id).balance.billed == 0
    firm.start(id)
  })
}

test "a bill's date has to be within the machine's time at the firm" {
  play(() => {
    firm = Firm()
    expect firm.add_bill(50, "2027-03-02") fails e and e.message.contains("in the future")
    expect firm.add_bill(50, "2024-07-12") fails e and e.message.contains("before the machine")
    firm.add_bill(50, "2027-03-01")
    firm.add_bill(50, "2024-07-13")
  })
}

test "the owner corrects a mistyped cost, which the mechanic can't" {
  play(() => {
    firm = Firm()
    id = firm.repaired(45, 4500)
    (correction, late_correction) = (firm.correction(45), firm.correction(450))
    expect firm.mechanic.send(correction) fails e
      and e.message == "Only the owner can correct a bill."
    _ = firm.owner.send(correction)
    expect firm.owner.send(late_correction) fails e and e.code == "changed_elsewhere"
    expect firm.case(id).balance.billed == 45
  })
}
