// Mower 1 is worth $500 when a scene begins, and loses $1 a day.
import server/scenarios { checkpoint }
import ./firm { Firm, mails_to }
import ./main { play }
import ./races { is_saved, race }
import ./repairs

with scenarios

test "only the owner approves an estimate or sends it back" {
  play(() => {
    firm = Firm()
    id = firm.estimated(600)
    for person in [copy firm.mechanic, copy firm.worker] {
      expect person.send(Server.verdicts.approve(firm.shown(id))) fails e and e.kind is :forbidden
      expect person.send(Server.verdicts.send_back(firm.shown(id), "No")) fails e
        and e.kind is :forbidden
    }

    firm.approve(id)
    expect firm.case(id).status is :approved
  })
}

test "a new estimate has no approval, whether it's higher, lower or the same" {
  play(() => {
    firm = Firm()
    id = firm.estimated(600)
    firm.approve(id)
    firm.estimate(id, each(900, 550, 600))
    expect firm.case(id).status is :with_owner
  })
}

test "the owner can't approve an estimate that they haven't been shown" {
  play(() => {
    firm = Firm()
    id = firm.estimated(600)
    shown = firm.shown(id)
    firm.estimate(id, each(6000, 600))
    expect firm.owner.send(Server.verdicts.approve(shown)) fails e
      and e.message.contains("The figures have changed")
    expect firm.case(id).status is :with_owner
  })
}

test "the owner can change their mind, but not from a screen that's behind" {
  play(() => {
    firm = Firm()
    id = firm.estimated(600)
    shown = firm.shown(id)
    firm.send_back(id)
    expect firm.case(id).estimate?.sent_back_for == "Try a used part"
    expect firm.owner.send(Server.verdicts.approve(shown)) fails e and e.code == "changed_elsewhere"
    firm.approve(id)
    firm.send_back(id)
    expect firm.case(id).status is :sent_back
  })
}

test "once an estimate is sent back, each later one is with the owner, until they approve one" {
  play(() => {
    firm = Firm()
    id = firm.estimated(300)
    firm.send_back(id)
    since = checkpoint()
    firm.estimate(id, 300)
    expect firm.case(id).status is :with_owner
    expect mails_to("owner", since) == [
      [
        "Mower 1 is worth $500.",
        "An estimate of $300 takes its past year's repairs to $300.",
        "An earlier estimate was sent back, so this one needs your approval, whatever its amount.",
        "https://app.example/requests/{id}",
      ],
    ]

    expect firm.start(id) fails e
      and e.message == "An earlier estimate was sent back, so this one needs the owner's approval."

    firm.estimate(id, 0)
    scenarios.kill()
    scenarios.start([])
    expect firm.start(id) fails e and e.kind is :forbidden
    expect firm.mechanic.send(Server.repairs.dismiss(firm.seen(id), "It's fine")) fails e
      and e.kind is :forbidden

    firm.estimate(id, 50)
    firm.approve(id)
    firm.estimate(id, 60)
    expect firm.case(id).status is :within_value
    firm.start(id)
  })
}

test "an approval is refused if another repair has added to the costs that the owner saw" {
  play(() => {
    firm = Firm()
    shown = firm.shown(firm.estimated(600))
    firm.start(firm.estimated(400))
    expect firm.owner.send(Server.verdicts.approve(shown)) fails e
      and e.message.contains("The figures have changed")
  })
}

test "an approval lasts through a restart, and doesn't cover another request" {
  play(() => {
    firm = Firm()
    (first, second) = (firm.estimated(600), firm.estimated(600))
    firm.approve(first)
    scenarios.kill()
    scenarios.start([])
    expect firm.start(second) fails e and e.message.contains("needs the owner's approval")
    firm.start(first)
  })
}

test "an approval doesn't lapse when other costs rise" {
  play(() => {
    firm = Firm()
    (first, second) = (firm.estimated(600), firm.estimated(700))
    firm.approve(first)
    firm.approve(second)
    firm.add_bill(900, "2027-01-01")
    firm.start(second)
    firm.start(first)
  })
}

test "of an approval and another repair's start that race, just one is saved" {
  play(() => {
    firm = Firm()
    (first, second) = (firm.estimated(600), firm.estimated(500))
    (shown, seen) = (firm.shown(first), firm.seen(second))
    replies = race([
      firm.owner.new_call(Server.verdicts.approve(shown)),
      firm.mechanic.new_call(Server.repairs.start(seen)),
    ])

    expect replies.count(is_saved) == 1
  })
}
