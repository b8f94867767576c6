// Mower 1 is worth $500 when a scene begins, and loses $1 a day.
import server/scenarios
import ./firm { Firm }
import ./main { play }

with scenarios

test "only the owner approves an estimate or sends it back" {
  play(() => {
    firm = Firm()
    id = firm.estimated(600)
    for person in [copy firm.mechanic, copy firm.worker] {
      expect person.send(Server.decisions.approve(firm.shown(id))) fails e and e.kind is :forbidden
      expect person.send(Server.decisions.send_back(firm.shown(id), "No")) fails e
        and e.kind is :forbidden
    }

    firm.approve(id)
    expect firm.case(id).status is :approved
  })
}

test "a new estimate has no approval, whether it's higher, lower or the same" {
  play(() => {
    firm = Firm()
    id = firm.estimated(600)
    firm.approve(id)
    firm.estimate(id, each(900, 550, 600))
    expect firm.case(id).status is :with_owner
  })
}

test "the owner can't approve an estimate that they haven't been shown" {
  play(() => {
    firm = Firm()
    id = firm.estimated(600)
    shown = firm.shown(id)
    firm.estimate(id, each(6000, 600))
    expect firm.owner.send(Server.decisions.approve(shown)) fails e
      and e.message.contains("The figures have changed")
    expect firm.case(id).status is :with_owner
  })
}

test "the owner can change their mind, but not from a screen that's behind" {
  play(() => {
    firm = Firm()
    id = firm.estimated(600)
    shown = firm.shown(id)
    firm.send_back(id)
    expect firm.case(id).quote?.sent_back_for == "Try a used part"
    expect firm.owner.send(Server.decisions.approve(shown)) fails e
      and e.code == "changed_elsewhere"
    firm.approve(id)
    firm.send_back(id)
    expect firm.case(id).status is :sent_back
  })
}

test "an approval is refused if another repair has added to the costs that the owner saw" {
  play(() => {
    firm = Firm()
    shown = firm.shown(firm.estimated(600))
    firm.start(firm.estimated(400))
    expect firm.owner.send(Server.decisions.approve(shown)) fails e
      and e.message.contains("The figures have changed")
  })
}

test "an approval lasts through a restart, and doesn't cover another request" {
  play(() => {
    firm = Firm()
    (first, second) = (firm.estimated(600), firm.estimated(600))
    firm.approve(first)
    scenarios.kill()
    scenarios.start([])
    expect firm.start(second) fails e and e.message.contains("needs the owner's approval")
    firm.start(first)
  })
}
