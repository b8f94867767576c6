// Mower 1 is worth $500 when a scene begins, and loses $1 a day.
import server/scenarios { wait }
import ./firm { Firm }
import ./main { play }
import ./reports

with scenarios

test "an estimate goes to the owner once it's a cent above the value" {
  play(() => {
    firm = Firm()
    id = firm.report()
    expect firm.case(id).status is :needs_estimate
    firm.estimate(id, 500)
    expect firm.case(id).status is :within_value
    firm.estimate(id, 500.01)
    expect firm.case(id).status is :with_owner
  })
}

test "an estimate from a screen that's behind doesn't replace a newer one" {
  play(() => {
    firm = Firm()
    id = firm.report()
    seen = firm.seen(id)
    firm.estimate(id, 80)
    expect firm.owner.send(Server.repairs.estimate(seen, 20, "Clean it")) fails e
      and e.code == "changed_elsewhere"
    expect firm.owner.send(Server.repairs.dismiss(seen)) fails e and e.code == "changed_elsewhere"
    expect firm.case(id).quote?.amount == 80
  })
}

test "a report can't be withdrawn once it has an estimate, or estimated once it's withdrawn" {
  play(() => {
    firm = Firm()
    expect firm.worker.send(Server.reports.withdraw(firm.estimated(80))) fails e
      and e.message.contains("already taken this up")

    id = firm.report()
    firm.worker.send(Server.reports.withdraw(id))
    expect firm.estimate(id, 80) fails e and e.message == "This report has been withdrawn."
  })
}

test "closing a duplicate doesn't tell its reporter that the machine is back" {
  play(() => {
    firm = Firm()
    first = firm.owner.send(Server.reports.add(firm.mower, "It stalls", true))
    firm.mechanic.send(Server.repairs.dismiss(firm.seen(firm.report())))
    expect firm.worker.send(Server.reports.mine())[0].outlook is :undecided
    firm.mechanic.send(Server.repairs.dismiss(firm.seen(first)))
    expect firm.worker.send(Server.reports.mine())[0].outlook is :back
  })
}
