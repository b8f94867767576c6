// Mower 1 is worth $500 when a scene begins, and loses $1 a day.
import tasks
import test_tabs
import server/scenarios { checkpoint, wait }
import ../share/worth { Balance }
import ./firm { Firm, mails_to }
import ./main { play }
import ./races { is_saved, race }
import ./reports
import ./verdicts

with scenarios

test "an estimate goes to the owner once it's a cent above the value" {
  play(() => {
    firm = Firm()
    id = firm.report()
    expect firm.case(id).status is :needs_estimate
    firm.estimate(id, 500)
    expect firm.case(id).status is :within_value
    firm.estimate(id, 500.01)
    expect firm.case(id).status is :with_owner
  })
}

test "an estimate from a screen that's behind doesn't replace a newer one" {
  play(() => {
    firm = Firm()
    id = firm.report()
    seen = firm.seen(id)
    firm.estimate(id, 80)
    expect firm.owner.send(Server.repairs.estimate(seen, 20, "Clean it")) fails e
      and e.code == "changed_elsewhere"
    expect firm.owner.send(Server.repairs.dismiss(seen, "Fine")) fails e
      and e.code == "changed_elsewhere"
    expect firm.case(id).estimate?.amount == 80
  })
}

test "a report can't be withdrawn once it has an estimate, or estimated once it's withdrawn" {
  play(() => {
    firm = Firm()
    expect firm.worker.send(Server.reports.withdraw(firm.estimated(80))) fails e
      and e.message.contains("already taken this up")

    id = firm.report()
    firm.worker.send(Server.reports.withdraw(id))
    expect firm.estimate(id, 80) fails e and e.message == "This report has been withdrawn."
  })
}

test "closing a duplicate doesn't tell its reporter that the machine is back" {
  play(() => {
    firm = Firm()
    first = firm.owner.send(Server.reports.add(firm.machine_id, "It stalls", true))
    firm.mechanic.send(Server.repairs.dismiss(firm.seen(firm.report()), "Duplicate"))
    expect firm.outlook() is :undecided
    firm.mechanic.send(Server.repairs.dismiss(firm.seen(first), "It was out of fuel"))
    expect firm.outlook() is :back
  })
}

const needs_owner = "This would take the past year's repairs above the machine's value, so it needs the owner's approval."

test "a repair that takes the past year's bills above the value waits for the owner" {
  play(() => {
    firm = Firm()
    _ = firm.repaired(100, 300)
    id = firm.estimated(201)
    expect firm.start(id) fails e and e.message == needs_owner
    expect firm.owner.send(Server.repairs.start(firm.seen(id))) fails e and e.message == needs_owner
    expect firm.finish(id, 201) fails e and e.message == "This repair hasn't started."

    firm.approve(id)
    expect firm.outlook() is :undecided
    firm.start(id)
    expect firm.outlook() is :coming_back
    firm.finish(id, 190)
    expect firm.outlook() is :back
    expect firm.balance() == Balance { value: 500, billed: 490, begun: 0 }
  })
}

test "an approved estimate counts against another request, until it's sent back" with test_tabs {
  play(() => {
    firm = Firm()
    first = firm.estimated(600)
    firm.approve(first)
    wait(1m)
    (since, second) = (checkpoint(), firm.estimated(500))
    expect firm.case(second).status is :with_owner and firm.total_on_page(second) == "$1,100"
    expect mails_to("owner", since).map(lines => copy lines[1])
      == ["An estimate of $500 takes its past year's repairs to $1,100."]
    expect firm.start(second) fails e and e.message == needs_owner

    firm.send_back(first)
    expect firm.case(second).status is :within_value
    firm.start(second)
  })
}

test "a stopped repair counts once, at its approved estimate if that's higher" with test_tabs {
  play(() => {
    firm = Firm()
    first = firm.estimated(100)
    firm.start(first)
    firm.estimate(first, 600)
    second = firm.estimated(400)
    expect firm.case(second).status is :within_value

    firm.approve(first)
    expect firm.case(second).status is :with_owner and firm.total_on_page(second) == "$1,000"
    expect firm.total_on_page(first) == "$600"
  })
}

test "one machine's costs don't count against another" {
  play(() => {
    firm = Firm()
    _ = firm.repaired(100, 300)
    firm.start(firm.estimated(50))
    id = firm.with_mower("Mower 2").report()
    expect firm.case(id).balance == Balance { value: 500, billed: 0, begun: 0 }
  })
}

test "an estimate that was within the value yesterday needs the owner today" {
  play(() => {
    firm = Firm()
    seen = firm.seen(firm.estimated(500))
    wait(24h)
    expect firm.mechanic.send(Server.repairs.start(seen)) fails e and e.message == needs_owner
  })
}

test "of four $200 repairs that are started at once, only two fit under $500" {
  play(() => {
    firm = Firm()
    seen = List.filled_by(4, _ => firm.seen(firm.estimated(200)))
    replies = race(seen.map(version => firm.mechanic.new_call(Server.repairs.start(version))))
    expect replies.count(is_saved) == 2
  })
}

test "if an approval races a higher estimate, the higher one is never approved" {
  play(() => {
    firm = Firm()
    id = firm.estimated(600)
    (shown, seen) = (firm.shown(id), firm.seen(id))
    _ = race([
      firm.owner.new_call(Server.verdicts.approve(shown)),
      firm.mechanic.new_call(Server.repairs.estimate(seen, 6000, "New engine")),
    ])

    expect firm.case(id).estimate?.amount == 6000 and firm.case(id).status is :with_owner
  })
}

test "revising the estimate stops a repair until it's cleared again" {
  play(() => {
    firm = Firm()
    id = firm.estimated(600)
    firm.approve(id)
    firm.start(id)
    firm.estimate(id, 800)
    expect firm.outlook() is :undecided and firm.balance().begun == 600
    expect firm.finish(id, 800) fails e and e.message == "This repair hasn't started."
    expect firm.start(id) fails e and e.message == needs_owner
  })
}

test "stopping a repair for a new estimate makes no room for another" {
  play(() => {
    firm = Firm()
    (first, second) = (firm.estimated(450), firm.estimated(450))
    firm.start(first)
    expect firm.start(second) fails e and e.message == needs_owner
    firm.estimate(first, 450)
    expect firm.start(second) fails e and e.message == needs_owner
    expect firm.finish(first, 450) fails e and e.message == "This repair hasn't started."

    // It isn't weighed against itself.
    firm.start(first)
  })
}

test "a repair that has started can't be closed with no bill, even once it's stopped" {
  play(() => {
    firm = Firm()
    id = firm.estimated(450)
    firm.start(id)
    firm.estimate(id, each(450, 900))
    expect firm.mechanic.send(Server.repairs.dismiss(firm.seen(id), "It's fine")) fails e
      and e.kind is :forbidden

    // Work that's given up is billed at what was spent on it.
    firm.estimate(id, 120)
    firm.start(id)
    firm.finish(id, 120)
    expect firm.balance() == Balance { value: 500, billed: 120, begun: 0 }
  })
}

test "an estimate that was sent back can't start, even if it's within the value" {
  play(() => {
    firm = Firm()
    id = firm.estimated(50)
    firm.send_back(id)
    expect firm.start(id) fails e and e.message.contains("sent this estimate back")
  })
}

test "a repair is billed once, even if the server crashes or its disk fails" {
  set_time_limit(5m)
  play(() => {
    firm = Firm()
    id = firm.estimated(100)
    firm.start(id)
    finishing = Server.repairs.finish(firm.seen(id), 120)
    same_call = firm.mechanic.with_header("idempotency-key", "finish")
    _ = simulate(() => same_call.post_call(finishing))
    same_call.send(finishing)
    expect firm.mechanic.send(finishing) fails e and e.message == "This repair is already finished."
    expect firm.balance().billed == 120 and firm.balance().begun == 0
  })
}

// ## Finishing with something still wrong

test "a finish from before a revision leaves no bill and no new request" {
  play(() => {
    firm = Firm()
    id = firm.estimated(100)
    firm.start(id)
    finishing = Server.repairs.finish(firm.seen(id), 100, still_wrong: "It rattles")
    firm.estimate(id, 120)
    firm.start(id)
    expect firm.mechanic.send(finishing) fails e and e.code == "changed_elsewhere"
    expect firm.file().bills.is_empty() and firm.file().jobs.map(job => copy job.id) == [id]
  })
}

test "a crash never saves a finish, its bill or its new request without the others" {
  set_time_limit(5m)
  play(() => {
    firm = Firm()
    id = firm.estimated(100)
    firm.start(id)
    finishing = Server.repairs.finish(firm.seen(id), 40, still_wrong: "It rattles")
    _ = simulate(() => firm.mechanic.post_call(finishing))
    (file, is_finished) = (firm.file(), firm.case(id).status is :finished)
    expect file.bills.size == (if is_finished { 1 } else { 0 })
    expect file.jobs.map(job => copy job.trouble)
      == [if is_finished { "It rattles" } else { "It stalls" }]
  })
}

test "of two finishes at once, one opens a request, and no worker sees the machine come back" {
  play(() => {
    firm = Firm()
    id = firm.estimated(100)
    firm.start(id)
    finishing = Server.repairs.finish(firm.seen(id), 40, still_wrong: "It rattles")

    // This isn't a plain `race`, since the worker keeps looking meanwhile.
    simulate(only: [], () => {
      _ = tasks.map_index(3, i => match i {
        0 => { _ = firm.mechanic.post_call(finishing) }
        1 => { _ = firm.owner.post_call(finishing) }
        else => for _ in 0..3 { expect firm.outlook() is :coming_back | :undecided }
      })
    })

    file = firm.file()
    expect file.bills.size == 1 and file.jobs.map(job => copy job.trouble) == ["It rattles"]
    firm.mechanic.send(Server.repairs.dismiss(firm.seen(file.jobs[0].id), "A loose bolt"))
    expect firm.outlook() is :back
  })
}
