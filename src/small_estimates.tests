// Mower 1 is worth $500 when a scene begins, and loses $1 a day. desk.tests presses the button
// itself.
import server/scenarios { wait }
import ../share/status { Status }
import ./account { joined }
import ./firm { Firm }
import ./main { play }
import ./races { is_saved, race }
import ./reports
import ./repairs

with scenarios

fn statuses(firm: Firm, ids: [Text]) -> List<Status> { ids.map(id => firm.case(id).status) }

test "only an owner approves the small ones, and a worker is told nothing of it" {
  play(() => {
    firm = Firm().with_trimmer()
    id = firm.estimated(4)
    for person in [copy firm.mechanic, copy firm.worker] {
      for call in [firm.approving([id]), firm.approving([])] {
        expect person.send(call) fails e and e.kind is :forbidden
      }
    }

    told = firm.worker.send(Server.reports.mine())
    expect firm.case(id).status is :with_owner and firm.outlook() is :undecided
    joined("ann", :owner).send(firm.approving([id]))
    expect firm.case(id).status is :approved and firm.worker.send(Server.reports.mine()) == told
    line = copy firm.file().history[0]
    expect line.who == "ann"
      and line.deed == "approved the estimate of $4"
      and line.request_id == id
  })
}

test "a call that lists an estimate that doesn't qualify, or leaves one out, approves nothing" {
  play(() => {
    mower = Firm()
    firm = mower.with_trimmer()
    (a, b, dearer) = (firm.estimated(4), firm.estimated(50), firm.estimated(50.01))
    (within_value, sent_back, approved) = (mower.estimated(5), firm.estimated(6), firm.estimated(7))
    firm.send_back(sent_back)
    firm.approve(approved)
    before = firm.desk()
    for extra in [copy dearer, within_value, sent_back, approved, copy a] {
      expect firm.owner.send(firm.approving([a, b, extra])) fails e
        and e.code == "changed_elsewhere"
    }

    expect firm.owner.send(firm.approving([a])) fails e and e.code == "changed_elsewhere"
    expect firm.desk() == before
    firm.owner.send(firm.approving([a, b]))
    expect statuses(firm, [a, b, dearer]) == [:approved, :approved, :with_owner]
  })
}

test "none is approved if one has been revised, decided or added since the button counted them" {
  play(() => {
    firm = Firm().with_trimmer()
    blower = firm.with_trimmer("Blower")
    (a, b) = (firm.estimated(4), blower.estimated(20))
    approving = firm.approving([a, b])
    match each(0..7) {
      0 => firm.estimate(b, 900)
      1 => firm.estimate(b, 20)
      2 => firm.estimate(b, 10)
      3 => firm.send_back(b)
      4 => firm.approve(b)
      5 => blower.retire()
      else => _ = blower.estimated(5)
    }

    before = firm.desk()
    expect firm.owner.send(approving) fails e and e.message.contains("The estimates have changed")
    expect firm.desk() == before
  })
}

test "a new bill, or an estimate above the amount, doesn't stop the small ones" {
  play(() => {
    firm = Firm().with_trimmer()
    small = firm.estimated(4)
    approving = firm.approving([small])
    firm.add_bill(900, "2027-01-01")
    large = firm.estimated(60)
    firm.owner.send(approving)
    expect statuses(firm, [small, large]) == [:approved, :with_owner]
  })
}

test "an estimate that the approvals push over the value isn't approved with them" {
  play(() => {
    firm = Firm()
    firm.add_bill(470, "2027-01-01")
    (over, within) = (firm.estimated(40), firm.estimated(20))
    firm.owner.send(firm.approving([over]))
    expect statuses(firm, [over, within]) == [:approved, :with_owner]
  })
}

test "a crash never leaves the small ones half approved" {
  set_time_limit(5m)
  play(() => {
    firm = Firm().with_trimmer()
    blower = firm.with_trimmer("Blower")
    ids = [firm.estimated(4), blower.estimated(5), firm.estimated(6)]
    approving = firm.approving(ids)
    wait(1m)  // for the estimates' mail
    reply = simulate(() => firm.owner.post_call(approving))
    approved = statuses(firm, ids).count(status => status is :approved)
    expect approved == 3 or (approved == 0 and reply.end is not :status(200))
    lines = firm.file().history + blower.file().history
    expect lines.count(line => line.deed.starts_with("approved")) == approved
  })
}

test "of two owners who press the button at once, just one approves, and never a raised estimate" {
  set_time_limit(2m)
  play(() => {
    (firm, ann) = (Firm().with_trimmer(), joined("ann", :owner))
    (a, b) = (firm.estimated(4), firm.estimated(20))
    (approving, seen) = (firm.approving([a, b]), firm.seen(b))
    saved = race([
      firm.owner.new_call(approving),
      ann.new_call(approving),
      firm.mechanic.new_call(Server.repairs.estimate(seen, 900, "New engine")),
    ]).map(is_saved)

    expect saved[2] and not (saved[0] and saved[1]) and firm.case(b).status is :with_owner
    is_approved = saved[0] or saved[1]
    expect (firm.case(a).status is :approved) == is_approved
    expect firm.file().history.count(line => line.deed.starts_with("approved"))
      == (if is_approved { 2 } else { 0 })
  })
}
