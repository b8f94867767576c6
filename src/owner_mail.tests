// A scene begins at about 3 a.m., when Mower 1 is worth $500. It loses $1 a day.
import server/scenarios { Checkpoint, PeerResponse, checkpoint, kill, set_peer, start, wait }
import ../share/money { Amount }
import ./firm { Firm, mails_to, mower_details, requests_in }
import ./main { play }
import ./people { invited }
import ./repairs

with scenarios

test "the owner alone is mailed the figures, and only for an estimate that needs them" {
  play(() => {
    firm = Firm()
    since = checkpoint()
    firm.add_bill(200, "2027-01-01")
    _ = firm.estimated(300)
    expect mails_to("owner", since).size == 0

    id = firm.estimated(450)
    expect ["owner", "mo", "wes"].map(name => mails_to(name, since).size) == [1, 0, 0]
    expect mails_to("owner", since)[0] == [
      "Mower 1 is worth $500.",
      "An estimate of $450 takes its past year's repairs to $650.",
      "https://app.example/requests/{id}",
    ]
  })
}

test "the morning's mail tells of an estimate that has come to need the owner, until they decide" {
  play(() => {
    firm = Firm()
    (since, id) = (checkpoint(), firm.estimated(500))
    wait(27h)
    expect mails_to("owner", since).size == 0
    wait(2h)
    expect mails_to("owner", since).size == 1
    firm.approve(id)
    wait(24h)
    expect mails_to("owner", since).size == 1
  })
}

test "each owner who can sign in gets a mail of their own, though the relay defers it at first" {
  play(() => {
    firm = Firm()
    (_, (_, bo), (_, cy)) = (invited("ann", :owner), invited("bo", :owner), invited("cy", :owner))
    since = checkpoint()
    set_peer("smtp", :status(451))
    _ = firm.estimated(900)
    wait(3s)
    firm.owner.send(Server.people.set_role(bo, :worker))
    firm.owner.send(Server.people.set_disabled(cy, true))
    set_peer("smtp", :ok)
    wait(5m)
    expect since.outgoing_calls("MAIL").map(sent => sent.header("to")).sorted()
      == ["ann@example.com", "owner@example.com"]
  })
}

fn linked(name: Str, since: Checkpoint) -> List<List<Text>> {
  mails_to(name, since).map(lines => requests_in(lines))
}

test "a start that brings estimates to the owners mails each of them once" {
  play(() => {
    firm = Firm()
    _ = invited("ann", :owner)
    (a, b, c) = (firm.estimated(300), firm.estimated(300), firm.estimated(300))
    since = checkpoint()
    firm.start(a)
    expect linked("owner", since) == [[b, c]] and linked("ann", since) == [[b, c]]
    firm.finish(a, 300)
    wait(1m)
    expect since.outgoing_calls("MAIL").size == 2
  })
}

test "a mail lists every estimate that's with the owner, and isn't sent to one who is only invited" {
  play(() => {
    firm = Firm()
    firm.owner.send(Server.people.invite("Ann", "ann@example.com", :owner))
    wait(1m)  // for her invitation
    (since, small) = (checkpoint(), firm.with_trimmer().estimated(4))
    expect linked("owner", since) == [[small]]

    (a, b) = (firm.estimated(300), firm.estimated(300))
    firm.start(a)
    expect linked("owner", since) == [[small], [small, b]]

    firm.finish(a, 200)
    expect firm.case(b).status is :within_value
    wait(1m)
    sent = since.outgoing_calls("MAIL")
    expect sent.map(it => it.header("to")) == ["owner@example.com", "owner@example.com"]
    expect sent.map(it => it.header("subject"))
      == ["1 repair needs your decision", "2 repairs need your decision"]
  })
}

test "a finish that brings an estimate to the owner mails them, apart from any overrun" {
  play(() => {
    firm = Firm()
    (a, b) = (firm.estimated(100), firm.estimated(300))
    firm.start(a)
    (since, cost) = (checkpoint(), each<Amount>(200, 250, 600))
    firm.finish(a, cost)
    expected: List<List<Text>> = if cost == 200 {
      []
    } else if cost == 250 {
      [[b]]
    } else {
      [[a], [b]]
    }

    expect linked("owner", since).sorted() == expected
    expect mails_to("owner", since).has(overrun_mail(a, "$100", "$600", "$600")) == (cost == 600)
  })
}

test "a start is never saved without the mail that it's due, even if the server crashes" {
  set_time_limit(5m)
  play(() => {
    firm = Firm()
    (a, b) = (firm.estimated(300), firm.estimated(300))
    (since, starting) = (checkpoint(), Server.repairs.start(firm.seen(a)))
    _ = simulate(() => firm.mechanic.post_call(starting))
    wait(1h)

    // A crash just as the relay takes a mail sends it again.
    sent = linked("owner", since)
    expect sent.all(ids => ids == [b]) and sent.is_empty() == (firm.case(a).status is :within_value)
  })
}

// ## Overruns

fn overrun_mail(
  id: Str,
  estimate: Str,
  cost: Str,
  costs: Str,
  machine: Str = "Mower 1",
) -> List<Text> {
  [
    "A repair of {machine} was estimated at {estimate}, and cost {cost}.",
    "That took its past year's repairs, with any that had started or were approved, to {costs}.",
    "It was worth $500.",
    "https://app.example/requests/{id}",
  ]
}

test "each owner is mailed a bill that's above its estimate and takes the costs above the value" {
  play(() => {
    firm = Firm()
    _ = invited("ann", :owner)
    repairs: List<(Amount, Amount, Bool)> = [
      (50, 500, false), (50, 500.01, true), (600, 600, false), (600, 6000, true),
    ]
    for number, (estimate, cost, is_mailed) in repairs {
      name: Text = "Mower {number + 2}"
      id = firm.with_mower(name).estimated(estimate)
      if estimate > 500 { firm.approve(id) }
      firm.start(id)
      wait(1m)
      since = checkpoint()
      firm.finish(id, cost)
      mail = overrun_mail(id, dollars(estimate), dollars(cost), dollars(cost), machine: name)
      expect mails_to("owner", since) == (if is_mailed { [mail] } else { [] })
      expect mails_to("ann", since) == mails_to("owner", since)
      expect since.outgoing_calls("MAIL").size == (if is_mailed { 2 } else { 0 })
    }
  })
}

test "an overrun's mail gives the last estimate, and costs that include another started repair" {
  play(() => {
    firm = Firm()
    (since, id) = (checkpoint(), firm.estimated(450))
    firm.start(id)
    firm.estimate(id, 50)
    firm.start(id)
    firm.start(firm.estimated(450))
    firm.finish(id, 450)
    expect mails_to("owner", since) == [overrun_mail(id, "$50", "$450", "$900")]
  })
}

test "an overrun's mail outlasts a restart and a week with no relay, with the figures as they were" {
  play(() => {
    firm = Firm()
    (_, bo) = invited("bo", :owner)
    set_peer("smtp", each(PeerResponse.down, PeerResponse.status(451), PeerResponse.status(550)))
    id = firm.repaired(50, 6000)
    expect firm.balance().billed == 6000
    _ = firm.owner.send(firm.correction(60))
    firm.update(mower_details("Old mower"))
    firm.owner.send(each(Server.people.set_role(bo, :worker), Server.people.set_disabled(bo, true)))
    kill()
    start([])
    wait(24h * 7)

    since = checkpoint()
    set_peer("smtp", :ok)
    wait(1h)
    expect mails_to("owner", since) == [overrun_mail(id, "$50", "$6,000", "$6,000")]
    expect mails_to("bo", since).is_empty()
  })
}

test "an overrun is never saved without its mail, even if the server crashes or its disk fails" {
  set_time_limit(5m)
  play(() => {
    firm = Firm()
    (since, id) = (checkpoint(), firm.estimated(50))
    firm.start(id)
    finishing = Server.repairs.finish(firm.seen(id), 6000)
    _ = simulate(() => firm.mechanic.post_call(finishing))
    wait(1h)

    // A crash just as the relay takes a mail sends it again, under the same id.
    sent = Set.of(since.outgoing_calls("MAIL owner@example.com").map(it => it.header("message-id")))
    expect sent.size == (if firm.case(id).status is :finished { 1 } else { 0 }) and not sent.has("")
  })
}

test "a bill that's recorded or corrected by hand sends no mail" {
  play(() => {
    firm = Firm()
    (since, _) = (checkpoint(), firm.repaired(50, 50))
    _ = firm.owner.send(firm.correction(6000))
    firm.add_bill(900, "2027-03-01")
    expect mails_to("owner", since).is_empty()
  })
}
