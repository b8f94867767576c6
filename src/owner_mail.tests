// A scene begins at about 3 a.m., when Mower 1 is worth $500. It loses $1 a day.
import server/scenarios { Checkpoint, checkpoint, last_as_reply, set_peer, wait }
import ./firm { Firm }
import ./main { play }
import ./people { invited }

with scenarios

fn mail_count(since: Checkpoint, name: Str) -> Int {
  since.outgoing_calls("MAIL {name}@example.com").size
}

test "the owner alone is mailed the figures, and only for an estimate that needs them" {
  play(() => {
    firm = Firm()
    since = checkpoint()
    firm.add_bill(200, "2027-01-01")
    _ = firm.estimated(300)
    wait(1m)
    expect mail_count(since, "owner") == 0

    id = firm.estimated(450)
    wait(1m)
    expect ["owner", "mo", "wes"].map(name => mail_count(since, name)) == [1, 0, 0]
    expect last_as_reply(since.outgoing_calls("MAIL owner@example.com")).body.lines() == [
      "Mower 1 is worth $500.",
      "An estimate of $450 takes its past year's repairs to $650.",
      "https://app.example/requests/{id}",
    ]
  })
}

test "the morning's mail tells of an estimate that has come to need the owner, until they decide" {
  play(() => {
    firm = Firm()
    (since, id) = (checkpoint(), firm.estimated(500))
    wait(27h)
    expect mail_count(since, "owner") == 0
    wait(2h)
    expect mail_count(since, "owner") == 1
    firm.approve(id)
    wait(24h)
    expect mail_count(since, "owner") == 1
  })
}

test "each owner who can sign in gets a mail of their own, though the relay defers it at first" {
  play(() => {
    firm = Firm()
    (_, (_, bo), (_, cy)) = (invited("ann", :owner), invited("bo", :owner), invited("cy", :owner))
    since = checkpoint()
    set_peer("smtp", :status(451))
    _ = firm.estimated(900)
    wait(3s)
    firm.owner.send(Server.people.set_role(bo, :worker))
    firm.owner.send(Server.people.set_disabled(cy, true))
    set_peer("smtp", :ok)
    wait(5m)
    expect since.outgoing_calls("MAIL").map(sent => sent.header("to")).sorted()
      == ["ann@example.com", "owner@example.com"]
  })
}
