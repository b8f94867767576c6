import server/scenarios { checkpoint, wait }
import ../share/worth { day }
import ./firm { Firm, mower_details }
import ./main { play }

test "only the owner adds or edits a machine" with scenarios {
  play(() => {
    firm = Firm()
    change = Edit.of(mower_details(), mower_details("Mower 2"))
    for person in [copy firm.mechanic, copy firm.worker] {
      expect person.send(Server.machines.add(mower_details("Mower 2"))) fails e
        and e.message == "Only the owner can add a machine."
      expect person.send(Server.machines.update(firm.machine_id, change)) fails e
        and e.message == "Only the owner can edit a machine."
    }

    expect firm.owner.send(Server.machines.update(firm.machine_id, change)).name == "Mower 2"
  })
}

test "machines have different names, and are listed as a person would sort them" with scenarios {
  play(() => {
    firm = Firm()
    expect firm.add_mower("mower 1") fails e and e.message.contains("already has that name")
    _ = (firm.add_mower("Mower 10"), firm.add_mower("Mower 2"))
    names = firm.worker.send(Server.machines.in_service()).map(tag => tag.name)
    expect names == ["Mower 1", "Mower 2", "Mower 10"]
  })
}

test "a machine can't be bought tomorrow, by the firm's own calendar" with scenarios {
  play(() => {
    firm = Firm()
    var details = mower_details("Mower 2")
    details.bought_on = day("2027-03-02")
    wait(18h)  // It's March 2 in UTC, but still the evening before in Chicago.
    expect firm.owner.send(Server.machines.add(details)) fails e and e.message.contains("future")
    wait(4h)
    _ = firm.owner.send(Server.machines.add(details))
  })
}

test "only a change to a machine's purchase is in its history, and no change sends mail"
    with scenarios {
  play(() => {
    firm = Firm()
    id = firm.estimated(400)
    (since, earlier) = (checkpoint(), firm.file().history)
    renamed = Details { ..mower_details("Blower 1"), kind: :blower, model: "Stihl" }
    firm.update(renamed)
    expect firm.file().details == renamed and firm.file().history == earlier
    expect firm.case(id).status is :within_value

    firm.update(Details { ..renamed, life_years: 3 })
    file = firm.file()
    expect file.history[0].deed == "changed its purchase to $1,461 on Jul 13, 2024, to last 3 years"
    expect file.history[1..] == earlier
    expect file.balance.value == 178.78 and firm.case(id).status is :with_owner
    wait(1m)
    expect since.outgoing_calls("MAIL").is_empty()
  })
}
