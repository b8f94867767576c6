import calls { Edit }
import test_tabs { css }
import server/scenarios
import ./firm { Firm, mower_details }
import ./fleet
import ./jobs
import ./machines { Details }
import ./main { play }

with scenarios

fn lines(entries: [Entry]) -> List<Text> { entries.reversed().map(it => "{it.who} {it.deed}") }

test "a request's history has each estimate, and what the owner said of it" {
  play(() => {
    firm = Firm()
    (id, _) = (firm.estimated(900), firm.report("It smokes"))
    firm.send_back(id)
    firm.estimate(id, 600)
    firm.approve(id)
    firm.start(id)
    firm.finish(id, 612.5)
    expect lines(firm.mechanic.send(Server.jobs.file(id)).history) == [
      "wes reported “It stalls”",
      "mo estimated $900 for “New carburetor”",
      "Owner sent back the estimate of $900: “Try a used part”",
      "mo estimated $600 for “New carburetor”",
      "Owner approved the estimate of $600",
      "mo started the repair",
      "mo finished the repair for $612.50",
    ]
  })
}

test "a machine's history has each change to the figures that it's weighed by" {
  play(() => {
    firm = Firm()
    dearer = Details { ..mower_details(), price: 2000 }
    _ = firm.owner.send(Server.machines.update(firm.mower, Edit.of(mower_details(), dearer)))
    firm.add_bill(50, "2027-01-01")
    _ = firm.owner.send(firm.correction(60))
    firm.retire()
    expect lines(firm.mechanic.send(Server.fleet.file(firm.mower)).history) == [
      "Owner added the machine: $1,461 on Jul 13, 2024, to last 4 years",
      "Owner changed its purchase to $2,000 on Jul 13, 2024, to last 4 years",
      "Owner recorded a bill of $50 on Jan 1, 2027 for “New blades”",
      "Owner corrected a bill of $50 on Jan 1, 2027 to $60 on Jan 1, 2027 for “New blades”",
      "Owner retired the machine",
    ]
  })
}

test "a long history shows its latest lines until the rest are asked for" with test_tabs {
  play(() => {
    firm = Firm()
    _ = (firm.repaired(10, 11), firm.repaired(20, 22))
    tab = firm.mechanic.open_tab("/machines/{firm.mower}")
    expect tab.texts(css(".history p"))[0] == "mo finished the repair for $22"
    expect tab.count(css(".history p")) == 8
    tab.click("Show all 9")
    expect tab.texts(css(".history p"))[8].starts_with("Owner added the machine")
  })
}
