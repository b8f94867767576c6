import calls { Seen }
import test_tabs { css }
import server/scenarios { TestClient, anonymous, checkpoint, kill, start }
import ../share/roles { Role }
import ./account { mailed_code, signed_in, take_name }
import ./desk
import ./firm { Firm, mower_details }
import ./fleet
import ./jobs
import ./machines { Details }
import ./main { play, play_in }
import ./people { id_of, invited }
import ./repairs
import ./reports
import ./reset

with scenarios

fn lines(entries: [Entry]) -> List<Text> {
  entries.reversed().map(it => "{it.who} ({it.role?.name else "no role"}) {it.deed}")
}

test "a request's history has each estimate, and what the owner said of it" {
  play(() => {
    firm = Firm()
    (id, _) = (firm.estimated(900), firm.report("It smokes"))
    firm.send_back(id)
    firm.estimate(id, 600)
    firm.approve(id)
    firm.start(id)
    firm.finish(id, 612.5)
    expect lines(firm.mechanic.send(Server.jobs.file(id)).history) == [
      "wes (worker) reported “It stalls”",
      "mo (mechanic) estimated $900 for “New carburetor”",
      "Owner (owner) sent back the estimate of $900: “Try a used part”",
      "mo (mechanic) estimated $600 for “New carburetor”",
      "Owner (owner) approved the estimate of $600",
      "mo (mechanic) started the repair",
      "mo (mechanic) finished the repair for $612.50",
    ]
  })
}

test "a machine's history has each change to the figures that it's weighed by" {
  play(() => {
    firm = Firm()
    firm.update(Details { ..mower_details(), price: 2000 })
    firm.add_bill(50, "2027-01-01")
    _ = firm.owner.send(firm.correction(60))
    firm.retire()
    expect lines(firm.mechanic.send(Server.fleet.file(firm.machine_id)).history) == [
      "Owner (owner) added the machine: $1,461 on Jul 13, 2024, to last 4 years",
      "Owner (owner) changed its purchase to $2,000 on Jul 13, 2024, to last 4 years",
      "Owner (owner) recorded a bill of $50 on Jan 1, 2027 for “New blades”",
      "Owner (owner) corrected a bill of $50 on Jan 1, 2027 to $60 on Jan 1, 2027 for “New blades”",
      "Owner (owner) retired the machine",
    ]
  })
}

test "a long history shows its latest lines until the rest are asked for" with test_tabs {
  play(() => {
    firm = Firm()
    _ = (firm.repaired(10, 11), firm.repaired(20, 22))
    tab = firm.mechanic.open_tab("/machines/{firm.machine_id}")
    expect tab.texts(css(".history p"))[0] == "mo (mechanic) finished the repair for $22"
    expect tab.count(css(".history p")) == 8
    tab.click("Show all 9")
    expect tab.texts(css(".history p"))[8].starts_with("Owner (owner) added the machine")
  })
}

// ## Who did what

// What a machine's page shows, starting with the oldest.
fn lines_on_page(staff: TestClient, machine_id: Str) -> List<Text> {
  tab = staff.open_tab("/machines/{machine_id}")
  if tab.count(css(".history + button")) > 0 { tab.click(css(".history + button")) }
  tab.texts(css(".history p")).reversed()
}

test "a line keeps the name and the role that its author had" with test_tabs {
  play(() => {
    firm = Firm()
    take_name(firm.mechanic, "Mo")
    take_name(firm.worker, "\u{41e}wner")  // This begins with a Cyrillic letter.
    firm.mechanic.send(Server.repairs.dismiss(firm.seen(firm.report()), "No fuel"))
    take_name(firm.owner, "Dana")
    take_name(firm.mechanic, "Owner")
    _ = firm.mechanic.send(Server.reports.add(firm.machine_id, "It smokes", false))
    written: List<Text> = [
      "Owner (owner) added the machine: $1,461 on Jul 13, 2024, to last 4 years",
      "\u{41e}wner (worker) reported “It stalls”",
      "Mo (mechanic) closed the request with no repair: “No fuel”",
      "Owner (mechanic) reported “It smokes”",
    ]
    expect lines_on_page(firm.owner, firm.machine_id) == written

    firm.owner.send(Server.people.set_role(id_of(firm.owner, "mo"), :owner))
    kill()
    start([])
    expect lines_on_page(firm.owner, firm.machine_id) == written
  })
}

type Staffer = ann | bo
type Alias = max | sam | dana
type Step = add_line(Staffer) | rename(Staffer, Alias) | set_role(Staffer, Role) | restart
type Steps = List<Step> where it.size <= 12

test "through any changes of name and role, each line says who its author then was" (steps: Steps)
    with test_tabs {
  set_time_limit(2m)
  play(() => {
    firm = Firm()
    accounts = Staffer.all.map(who => invited(who.name, :mechanic))
    var names = Staffer.all.map(who => Text(who.name)), ranks = List.filled(2, Role.mechanic)
    var written = lines_on_page(firm.owner, firm.machine_id)
    for step in steps + [:add_line(:ann)] {
      match step {
        :add_line(who) => {
          _ = signed_in(who.name).send(Server.reports.add(firm.machine_id, "It stalls", false))
          written.push("{names[Int(who)]} ({ranks[Int(who)].name}) reported “It stalls”")
        }
        :rename(who, alias) => if not names.has(alias.name) {
          take_name(signed_in(who.name), alias.name)
          names[Int(who)] = alias.name
        }
        :set_role(who, role) => {
          firm.owner.send(Server.people.set_role(accounts[Int(who)].1, role))
          ranks[Int(who)] = role
        }
        :restart => {
          kill()
          start([])
        }
      }
    }

    expect lines_on_page(firm.owner, firm.machine_id) == written
  })
}

// The built server saved this before lines had their authors' names. Mo has started a repair in it.
const old_state_0: [u8] = embed "../samples/unsigned_history/state.0"
const old_state_1: [u8] = embed "../samples/unsigned_history/state.1"

// A scene can't check a password that a real server has hashed.
fn with_new_password(name: Str) -> TestClient {
  since = checkpoint()
  anonymous().send(Server.reset.send_link("{name}@example.com"))
  anonymous().send(Server.reset.set_password(mailed_code(name, since), "a-password"))
  signed_in(name)
}

test "a line that an earlier release saved keeps the name that it had, and has no role"
    with test_tabs {
  old_data: [(Str, [u8])] = [("data/state.0", old_state_0), ("data/state.1", old_state_1)]
  play_in("America/Chicago", files: old_data, () => {
    mo = with_new_password("mo")
    job = copy mo.send(Server.desk.overview()).jobs[0]
    written: List<Text> = [
      "Owner added the machine: $1,461 on Jul 13, 2024, to last 4 years",
      "Owner reported “It stalls”",
      "Mo estimated $100 for “New carburetor”",
      "Mo started the repair",
    ]
    expect lines_on_page(mo, job.machine.id) == written

    for name in ["Max", "Mack"] {
      take_name(mo, name)
      expect lines_on_page(mo, job.machine.id) == written
      kill()
      start([])
      expect lines_on_page(mo, job.machine.id) == written
    }

    mo.send(Server.repairs.finish(Seen.of(job.case.version), 90))
    expect lines_on_page(mo, job.machine.id)
      == written + ["Mack (mechanic) finished the repair for $90"]
  })
}
