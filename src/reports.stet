// The workers' side: reporting trouble, and seeing whether a machine is coming back. Nothing here
// reads the shop's books.
import calls
import server/backend { Tx, User }
import ./access
import ./history
import ./machines { MachineTag }
import ./records { Request, Stage, Trouble }
import ./state { State }

pub type Outlook = undecided | coming_back | back | not_coming_back

fn outlook(is_retired: Bool, open_stages: [Stage]) -> Outlook {
  // Nobody is told that a machine is coming back while a decision on it is still to be made.
  claim if result is :coming_back {
    every stage in open_stages { stage is :under_way }
  }

  // Nor is anyone left wondering once all its repairs have started.
  claim if result is :undecided {
    any stage in open_stages { stage is not :under_way }
  }

  claim (result is :back) == (open_stages.is_empty() and not is_retired)
  claim (result is :not_coming_back) == is_retired

  if is_retired { return :not_coming_back }
  if open_stages.is_empty() { return :back }
  if open_stages.all(stage => stage is :under_way) { :coming_back } else { :undecided }
}

// What a worker is told of a retired machine's replacement.
pub type News = not_ordered | on_order | arrived(name: Text)

fn news(db: State, machine_id: Str) -> News {
  replacement = db.replacements.get(machine_id) else return :not_ordered
  new_id = replacement.new_machine_id else return :on_order
  :arrived(access.machine(db, new_id).name)
}

pub data OwnReport { key id: Text, trouble: Text, reported_at: Moment, may_withdraw: Bool }

pub data OwnMachine {
  tag: MachineTag,
  outlook: Outlook,
  replacement: News,
  reports: List<OwnReport> = [],
}

// Gives the machines that the caller has reported, starting with the latest. Each has their last
// report of it, and any earlier one that's still open.
export query mine(user: User, db: State) -> List<OwnMachine> {
  claim never uses access.books
  claim if succeeds {
    every shown in result { shown.outlook == true_outlook(db, shown.tag.id) }
  }

  claim if succeeds {
    every shown in result {
      every report in shown.reports { is_report_by(db, user.id, report) }
    }
  }

  var own = Map<Text, OwnMachine>()
  for (id, request) in reverse access.own_requests(db, user.id) {
    Request { machine_id, trouble, reported_at, stage, .. } = request
    if stage is :withdrawn or (own.has(machine_id) and not stage.is_open) { continue }
    report = OwnReport { id, trouble, reported_at, may_withdraw: stage is :reported }
    own.get_or_insert(machine_id, own_machine(db, machine_id)).reports.push(report)
  }

  own.values()
}

fn own_machine(db: State, id: Str) -> OwnMachine {
  claim if succeeds {
    result.tag.id == id and result.outlook == true_outlook(db, id)
  }

  machine = access.machine(db, id)
  open_stages = db.open_requests(id).map(((_, request)) => request.stage)

  // The index gives just the stages that the rows have. Without these, the proof needs a long
  // search.
  prove every stage in open_stages { stage.is_open and has_request(db, id, stage) }
  prove every stage: Stage {
    if stage.is_open and has_request(db, id, stage) { open_stages.has(stage) }
  }

  OwnMachine {
    tag: MachineTag(id, machine),
    outlook: outlook(machine.retired_at is not none, open_stages),
    replacement: news(db, id),
  }
}

// What the saved rows say of a machine, whoever made its requests.
pub spec fn true_outlook(db: State, id: Str) -> Outlook {
  opaque
  if db.machines.row(id)?.retired_at is not none { return :not_coming_back }
  if has_request(db, id, :reported) or has_request(db, id, :estimated) { return :undecided }
  if has_request(db, id, :stopped) { return :undecided }
  if has_request(db, id, :under_way) { :coming_back } else { :back }
}

spec fn is_report_by(db: State, user_id: Str, report: OwnReport) -> Bool {
  request = db.requests.row(report.id) else return false
  request.reporter_id == user_id and request.trouble == report.trouble
}

spec fn has_request(db: State, machine_id: Str, stage: Stage) -> Bool {
  any id: Text {
    db.requests.row(id) is some(request)
      and request.machine_id == machine_id
      and request.stage == stage
  }
}

export mutation add(
  edit db: State,
  edit tx: Tx,
  machine_id: Text,
  trouble: Trouble,
  is_down: Bool,
) -> Text {
  claim never uses access.books

  _ = access.machine_in_service(db, machine_id)
  id = tx.new_id()
  request = Request { machine_id, reporter_id: tx.user_id, reported_at: tx.now, trouble, is_down }
  db.requests.insert(id, request)
  history.record_for_request(edit db, tx, id, "reported “{trouble}”")
  id
}

export mutation withdraw(edit db: State, edit tx: Tx, id: Text) {
  claim never uses access.books

  request = access.own_request(db, tx.user_id, id)
  if request.stage is :withdrawn { return }
  if request.stage is not :reported {
    fail calls.invalid("The shop has already taken this up, so it can't be withdrawn.")
  }

  db.requests.put(id, Request { ..request, stage: :withdrawn })
  history.record_for_request(edit db, tx, id, "withdrew the report")
}
