// Splitting a job, over whole sequences of calls. The mechanic has three requests for a mower
// that's worth $500, and the owner does nothing.
import calls { Seen }
import ../share/money { Usd }
import ./jobs { Case }
import ./repairs

type Call = estimate(Amount) | start | finish(Amount) | dismiss

const every_call: List<Call> = [
  :estimate(50), :estimate(450), :start, :finish(50), :finish(450), :dismiss,
]

// What one request has come to, going only by which calls were accepted.
type Part =
  | reported
  | estimated(Usd)
  | started(Usd)
  | stopped(started_at: Usd, estimate: Usd)
  | billed(estimate: Usd, cost: Usd)
  | dismissed

fn Part.after(self, call: Call) -> Part {
  match (self, call) {
    (:reported | :estimated(_), :estimate(amount)) => :estimated(amount)
    (:started(earlier) | :stopped(earlier, _), :estimate(amount)) => :stopped(earlier, amount)
    (:reported | :estimated(_), :dismiss) => :dismissed
    (:estimated(amount) | :stopped(_, amount), :start) => :started(amount)
    (:started(amount), :finish(cost)) => :billed(amount, cost)
    else => panic("a call was accepted out of turn")
  }
}

fn Part.cost(self) -> Usd {
  match self {
    :started(amount) | :stopped(amount, _) | :billed(_, amount) => amount
    else => 0
  }
}

fn Part.overrun(self) -> Usd {
  if self is :billed(estimate, cost) and cost > estimate { cost - estimate } else { 0 }
}

// Gives the State that the real mutation leaves, or none if it refuses.
fn State.after(self, id: Str, call: Call) -> State? {
  var db = copy self, tx = saved_state.fake_tx("mo", today.start_of_day(), Role.mechanic.rank())
  seen = Seen.of(Case(db, books(), id, today).version)
  {
    match call {
      :estimate(amount) => repairs.estimate(edit db, edit tx, seen, amount, "New belt")
      :start => repairs.start(edit db, edit tx, seen)
      :finish(cost) => repairs.finish(edit db, edit tx, seen, cost)
      :dismiss => repairs.dismiss(edit db, edit tx, seen, "It's fine")
    }
  } catch _ {
    return none
  }

  saved_state.run_rules(self, db, edit tx)
  expect tx.broken_rule is none
  db
}

test "in no order of calls do a job's parts pass the value, except by their overruns" {
  set_time_limit(2m)
  ids = ["job", "second", "third"]
  var first = shop_with()
  for id in ids { first.requests.put(id, request_by("ann")) }

  // Each mix of parts is explored once, so the search ends however long the sequences get.
  var reached = Set<List<Part>>(), unexplored = List<(State, List<Part>)>()
  unexplored.push((first, List.filled(3, Part.reported)))
  while unexplored.pop() is some((db, parts)) {
    costs = parts.sum(one => one.cost())
    expect costs - parts.sum(one => one.overrun()) <= 500
    for at, id in ids {
      for call in every_call {
        outcome = db.after(id, call)
        if call is :start and parts[at] is :estimated(amount) | :stopped(_, amount) {
          expect (outcome is not none) == (costs - parts[at].cost() + amount <= 500)
        }

        changed = outcome else continue
        var next = copy parts
        next[at] = parts[at].after(call)
        if reached.add(next) { unexplored.push((copy changed, next)) }
      }
    }
  }

  expect reached.has([:billed(450, 450), :billed(50, 50), :dismissed])

  // This is where the rule stops: low estimates get any amount billed, as overruns.
  expect reached.has(List.filled(3, Part.billed(50, 450)))
}
