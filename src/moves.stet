// A move changes requests and their machine's ledger together. There are three: starting a repair,
// finishing one, and retiring a machine. Their claims are steps toward the rules, since a proof in
// one piece, from the mutation to the rule, is more than the prover will search for.
part of state

// ## Starting and finishing

pub fn State.start_repair(edit self, books: Reader, id: Text) {
  proved require books.owner == shop
  claim @requests.differs_only_at(old @requests, id)
  claim if (old @requests).row(id)?.stage is some(:estimated | :stopped) {
    is_start_or_finish((old self).repairs(), @repairs(), id)
  }

  // `starts_fit_together` in rules/starting.stet needs this.
  claim every day: Date {
    if (old self).repairs().is_cleared(id, day) {
      is_affordable((old self).repairs(), @repairs(), id, day)
    }
  }

  cleared = @estimate(books, id) else panic("only an estimate is cleared to start")
  @move_request(books, id, :under_way, ledger => ledger.start_repair(id, cleared.amount))
}

pub fn State.finish_repair(edit self, books: Reader, id: Text, cost: Amount, today: Date) {
  proved require books.owner == shop
  claim @requests.differs_only_at(old @requests, id)
  claim if (old @requests).row(id)?.stage == :under_way {
    is_start_or_finish((old self).repairs(), @repairs(), id)
  }

  // `repairs.finish` passes these on, the first to `finishes_are_billed` in rules/finishing.stet.
  claim is_billed((old self).repairs(), @repairs(), id, today)
  claim @repairs().bill(id)?.amount == cost

  started = @estimate(books, id) else panic("a started repair has an estimate")
  bill = Bill { amount: cost, paid_on: today, work: started.work }
  @move_request(books, id, :finished, ledger => ledger.finish_repair(id, bill))
}

// Call this once a repair is billed. If the owners have to be told of it, this saves its notice and
// returns true.
pub fn State.note_overrun(edit self, books: Reader, id: Text, today: Date) -> Bool {
  proved require books.owner == shop

  // `overruns_have_notices` in rules/finishing.stet needs `is_noted`.
  claim identical(self, State { ..old self, notices: @notices })
  claim @repairs().is_noted(old @notices, @notices, id, today)
  claim result == (@notices.row(id) is not none and (old @notices).row(id) is none)
  claim @notices.differs_only_at(old @notices, id) and (result or identical(@notices, old @notices))

  machine_id = @requests.get(id)?.machine_id else panic("the caller has found this request")
  tally = @tally(books, machine_id, today)
  balance = tally.balance
  estimate = @estimate(books, id)?.amount else panic("a finished repair has an estimate")
  cost = tally.ledger.bills[id].amount
  if cost <= estimate or balance.costs() <= balance.value { return false }
  machine_name = @machines.get(machine_id)?.name else panic("a request's machine exists")
  notice = Notice { machine_name, estimate, cost, costs: balance.costs(), value: balance.value }
  @notices.insert(id, in_books(notice))
  true
}

// Moves a request to a stage, and makes the edit to its machine's ledger that goes with that.
fn State.move_request(edit self, books: Reader, id: Str, stage: Stage, record: fn(edit Ledger)) {
  request = @requests.get(id) else panic("the caller has found this request")
  var ledger = @ledger(books, request.machine_id)
  record(edit ledger)
  @ledgers.put(request.machine_id, in_books(ledger))
  @requests.put(id, Request { ..request, stage })
}

// One request changes, and its machine's ledger changes only in that request's entries. New trouble
// may be reported with it. These rules need that:
// - rules/starting.stet: `starts_fit_together` and `started_repairs_stay_counted`
// - rules/finishing.stet: `finishes_are_billed` and `overruns_have_notices`
// - rules/bills.stet: `bills_come_from_repairs`, `bills_stay` and `corrections_have_lines`
// - rules/machines.stet: `fleet_is_unchanged`
pub spec fn is_start_or_finish(before: Repairs, after: Repairs, id: Text) -> Bool {
  opaque
  request = before.requests.row(id) else return false
  moved = after.requests.row(id) else return false
  was = before.ledger(request.machine_id) else return false
  ledger = after.ledger(request.machine_id) else return false
  is_finish = request.stage is :under_way
    and moved.stage is :finished
    and not was.bills.has(id)
    and ledger.bills.has(id)
    and others_are_kept(id, was.bills, ledger.bills)

  is_start = request.stage is :estimated | :stopped
    and moved.stage is :under_way
    and identical(ledger.bills, was.bills)
    and after.estimate(id) is some(estimate)
    and ledger.begun.get(id) == estimate.amount

  keeps_others = every other: Text {
    other == id
      or identical(after.requests.row(other), before.requests.row(other))
      or (before.requests.row(other) is none and after.requests.row(other)?.stage == :reported)
  }

  keeps_others
    and after.ledgers.differs_only_at(before.ledgers, request.machine_id)
    and moved.machine_id == request.machine_id
    and identical(ledger.purchase, was.purchase)
    and others_are_kept(id, was.begun, ledger.begun)
    and (is_start or is_finish)
}

// ## Retiring

// Retires a machine, and closes its open requests. `last_bills` has a bill for each of its repairs
// that has begun, by request id.
pub fn State.retire(
  edit self,
  books: Reader,
  machine_id: Str,
  last_bills: Map<Text, Bill>,
  now: Moment,
) {
  machine = @machines.get(machine_id) else panic("the caller has found this machine")
  var ledger = @ledger(books, machine_id)
  ledger.cut_short(last_bills)
  close_requests(edit @requests, machine_id)
  @ledgers.put(machine_id, in_books(ledger))
  @machines.put(machine_id, Machine { ..machine, retired_at: now })
}

fn close_requests(edit requests: Requests, machine_id: Str) {
  // `retired_machines_are_closed` and `closures_match_retirements` in rules/machines.stet need
  // these.
  claim requests.count_by(it => it.open, machine_id) == 0
  claim only_retires(machine_id, old requests, requests)

  ids = requests.all_with_key(it => it.open, machine_id).keys()
  for done, id in ids {
    invariant only_retires(machine_id, old requests, requests)

    // The open requests are just those that the loop has yet to reach.
    invariant requests.rows_with(it => it.open, machine_id).size() == ids.size - done
    invariant every i in done..ids.size {
      requests.rows_with(it => it.open, machine_id).has(ids[i])
    }

    _ = requests.update(id, request => { request.stage = :retired })
  }
}

// Each request is either as it was, or is this machine's and retired with nothing else changed.
spec fn only_retires(machine_id: Str, before: Requests, after: Requests) -> Bool {
  every id: Text {
    identical(after.row(id), before.row(id))
      or (before.row(id) is some(request)
        and request.machine_id == machine_id
        and identical(after.row(id), some(Request { ..request, stage: :retired })))
  }
}
