// Starting a repair and finishing it each change a request and its machine's ledger together.
// Each claims what it does, and the rules on ledgers claim that such a change keeps them. Proved in
// one piece, from the mutation to the rule, that's more than the prover will search for.
part of state

pub fn State.start_repair(edit self, books: Reader, id: Text) {
  proved require books.owner == shop
  claim @requests.differs_only_at(old @requests, id)
  claim if (old @requests).row(id)?.stage is some(:estimated | :stopped) {
    is_move((old self).repairs(), @repairs(), id)
  }

  claim every day: Date {
    if (old self).repairs().is_cleared(id, day) {
      is_affordable((old self).repairs(), @repairs(), id, day)
    }
  }

  cleared = @estimate(books, id) else panic("only an estimate is cleared to start")
  @move_request(books, id, :under_way, ledger => ledger.start_repair(id, cleared.amount))
}

pub fn State.finish_repair(edit self, books: Reader, id: Text, cost: Amount, today: Date) {
  proved require books.owner == shop
  claim @requests.differs_only_at(old @requests, id)
  claim if (old @requests).row(id)?.stage == :under_way {
    is_move((old self).repairs(), @repairs(), id)
  }

  claim is_billed((old self).repairs(), @repairs(), id, today)
  claim @repairs().bill(id)?.amount == cost

  started = @estimate(books, id) else panic("a started repair has an estimate")
  bill = Bill { amount: cost, paid_on: today, work: started.work }
  @move_request(books, id, :finished, ledger => ledger.finish_repair(id, bill))
}

// Call this once a repair is billed. If the owners have to be told of it, this saves its notice and
// returns true.
pub fn State.note_overrun(edit self, books: Reader, id: Text, today: Date) -> Bool {
  proved require books.owner == shop
  claim identical(self, State { ..old self, notices: @notices })
  claim @repairs().is_noted(old @notices, @notices, id, today)
  claim result == (@notices.row(id) is not none and (old @notices).row(id) is none)
  claim @notices.differs_only_at(old @notices, id) and (result or identical(@notices, old @notices))

  machine_id = @requests.get(id)?.machine_id else panic("the caller has found this request")
  tally = @tally(books, machine_id, today)
  balance = tally.balance
  estimate = @estimate(books, id)?.amount else panic("a finished repair has an estimate")
  cost = tally.ledger.bills[id].amount
  if cost <= estimate or balance.costs() <= balance.value { return false }
  machine_name = @machines.get(machine_id)?.name else panic("a request's machine exists")
  notice = Notice { machine_name, estimate, cost, costs: balance.costs(), value: balance.value }
  @notices.insert(id, in_books(notice))
  true
}

// Moves a request to a stage, and makes the edit to its machine's ledger that goes with that.
fn State.move_request(edit self, books: Reader, id: Str, stage: Stage, record: fn(edit Ledger)) {
  request = @requests.get(id) else panic("the caller has found this request")
  var ledger = @ledger(books, request.machine_id)
  record(edit ledger)
  @ledgers.put(request.machine_id, in_books(ledger))
  @requests.put(id, Request { ..request, stage })
}

// Retires a machine, and closes its open requests. `last_bills` has a bill for each of its repairs
// that has begun, by request id.
pub fn State.retire(
  edit self,
  books: Reader,
  machine_id: Str,
  last_bills: Map<Text, Bill>,
  now: Moment,
) {
  machine = @machines.get(machine_id) else panic("the caller has found this machine")
  var ledger = @ledger(books, machine_id)
  ledger.cut_short(last_bills)
  close_requests(edit @requests, machine_id)
  @ledgers.put(machine_id, in_books(ledger))
  @machines.put(machine_id, Machine { ..machine, retired_at: now })
}

fn close_requests(edit requests: Requests, machine_id: Str) {
  claim requests.count_by(it => it.open, machine_id) == 0
  claim only_retires(machine_id, old requests, requests)

  ids = requests.all_with_key(it => it.open, machine_id).keys()
  for done, id in ids {
    invariant only_retires(machine_id, old requests, requests)

    // The open requests are just those that the loop has yet to reach.
    invariant requests.rows_with(it => it.open, machine_id).size() == ids.size - done
    invariant every i in done..ids.size {
      requests.rows_with(it => it.open, machine_id).has(ids[i])
    }

    _ = requests.update(id, request => { request.stage = :retired })
  }
}

// Each request is either as it was, or is this machine's and retired with nothing else changed.
spec fn only_retires(machine_id: Str, before: Requests, after: Requests) -> Bool {
  every id: Text {
    identical(after.row(id), before.row(id))
      or (before.row(id) is some(request)
        and request.machine_id == machine_id
        and identical(after.row(id), some(Request { ..request, stage: :retired })))
  }
}

// ## What the claims say

type Notices = Table<Text, Private<Notice>>

// The tables that a move changes.
pub spec data Repairs {
  requests: Requests,
  ledgers: Table<Text, Private<Ledger>>,
  estimates: Table<Text, Private<Estimate>>,
}

pub spec fn State.repairs(self) -> Repairs {
  Repairs { requests: @requests, ledgers: @ledgers, estimates: @estimates }
}

pub spec fn Repairs.ledger(self, machine_id: Text) -> Ledger? {
  (try @ledgers.row(machine_id)).read(private_rows.read_as(shop))
}

pub spec fn Repairs.estimate(self, id: Text) -> Estimate? {
  (try @estimates.row(id)).read(private_rows.read_as(shop))
}

spec fn Repairs.approvals(self, machine_id: Text) -> Approvals {
  find_approvals(@requests, @estimates, private_rows.read_as(shop), machine_id)
}

pub spec fn Repairs.is_tallied(self, machine_id: Text, today: Date, tally: Tally) -> Bool {
  @ledger(machine_id) is some(ledger)
    and identical(tally, Tally(ledger, @approvals(machine_id), today))
}

pub spec fn Repairs.bill(self, id: Text) -> Bill? {
  request = try @requests.row(id)
  (try @ledger(request.machine_id)).bills.get(id)
}

// One request changes, and its machine's ledger changes only in that request's entries. New trouble
// may be reported with it.
pub spec fn is_move(before: Repairs, after: Repairs, id: Text) -> Bool {
  opaque
  request = before.requests.row(id) else return false
  moved = after.requests.row(id) else return false
  was = before.ledger(request.machine_id) else return false
  ledger = after.ledger(request.machine_id) else return false
  is_finish = request.stage is :under_way
    and moved.stage is :finished
    and not was.bills.has(id)
    and ledger.bills.has(id)
    and others_are_kept(id, was.bills, ledger.bills)

  is_start = request.stage is :estimated | :stopped
    and moved.stage is :under_way
    and identical(ledger.bills, was.bills)
    and after.estimate(id) is some(estimate)
    and ledger.begun.get(id) == estimate.amount

  keeps_others = every other: Text {
    other == id
      or identical(after.requests.row(other), before.requests.row(other))
      or (before.requests.row(other) is none and after.requests.row(other)?.stage == :reported)
  }

  keeps_others
    and after.ledgers.differs_only_at(before.ledgers, request.machine_id)
    and moved.machine_id == request.machine_id
    and identical(ledger.purchase, was.purchase)
    and others_are_kept(id, was.begun, ledger.begun)
    and (is_start or is_finish)
}

pub spec fn is_billed(before: Repairs, after: Repairs, id: Text, today: Date) -> Bool {
  opaque
  bill = after.bill(id) else return false
  bill.paid_on == today and before.estimate(id)?.work == bill.work
}

// One machine's ledger changes. It keeps its bills, and gains one for each repair that had begun.
pub spec fn is_cut_short(before: Repairs, after: Repairs, machine_id: Text, today: Date) -> Bool {
  opaque
  was = before.ledger(machine_id) else return false
  ledger = after.ledger(machine_id) else return false
  keeps_bills = every id, bill in was.bills { ledger.bills.get(id) == bill }
  bills_begun = every id: Text {
    if before.requests.row(id) is some(request)
        and request.machine_id == machine_id
        and request.stage.is_begun {
      ledger.bills.get(id) is some(bill)
        and bill.paid_on == today
        and before.estimate(id)?.work == bill.work
    }
  }

  after.ledgers.differs_only_at(before.ledgers, machine_id) and keeps_bills and bills_begun
}

// One bill is set. If it's a request's, the machine's next line of history is about that request.
pub spec fn is_billed_by_hand(before: State, after: State, machine_id: Text, id: Text) -> Bool {
  opaque
  was = before.repairs().ledger(machine_id) else return false
  ledger = after.repairs().ledger(machine_id) else return false
  line = after.history.row((machine_id, before.history.count_under(machine_id))) else return false
  after.ledgers.differs_only_at(before.ledgers, machine_id)
    and identical(ledger.begun, was.begun)
    and others_are_kept(id, was.bills, ledger.bills)
    and (after.requests.row(id) is none or line.read(private_rows.read_as(shop))?.request_id == id)
}

// The repair has a notice of its figures if it's due one, and otherwise hasn't been given one.
spec fn Repairs.is_noted(self, before: Notices, after: Notices, id: Text, today: Date) -> Bool {
  opaque
  request = @requests.row(id) else return false
  ledger = @ledger(request.machine_id) else return false
  (some(estimate), some(bill)) = (@estimate(id), ledger.bills.get(id)) else return false
  spare = recount.spare_cents(ledger, @approvals(request.machine_id), today)
  if bill.amount <= estimate.amount or spare >= 0 { return identical(after, before) }
  row = after.row(id) else return false
  notice = row.read(private_rows.read_as(shop)) else return false
  notice.estimate == estimate.amount
    and notice.cost == bill.amount
    and notice.value == ledger.purchase.value_on(today)
    and notice.costs.units == notice.value.units - spare
}

// The repair is approved, or it doesn't follow a send-back and its machine has room for it.
pub spec fn Repairs.is_cleared(self, id: Text, today: Date) -> Bool {
  opaque
  request = @requests.row(id) else return false
  estimate = @estimate(id) else return false
  ledger = @ledger(request.machine_id) else return false
  approvals = @approvals(request.machine_id)
  estimate.verdict is :approved
    or (estimate.verdict is :not_given
      and not approvals.has(id)
      and recount.has_room_for(ledger, approvals, id, estimate.amount, today))
}

// The estimate is waiting to start or restart, can't without the owner, and hasn't been sent back.
pub spec fn Repairs.is_with_owner(self, id: Text, today: Date) -> Bool {
  @requests.row(id)?.stage is some(:estimated | :stopped)
    and @estimate(id)?.verdict is some(:not_given | :resubmitted)
    and not @is_cleared(id, today)
}

// The repair is approved, or its machine is worth all its costs.
spec fn is_affordable(before: Repairs, after: Repairs, id: Text, today: Date) -> Bool {
  opaque
  request = after.requests.row(id) else return false
  ledger = after.ledger(request.machine_id) else return false
  after.estimate(id)?.verdict == :approved
    or recount.spare_cents(ledger, before.approvals(request.machine_id), today) >= 0
}
