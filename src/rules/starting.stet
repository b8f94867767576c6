// The functions behind the rules on starting a repair, and on counting it from then on. Together,
// those rules keep repairs within the machine's value unless the owner approves.
part of state

fn starts_were_cleared(before: State, after: State, books: Reader, now: Moment) -> Bool {
  after.requests.all_changes(before.requests, (id, _, changed) => {
    request = changed else return true
    request.stage is not :under_way
      or before.may_go_ahead(books, request.machine_id, id, before.date_at(now))
  })
}

// This restates the brief, and on purpose doesn't use the mutations' statuses or sums.
fn State.may_go_ahead(self, books: Reader, machine_id: Str, id: Str, today: Date) -> Bool {
  estimate = @estimate(books, id) else return false
  (ledger, approvals) = (@ledger(books, machine_id), @approvals(books, machine_id))
  match estimate.verdict {
    :approved => true
    :sent_back(_) | :resubmitted => false
    :not_given => recount.has_room_for(ledger, approvals, id, estimate.amount, today)
  }
}

// `starts_were_cleared` weighs each repair by itself. This one looks at where they leave the
// machine. It counts the approvals from before, since a later one doesn't undo a start.
fn starts_fit_together(before: State, after: State, books: Reader, now: Moment) -> Bool {
  claim every id: Text {
    if is_start_or_finish(before.repairs(), after.repairs(), id)
        and (after.requests.row(id)?.stage == :finished
          or is_affordable(before.repairs(), after.repairs(), id, before.date_at(now))) {
      result
    }
  }

  after.requests.all_changes(before.requests, (id, _, changed) => {
    request = changed else return true
    if request.stage is not :under_way { return true }
    ledger = after.ledger(books, request.machine_id)
    approvals = before.approvals(books, request.machine_id)
    after.estimate(books, id)?.verdict == :approved
      or recount.spare_cents(ledger, approvals, before.date_at(now)) >= 0
  })
}

// A repair that has started is then weighed with each later one, whatever happens to it afterward.
fn started_repairs_stay_counted(before: State, after: State, books: Reader) -> Bool {
  claim every machine_id: Text, id: Text {
    if is_billed_by_hand(before, after, machine_id, id)
        and identical(after.requests, before.requests) {
      result
    }
  }

  claim every id: Text {
    if is_start_or_finish(before.repairs(), after.repairs(), id) { result }
  }

  counted_at_start = after.requests.all_changes(before.requests, (id, _, changed) => {
    request = changed else return true
    if request.stage is not :under_way { return true }
    estimate = after.estimate(books, id) else return false
    after.ledger(books, request.machine_id).begun.get(id) == estimate.amount
  })

  none_dropped = after.ledgers.all_changes(before.ledgers, (machine_id, was, changed) => {
    earlier = was else return true
    ledger = opened(books, changed else return false)
    opened(books, earlier).begun.all((id, amount) => {
      ledger.begun.get(id) == amount
        or ledger.bills.has(id)
        or after.is_retired(machine_id)
        or is_starting(before, after, machine_id, id)
    })
  })

  counted_at_start and none_dropped
}

fn is_starting(before: State, after: State, machine_id: Str, id: Str) -> Bool {
  after.is_under_way(machine_id, id) and not before.is_under_way(machine_id, id)
}

fn State.is_under_way(self, machine_id: Str, id: Str) -> Bool {
  request = @requests.get(id) else return false
  request.machine_id == machine_id and request.stage is :under_way
}

fn ledgers_match_requests(before: State, after: State, books: Reader) -> Bool {
  var counted = Set<Text>()  // A retirement changes many of one machine's requests.
  after.ledgers.all_changes(before.ledgers, (id, _, _) => after.counts_begun(books, id))
    and after.requests.all_changes(before.requests, (_, _, changed) => {
      request = changed else return true
      if counted.has(request.machine_id) { return true }
      if not after.counts_begun(books, request.machine_id) { return false }
      counted.add(request.machine_id)
      true
    })
}

fn State.counts_begun(self, books: Reader, machine_id: Str) -> Bool {
  counted = @ledger(books, machine_id).begun
  begun = @open_requests(machine_id).filter(((_, request)) => request.stage.is_begun)
  counted.size == begun.size and begun.all(((id, request)) => {
    amount = counted.get(id) else return false
    request.stage is :stopped or @estimate(books, id)?.amount == amount
  })
}

// ## What the calls claim, toward these rules

// The repair is approved, or it doesn't follow a send-back and its machine has room for it.
// `repairs.permitted` claims this.
pub spec fn Repairs.is_cleared(self, id: Text, today: Date) -> Bool {
  opaque
  request = @requests.row(id) else return false
  estimate = @estimate(id) else return false
  ledger = @ledger(request.machine_id) else return false
  approvals = @approvals(request.machine_id)
  estimate.verdict is :approved
    or (estimate.verdict is :not_given
      and not approvals.has(id)
      and recount.has_room_for(ledger, approvals, id, estimate.amount, today))
}

// The repair is approved, or its machine is worth all its costs. `State.start_repair` claims this.
spec fn is_affordable(before: Repairs, after: Repairs, id: Text, today: Date) -> Bool {
  opaque
  request = after.requests.row(id) else return false
  ledger = after.ledger(request.machine_id) else return false
  after.estimate(id)?.verdict == :approved
    or recount.spare_cents(ledger, before.approvals(request.machine_id), today) >= 0
}
