// The rules that every change has to follow, whichever mutation made it. A change that breaks one
// saves nothing. Each `proved require` also has `stet prove` show that no mutation ever does. The
// claims about `is_move`, `is_cut_short` and `is_billed_by_hand` are steps in those proofs, and
// don't narrow the rules.
part of state

pub State is saved_state.Stored {
  keeps_members = true
  keeps_jobs = true
  staff_role = Role.mechanic.rank()  // The lowest rank for an export that takes `Staff`.

  fn rules(before: State, after: State, edit tx: Tx) {
    // A new table won't compile until it's listed here.
    State {
      utc_offset,
      names,
      old_names,
      machines: _,
      requests: _,
      replacements,
      ledgers: _,
      estimates: _,
      notices,
      quotes,
      history,
    } = after

    books = private_rows.read_as(shop)
    is_staff = tx.role >= Role.mechanic.rank()
    is_owner = tx.role >= Role.owner.rank()

    kept_limit = tx.keeps_rule(
      "a repair that outweighs the value starts only with approval",
      starts_were_cleared(before, after, books, tx.now),
    )
    proved require kept_limit

    kept_waiting = tx.keeps_rule(
      "only the owner closes a request that needs their approval",
      is_owner or dismissals_were_cleared(before, after, books, tx.now),
    )
    proved require kept_waiting

    kept_verdicts = tx.keeps_rule(
      "only the owner approves, and only the estimate as it stands",
      verdicts_fit_estimates(before, after, books, is_owner),
    )
    proved require kept_verdicts

    kept_send_backs = tx.keeps_rule(
      "a send-back holds from when it's given until an approval",
      send_backs_hold(before, after, books),
    )
    proved require kept_send_backs

    kept_estimates = tx.keeps_rule(
      "only staff change an estimate, and never under a started repair",
      estimates_come_first(before, after, is_staff),
    )
    proved require kept_estimates

    kept_order = tx.keeps_rule(
      "a request only moves through its stages in order",
      stages_are_in_order(before, after),
    )
    proved require kept_order

    kept_reporters = tx.keeps_rule(
      "people report in their own name, and a worker can only withdraw",
      reports_are_own(before, after, tx.user_id, is_staff),
    )
    proved require kept_reporters

    kept_billing = tx.keeps_rule(
      "a repair is finished with that day's bill for its work",
      finishes_are_billed(before, after, books, tx.now),
    )
    proved require kept_billing

    kept_spending = tx.keeps_rule(
      "a repair that's cut short is retired with that day's bill for its work",
      work_cut_short_is_billed(before, after, books, tx.now),
    )
    proved require kept_spending

    kept_notices = tx.keeps_rule(
      "a finish above both the estimate and the value leaves a notice of its figures",
      overruns_have_notices(before, after, books, tx.now),
    )
    proved require kept_notices

    kept_old_notices =
      tx.keeps_rule("a notice never changes", notices.all_old_rows(before.notices, _ => false))
    proved require kept_old_notices

    kept_bills = tx.keeps_rule(
      "only the owner changes a bill, or adds one by hand",
      is_owner or bills_come_from_repairs(before, after, books),
    )
    proved require kept_bills

    kept_all_bills = tx.keeps_rule("a bill is never removed", bills_stay(before, after, books))
    proved require kept_all_bills

    kept_fleet = tx.keeps_rule(
      "only the owner changes a machine or its price",
      is_owner or fleet_is_unchanged(before, after, books),
    )
    proved require kept_fleet

    kept_retirements = tx.keeps_rule(
      "a machine is never removed, or changed once it's retired",
      retirements_are_final(before, after),
    )
    proved require kept_retirements

    kept_closures = tx.keeps_rule(
      "a request is retired only along with its own machine",
      closures_match_retirements(before, after),
    )
    proved require kept_closures

    kept_quotes = tx.keeps_rule(
      "only staff change a quote",
      is_staff or quotes.all_changes(before.quotes, (_, _, _) => false),
    )
    proved require kept_quotes

    kept_ordered_quotes = tx.keeps_rule(
      "a quote doesn't change as it's ordered, or afterward",
      quotes.all_changes(before.quotes, (id, _, _) => {
        not before.replacements.has(id) and not replacements.has(id)
      }),
    )
    proved require kept_ordered_quotes

    kept_orders = tx.keeps_rule(
      "only the owner places an order or ends one",
      is_owner or replacements.all_changes(before.replacements, (_, _, _) => false),
    )
    proved require kept_orders

    kept_replacements = tx.keeps_rule(
      "a machine has one replacement at most, once it's retired and has a quote",
      replacements_follow_retirements(before, after, tx.now),
    )
    proved require kept_replacements

    kept_arrivals = tx.keeps_rule(
      "a replacement arrives as a new machine, with no bills or requests",
      arrivals_are_new(before, after, books),
    )
    proved require kept_arrivals

    kept_history =
      tx.keeps_rule("history is only added to", history.all_old_rows(before.history, _ => false))
    proved require kept_history

    kept_corrections = tx.keeps_rule(
      "a change to a request's bill adds a line to that request's history",
      corrections_have_lines(before, after, books),
    )
    proved require kept_corrections

    kept_old_names = tx.keeps_rule(
      "the names on older lines are set aside just once",
      before.old_names.size() == 0 or old_names.all_changes(before.old_names, (_, _, _) => false),
    )
    proved require kept_old_names

    kept_calendar = tx.keeps_rule(
      "only the server sets the offset from UTC, within the range of time zones",
      utc_offset == before.utc_offset or (tx.user_id == "" and -12h <= utc_offset <= 14h),
    )
    proved require kept_calendar

    kept_total = tx.keeps_rule(
      "repairs that start together are weighed together",
      starts_fit_together(before, after, books, tx.now),
    )
    proved require kept_total

    kept_counted = tx.keeps_rule(
      "a repair is counted from its start until it's billed or retired",
      started_repairs_stay_counted(before, after, books),
    )
    proved require kept_counted

    tx.guard_rule(
      "a ledger counts just the repairs that have begun",
      ledgers_match_requests(before, after, books),
    )
    tx.guard_rule(
      "a new line has its author's name and role",
      lines_are_signed(before, after, books, tx.user_id, tx.role),
    )
    tx.guard_rule(
      "only staff can set someone else's name",
      is_staff or names.all_changes(before.names, (id, _, _) => id == tx.user_id),
    )
    tx.guard_rule(
      "a new or changed name is no other account's",
      new_names_are_free(before, after, tx.user_id, is_owner),
    )
  }

  // A new release also tests this on the rows that it starts with.
  fn invariants(before: State, after: State, edit checks: saved_state.Checks) {
    kept_closed = checks.keeps_rule(
      "a retired machine has no open requests",
      retired_machines_are_closed(before, after),
    )
    proved require kept_closed
  }
}

// ## Names

// Only the owner whom the server adds at its start is both an owner and nameless until now.
fn new_names_are_free(before: State, after: State, user_id: Str, is_owner: Bool) -> Bool {
  after.names.all_changes(before.names, (id, was, changed) => {
    name = changed else return true
    was == name
      or (was is none and id == user_id and is_owner)
      or after.names.count_by(it => it.name, unicode.name_key(name)) == 1
  })
}

// ## History

fn lines_are_signed(before: State, after: State, books: Reader, user_id: Str, rank: Int) -> Bool {
  author = Author { name: before.names.get(user_id) else "", rank }
  after.history.all_changes(before.history, (_, _, changed) => {
    opened(books, changed else return true).author == author
  })
}

// A request's page shows its bill as it is now, so its history has to say how that came about.
fn corrections_have_lines(before: State, after: State, books: Reader) -> Bool {
  claim every machine_id: Text, id: Text {
    if is_billed_by_hand(before, after, machine_id, id) { result }
  }

  claim every id: Text, day: Date {
    if is_cut_short(before.repairs(), after.repairs(), id, day) { result }
  }

  claim every id: Text {
    if is_move(before.repairs(), after.repairs(), id) { result }
  }

  after.ledgers.all_changes(before.ledgers, (machine_id, was, changed) => {
    (some(earlier), some(ledger)) = (was, changed) else return true
    bills = opened(books, ledger).bills
    next_line = after.history.get((machine_id, before.history.count_under(machine_id)))
    opened(books, earlier).bills.all((id, bill) => {
      bills.get(id) == bill
        or not after.requests.has(id)
        or (next_line is some(line) and opened(books, line).request_id == id)
    })
  })
}

// ## Approvals

// This restates the brief, and on purpose doesn't use the mutations' statuses or sums.
fn State.may_go_ahead(self, books: Reader, machine_id: Str, id: Str, today: Date) -> Bool {
  estimate = @estimate(books, id) else return false
  (ledger, approvals) = (@ledger(books, machine_id), @approvals(books, machine_id))
  match estimate.verdict {
    :approved => true
    :sent_back(_) | :resubmitted => false
    :not_given => recount.has_room_for(ledger, approvals, id, estimate.amount, today)
  }
}

fn dismissals_were_cleared(before: State, after: State, books: Reader, now: Moment) -> Bool {
  after.requests.all_changes(before.requests, (id, was, changed) => {
    request = changed else return true
    request.stage is not :dismissed
      or was?.stage == :reported
      or before.may_go_ahead(books, request.machine_id, id, before.date_at(now))
  })
}

fn starts_were_cleared(before: State, after: State, books: Reader, now: Moment) -> Bool {
  after.requests.all_changes(before.requests, (id, _, changed) => {
    request = changed else return true
    request.stage is not :under_way
      or before.may_go_ahead(books, request.machine_id, id, before.date_at(now))
  })
}

// The rule above weighs each repair by itself. This one looks at where they leave the machine. It
// counts the approvals from before, since a later one doesn't undo a start.
fn starts_fit_together(before: State, after: State, books: Reader, now: Moment) -> Bool {
  claim every id: Text {
    if is_move(before.repairs(), after.repairs(), id)
        and (after.requests.row(id)?.stage == :finished
          or is_affordable(before.repairs(), after.repairs(), id, before.date_at(now))) {
      result
    }
  }

  after.requests.all_changes(before.requests, (id, _, changed) => {
    request = changed else return true
    if request.stage is not :under_way { return true }
    ledger = after.ledger(books, request.machine_id)
    approvals = before.approvals(books, request.machine_id)
    after.estimate(books, id)?.verdict == :approved
      or recount.spare_cents(ledger, approvals, before.date_at(now)) >= 0
  })
}

fn verdicts_fit_estimates(before: State, after: State, books: Reader, is_owner: Bool) -> Bool {
  after.estimates.all_changes(before.estimates, (id, _, _) => {
    estimate = after.estimate(books, id) else return true
    if estimate.verdict is :not_given | :resubmitted { return true }
    shown = before.estimate(books, id) else return false
    is_owner and estimate == Estimate { ..shown, verdict: estimate.verdict }
  })
}

// With the rules above, such a request can't start, or be closed by a mechanic, in the meantime.
fn send_backs_hold(before: State, after: State, books: Reader) -> Bool {
  after.estimates.all_changes(before.estimates, (id, _, _) => {
    was_held = before.estimate(books, id)?.verdict is some(:sent_back(_) | :resubmitted)
    match after.estimate(books, id)?.verdict else :not_given {
      :not_given => not was_held
      :resubmitted => was_held
      :approved | :sent_back(_) => true
    }
  })
}

fn estimates_come_first(before: State, after: State, is_staff: Bool) -> Bool {
  after.estimates.all_changes(before.estimates, (id, _, changed) => {
    request = after.requests.get(id) else return false
    is_staff and changed is not none and request.stage is :estimated | :stopped
  })
}

// ## Requests

// A request is never removed, and its stage is all that changes.
fn stages_are_in_order(before: State, after: State) -> Bool {
  after.requests.all_changes(before.requests, (_, was, changed) => {
    request = changed else return false
    earlier = was else return request.stage is :reported
    may_follow(earlier.stage, request.stage)
      and request == Request { ..earlier, stage: request.stage }
  })
}

// Once a repair has started, it ends only by a finish or a retirement, and both have a bill.
table may_follow(from: Stage, to: Stage) -> Bool {
  :reported  | :estimated or :withdrawn or :dismissed or :retired => true
  :estimated | :under_way or :dismissed or :retired => true
  :under_way | :stopped or :finished or :retired    => true
  :stopped   | :under_way or :retired               => true
  _          | _                                    => false
}

fn reports_are_own(before: State, after: State, user_id: Str, is_staff: Bool) -> Bool {
  after.requests.all_changes(before.requests, (_, was, changed) => {
    is_reporter = changed?.reporter_id == user_id
    if was is none or changed?.stage == :withdrawn { is_reporter } else { is_staff }
  })
}

// ## Retiring

// This could be broken from either side: by retiring a machine, or by opening a request.
fn retired_machines_are_closed(before: State, after: State) -> Bool {
  State { machines, requests, .. } = after
  none_left_open = machines.all_changes(before.machines, (id, _, changed) => {
    changed?.retired_at is none or requests.count_by(it => it.open, id) == 0
  })

  none_opened = requests.all_new_values(
    before.requests,
    request => (request.machine_id, request.stage.is_open),
    ((id, is_open)) => not is_open
      or (machines.get(id) is some(machine) and machine.retired_at is none),
  )

  none_left_open and none_opened
}

fn retirements_are_final(before: State, after: State) -> Bool {
  after.machines.all_changes(before.machines, (_, was, changed) => {
    changed is not none and was?.retired_at is none
  })
}

// A change that retires a machine can't close another's requests under some other stage either.
fn closures_match_retirements(before: State, after: State) -> Bool {
  retires_nothing =
    after.machines.all_changes(before.machines, (_, _, changed) => changed?.retired_at is none)
  after.requests.all_changes(before.requests, (_, _, changed) => {
    request = changed else return true
    if request.stage is not :retired { return retires_nothing }
    after.is_retired(request.machine_id) and not before.is_retired(request.machine_id)
  })
}

fn State.is_retired(self, machine_id: Str) -> Bool {
  @machines.get(machine_id)?.retired_at is not none
}

// ## Replacing

// A machine has one row, so a second replacement could only come by changing or removing the first.
// An order can only be canceled or arrive, and an arrival is final.
fn replacements_follow_retirements(before: State, after: State, now: Moment) -> Bool {
  after.replacements.all_changes(before.replacements, (id, was, changed) => {
    if was?.new_machine_id is not none { return false }
    replacement = changed else return true
    if was is some(order) {
      return order == Replacement { ..replacement, new_machine_id: none }
    }

    after.is_retired(id)
      and after.quotes.has(id)
      and replacement.ordered_on == before.date_at(now)
      and replacement.new_machine_id is none
  })
}

fn arrivals_are_new(before: State, after: State, books: Reader) -> Bool {
  after.replacements.all_changes(before.replacements, (_, _, changed) => {
    id = changed?.new_machine_id else return true
    not before.machines.has(id)
      and after.machines.has(id)
      and after.ledger(books, id).bills.is_empty()
      and after.requests.all_changes(before.requests, (_, _, request) => request?.machine_id != id)
  })
}

// ## Ledgers

fn fleet_is_unchanged(before: State, after: State, books: Reader) -> Bool {
  claim every id: Text {
    if is_move(before.repairs(), after.repairs(), id)
        and identical(after.machines, before.machines) {
      result
    }
  }

  after.machines.all_changes(before.machines, (_, _, _) => false)
    and after.ledgers.all_changes(before.ledgers, (_, was, changed) => {
      (some(earlier), some(ledger)) = (was, changed) else return false
      opened(books, earlier).purchase == opened(books, ledger).purchase
    })
}

// A rule can't see what was typed, so it's `repairs.finish` that claims the bill's amount.
fn finishes_are_billed(before: State, after: State, books: Reader, now: Moment) -> Bool {
  claim every id: Text {
    if is_move(before.repairs(), after.repairs(), id)
        and is_billed(before.repairs(), after.repairs(), id, before.date_at(now)) {
      result
    }
  }

  after.requests.all_changes(before.requests, (id, _, changed) => {
    request = changed else return true
    if request.stage is not :finished { return true }
    bill = after.ledger(books, request.machine_id).bills.get(id) else return false
    bill.paid_on == before.date_at(now) and before.estimate(books, id)?.work == bill.work
  })
}

// Such a bill is no overrun, so it has no notice. This goes by machine, to read each ledger once.
fn work_cut_short_is_billed(before: State, after: State, books: Reader, now: Moment) -> Bool {
  claim every id: Text {
    if is_cut_short(before.repairs(), after.repairs(), id, before.date_at(now))
        and after.machines.differs_only_at(before.machines, id)
        and identical(after.notices, before.notices) {
      result
    }
  }

  after.machines.all_changes(before.machines, (machine_id, _, changed) => {
    if changed?.retired_at is none { return true }
    bills = after.ledger(books, machine_id).bills
    before.open_requests(machine_id).all(((id, request)) => {
      if not request.stage.is_begun { return true }
      bill = bills.get(id) else return false
      bill.paid_on == before.date_at(now)
        and before.estimate(books, id)?.work == bill.work
        and after.notices.has(id) == before.notices.has(id)
    })
  })
}

// No other finish leaves one. A rule can't see the queue, so the mail itself is left to the tests.
fn overruns_have_notices(before: State, after: State, books: Reader, now: Moment) -> Bool {
  claim every id: Text {
    if is_move(before.repairs(), after.repairs(), id)
        and after.repairs().is_noted(before.notices, after.notices, id, before.date_at(now)) {
      result
    }
  }

  after.requests.all_changes(before.requests, (id, _, changed) => {
    request = changed else return true
    if request.stage is not :finished { return true }
    ledger = after.ledger(books, request.machine_id)
    (some(estimate), some(bill)) =
      (after.estimate(books, id), ledger.bills.get(id)) else return false
    today = before.date_at(now)
    spare = recount.spare_cents(ledger, after.approvals(books, request.machine_id), today)
    if bill.amount <= estimate.amount or spare >= 0 {
      return after.notices.has(id) == before.notices.has(id)
    }

    notice = after.notice(books, id) else return false
    notice.estimate == estimate.amount
      and notice.cost == bill.amount
      and notice.value == ledger.purchase.value_on(today)
      and notice.costs.units == notice.value.units - spare
  })
}

fn bills_come_from_repairs(before: State, after: State, books: Reader) -> Bool {
  claim every id: Text {
    if is_move(before.repairs(), after.repairs(), id) { result }
  }

  after.ledgers.all_changes(before.ledgers, (machine_id, was, changed) => {
    (some(earlier), some(ledger)) = (was, changed) else return false
    (saved, bills) = (opened(books, earlier).bills, opened(books, ledger).bills)
    saved.all((id, bill) => bills.get(id) == bill)
      and bills.all((id, _) => saved.has(id) or is_finishing(before, after, machine_id, id))
  })
}

fn bills_stay(before: State, after: State, books: Reader) -> Bool {
  claim every id: Text, day: Date {
    if is_cut_short(before.repairs(), after.repairs(), id, day) { result }
  }

  claim every id: Text {
    if is_move(before.repairs(), after.repairs(), id) { result }
  }

  after.ledgers.all_changes(before.ledgers, (_, was, changed) => {
    earlier = was else return true
    bills = opened(books, changed else return false).bills
    opened(books, earlier).bills.all((id, _) => bills.has(id))
  })
}

fn is_starting(before: State, after: State, machine_id: Str, id: Str) -> Bool {
  after.is_under_way(machine_id, id) and not before.is_under_way(machine_id, id)
}

fn is_finishing(before: State, after: State, machine_id: Str, id: Str) -> Bool {
  before.is_under_way(machine_id, id) and after.requests.get(id)?.stage == :finished
}

fn State.is_under_way(self, machine_id: Str, id: Str) -> Bool {
  request = @requests.get(id) else return false
  request.machine_id == machine_id and request.stage is :under_way
}

// A repair that has started is then weighed with each later one, whatever happens to it afterward.
fn started_repairs_stay_counted(before: State, after: State, books: Reader) -> Bool {
  claim every machine_id: Text, id: Text {
    if is_billed_by_hand(before, after, machine_id, id)
        and identical(after.requests, before.requests) {
      result
    }
  }

  claim every id: Text {
    if is_move(before.repairs(), after.repairs(), id) { result }
  }

  counted_at_start = after.requests.all_changes(before.requests, (id, _, changed) => {
    request = changed else return true
    if request.stage is not :under_way { return true }
    estimate = after.estimate(books, id) else return false
    after.ledger(books, request.machine_id).begun.get(id) == estimate.amount
  })

  none_dropped = after.ledgers.all_changes(before.ledgers, (machine_id, was, changed) => {
    earlier = was else return true
    ledger = opened(books, changed else return false)
    opened(books, earlier).begun.all((id, amount) => {
      ledger.begun.get(id) == amount
        or ledger.bills.has(id)
        or after.is_retired(machine_id)
        or is_starting(before, after, machine_id, id)
    })
  })

  counted_at_start and none_dropped
}

fn ledgers_match_requests(before: State, after: State, books: Reader) -> Bool {
  var counted = Set<Text>()  // A retirement changes many of one machine's requests.
  after.ledgers.all_changes(before.ledgers, (id, _, _) => after.counts_begun(books, id))
    and after.requests.all_changes(before.requests, (_, _, changed) => {
      request = changed else return true
      if counted.has(request.machine_id) { return true }
      if not after.counts_begun(books, request.machine_id) { return false }
      counted.add(request.machine_id)
      true
    })
}

fn State.counts_begun(self, books: Reader, machine_id: Str) -> Bool {
  counted = @ledger(books, machine_id).begun
  begun = @open_requests(machine_id).filter(((_, request)) => request.stage.is_begun)
  counted.size == begun.size and begun.all(((id, request)) => {
    amount = counted.get(id) else return false
    request.stage is :stopped or @estimate(books, id)?.amount == amount
  })
}
