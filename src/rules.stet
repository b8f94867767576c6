// The rules that every change has to follow, whichever mutation made it. A change that breaks one
// saves nothing. Each `proved require` also has `stet prove` show that no mutation ever does.
part of state

pub State is saved_state.Stored {
  keeps_members = true
  keeps_jobs = true
  staff_role = Role.mechanic.rank()  // The lowest rank for an export that takes `Staff`.

  fn rules(before: State, after: State, edit tx: Tx) {
    // A new table won't compile until it's listed here.
    State { time_zone: _, names, machines, requests, ledgers, estimates } = after
    books = private_rows.read_as(shop)
    is_staff = tx.role >= Role.mechanic.rank()
    is_owner = tx.role >= Role.owner.rank()

    only_own_name = names.all_changes(before.names, (id, _, _) => id == tx.user_id)
    tx.guard_rule("only staff can set someone else's name", only_own_name or is_staff)

    by_owner = machines.all_changes(before.machines, (_, _, _) => is_owner)
      and ledgers.all_changes(before.ledgers, (id, was, now) => {
        is_owner
          or (was is not none
            and now is not none
            and before.ledger(books, id).purchase == after.ledger(books, id).purchase)
      })

    kept_fleet = tx.keeps_rule("only the owner changes a machine or its price", by_owner)
    proved require kept_fleet

    in_order = requests.all_changes(before.requests, (_, was, now) => is_next_step(was, now))
    kept_order = tx.keeps_rule("a request only moves through its stages in order", in_order)
    proved require kept_order

    is_own_report = requests.all_changes(before.requests, (_, was, now) => {
      is_reporter = now?.reporter_id == tx.user_id
      if was is none or now?.stage == :withdrawn { is_reporter } else { is_staff }
    })

    kept_reporters = tx.keeps_rule(
      "people report in their own name, and a worker can only withdraw",
      is_own_report,
    )
    proved require kept_reporters

    before_start = estimates.all_changes(before.estimates, (id, _, now) => {
      is_staff and now is not none and requests.get(id)?.stage == :estimated
    })

    kept_estimates =
      tx.keeps_rule("only staff change an estimate, and never under a started repair", before_start)
    proved require kept_estimates

    as_shown = estimates.all_changes(before.estimates, (id, _, _) => {
      estimate = after.estimate(books, id) else return true
      estimate.verdict is :not_given
        or (is_owner and has_same_terms(before.estimate(books, id), estimate))
    })

    kept_verdicts =
      tx.keeps_rule("only the owner approves, and only the estimate as it stands", as_shown)
    proved require kept_verdicts

    was_cleared = requests.all_changes(before.requests, (id, _, now) => {
      request = now else return true
      request.stage is not :under_way or before.is_cleared(books, id, request.machine_id, tx.now)
    })

    kept_limit =
      tx.keeps_rule("a repair that outweighs the value starts only with approval", was_cleared)
    proved require kept_limit

    // The rule above weighs each repair by itself. This one looks at where they leave the machine.
    fits_afterward = requests.all_changes(before.requests, (id, _, now) => {
      request = now else return true
      request.stage is not :under_way
        or after.estimate(books, id)?.verdict == :approved
        or after.ledger(books, request.machine_id).balance(after.date_at(tx.now)).headroom() >= 0
    })

    tx.guard_rule("repairs that start together are weighed together", fits_afterward)

    is_counted = requests.all_changes(before.requests, (_, _, now) => {
      now is none or (now is some(request) and after.counts_under_way(books, request.machine_id))
    }) and ledgers.all_changes(before.ledgers, (id, _, _) => after.counts_under_way(books, id))

    tx.guard_rule("a ledger counts just the repairs that are under way", is_counted)

    is_billed = requests.all_changes(before.requests, (id, _, now) => {
      request = now else return true
      request.stage is not :finished or after.ledger(books, request.machine_id).bills.has(id)
    })

    kept_billing = tx.keeps_rule("a repair is finished with a bill", is_billed)
    proved require kept_billing

    from_repair = ledgers.all_changes(before.ledgers, (machine_id, _, _) => {
      if is_owner { return true }
      (was, now) = (before.ledger(books, machine_id), after.ledger(books, machine_id))
      was.bills.all((id, bill) => now.bills.get(id) == bill)
        and now.bills.all((id, _) => was.bills.has(id) or requests.get(id)?.stage == :finished)
    })

    tx.guard_rule("only the owner changes a bill, or adds one by hand", from_repair)
  }
}

// A request is never removed, and its stage is all that changes.
fn is_next_step(was: Request?, now: Request?) -> Bool {
  request = now else return false
  earlier = was else return request.stage is :reported
  may_follow(earlier.stage, request.stage)
    and request == Request { ..earlier, stage: request.stage }
}

table may_follow(from: Stage, to: Stage) -> Bool {
  :reported                             | :estimated or :withdrawn or :dismissed => true
  :estimated                            | :under_way or :dismissed               => true
  :under_way                            | :estimated or :finished                => true
  :reported or :estimated or :under_way | :retired                               => true
  _                                     | _                                      => false
}

fn has_same_terms(was: Estimate?, now: Estimate) -> Bool {
  was is some(earlier) and now == Estimate { ..earlier, verdict: now.verdict }
}

// This restates the brief, and on purpose doesn't use the statuses that the mutations go by.
fn State.is_cleared(self, books: Reader, request_id: Str, machine_id: Str, now: Moment) -> Bool {
  estimate = @estimate(books, request_id) else return false
  Balance { value, billed, under_way } = @ledger(books, machine_id).balance(@date_at(now))
  match estimate.verdict {
    :approved => true
    :sent_back(_) => false
    :not_given => billed + under_way + estimate.amount <= value
  }
}

fn State.counts_under_way(self, books: Reader, machine_id: Str) -> Bool {
  counted = @ledger(books, machine_id).under_way
  started = @open_requests(machine_id).filter(((_, request)) => request.stage is :under_way)
  counted.size == started.size
    and started.all(((id, _)) => counted.get(id) == @estimate(books, id)?.amount)
}
