// The rules that every change has to follow, whichever mutation made it. A change that breaks one
// saves nothing. Each `proved require` also has `stet prove` show that no mutation ever does.
part of state

pub State is saved_state.Stored {
  keeps_members = true
  keeps_jobs = true
  staff_role = Role.mechanic.rank()  // The lowest rank for an export that takes `Staff`.

  fn rules(before: State, after: State, edit tx: Tx) {
    // A new table won't compile until it's listed here.
    State { time_zone: _, names, machines, requests, purchases, estimates, bills: _ } = after
    books = private_rows.read_as(shop)
    is_staff = tx.role >= Role.mechanic.rank()
    is_owner = tx.role >= Role.owner.rank()

    only_own_name = names.all_changes(before.names, (id, _, _) => id == tx.user_id)
    tx.guard_rule("only staff can set someone else's name", only_own_name or is_staff)

    by_owner = machines.all_changes(before.machines, (_, _, _) => is_owner)
      and purchases.all_changes(before.purchases, (_, _, _) => is_owner)
    kept_fleet = tx.keeps_rule("only the owner changes a machine or its price", by_owner)
    proved require kept_fleet

    in_order = requests.all_changes(before.requests, (_, was, now) => is_next_step(was, now))
    kept_order = tx.keeps_rule("a request only moves through its stages in order", in_order)
    proved require kept_order

    is_own_report = requests.all_changes(before.requests, (_, was, now) => {
      is_reporter = now?.reporter_id == tx.user_id
      if was is none or now?.stage == :withdrawn { is_reporter } else { is_staff }
    })

    kept_reporters = tx.keeps_rule(
      "people report in their own name, and a worker can only withdraw",
      is_own_report,
    )
    proved require kept_reporters

    before_start = estimates.all_changes(before.estimates, (id, _, now) => {
      is_staff and now is not none and requests.get(id)?.stage == :estimated
    })

    kept_estimates =
      tx.keeps_rule("only staff change an estimate, and never under a started repair", before_start)
    proved require kept_estimates

    as_shown = estimates.all_changes(before.estimates, (id, _, _) => {
      estimate = after.estimate(books, id) else return true
      estimate.verdict is :not_given
        or (is_owner and has_same_terms(before.estimate(books, id), estimate))
    })

    kept_verdicts =
      tx.keeps_rule("only the owner approves, and only the estimate as it stands", as_shown)
    proved require kept_verdicts
  }
}

// A request is never removed, and its stage is all that changes.
fn is_next_step(was: Request?, now: Request?) -> Bool {
  request = now else return false
  earlier = was else return request.stage is :reported
  may_follow(earlier.stage, request.stage)
    and request == Request { ..earlier, stage: request.stage }
}

table may_follow(from: Stage, to: Stage) -> Bool {
  :reported                             | :estimated or :withdrawn or :dismissed => true
  :estimated                            | :under_way or :dismissed               => true
  :under_way                            | :estimated or :finished                => true
  :reported or :estimated or :under_way | :retired                               => true
  _                                     | _                                      => false
}

fn has_same_terms(was: Estimate?, now: Estimate) -> Bool {
  was is some(earlier) and now == Estimate { ..earlier, verdict: now.verdict }
}
