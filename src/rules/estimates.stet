// The functions behind the rules on estimates, and on the owner's verdicts.
part of state

fn dismissals_were_cleared(before: State, after: State, books: Reader, now: Moment) -> Bool {
  after.requests.all_changes(before.requests, (id, was, changed) => {
    request = changed else return true
    request.stage is not :dismissed
      or was?.stage == :reported
      or before.may_go_ahead(books, request.machine_id, id, before.date_at(now))
  })
}

fn verdicts_fit_estimates(before: State, after: State, books: Reader, is_owner: Bool) -> Bool {
  after.estimates.all_changes(before.estimates, (id, _, _) => {
    estimate = after.estimate(books, id) else return true
    if estimate.verdict is :not_given | :resubmitted { return true }
    shown = before.estimate(books, id) else return false
    is_owner and estimate == Estimate { ..shown, verdict: estimate.verdict }
  })
}

// By `may_go_ahead`, such a request can't start, or be closed by a mechanic, in the meantime.
fn send_backs_hold(before: State, after: State, books: Reader) -> Bool {
  after.estimates.all_changes(before.estimates, (id, _, _) => {
    was_held = before.estimate(books, id)?.verdict is some(:sent_back(_) | :resubmitted)
    match after.estimate(books, id)?.verdict else :not_given {
      :not_given => not was_held
      :resubmitted => was_held
      :approved | :sent_back(_) => true
    }
  })
}

fn estimates_come_first(before: State, after: State, is_staff: Bool) -> Bool {
  after.estimates.all_changes(before.estimates, (id, _, changed) => {
    request = after.requests.get(id) else return false
    is_staff and changed is not none and request.stage is :estimated | :stopped
  })
}
