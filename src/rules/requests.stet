// The functions behind the rules on who reports trouble, and on the stages that a request goes
// through.
part of state

// A request is never removed, and its stage is all that changes.
fn stages_are_in_order(before: State, after: State) -> Bool {
  after.requests.all_changes(before.requests, (_, was, changed) => {
    request = changed else return false
    earlier = was else return request.stage is :reported
    may_follow(earlier.stage, request.stage)
      and request == Request { ..earlier, stage: request.stage }
  })
}

// Once a repair has started, it ends only by a finish or a retirement, and both have a bill.
table may_follow(from: Stage, to: Stage) -> Bool {
  :reported  | :estimated or :withdrawn or :dismissed or :retired => true
  :estimated | :under_way or :dismissed or :retired => true
  :under_way | :stopped or :finished or :retired    => true
  :stopped   | :under_way or :retired               => true
  _          | _                                    => false
}

fn reports_are_own(before: State, after: State, user_id: Str, is_staff: Bool) -> Bool {
  after.requests.all_changes(before.requests, (_, was, changed) => {
    is_reporter = changed?.reporter_id == user_id
    if was is none or changed?.stage == :withdrawn { is_reporter } else { is_staff }
  })
}
