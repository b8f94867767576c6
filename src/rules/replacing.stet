// The functions behind the rules on a replacement: its quote, its order and its arrival.
part of state

// A machine has one row, so a second replacement could only come by changing or removing the first.
// An order can only be canceled or arrive, and an arrival is final.
fn replacements_follow_retirements(before: State, after: State, now: Moment) -> Bool {
  after.replacements.all_changes(before.replacements, (id, was, changed) => {
    if was?.new_machine_id is not none { return false }
    replacement = changed else return true
    if was is some(order) {
      return order == Replacement { ..replacement, new_machine_id: none }
    }

    after.is_retired(id)
      and after.quotes.has(id)
      and replacement.ordered_on == before.date_at(now)
      and replacement.new_machine_id is none
  })
}

fn arrivals_are_new(before: State, after: State, books: Reader) -> Bool {
  after.replacements.all_changes(before.replacements, (_, _, changed) => {
    id = changed?.new_machine_id else return true
    not before.machines.has(id)
      and after.machines.has(id)
      and after.ledger(books, id).bills.is_empty()
      and after.requests.all_changes(before.requests, (_, _, request) => request?.machine_id != id)
  })
}
