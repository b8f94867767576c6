// The functions behind the rules on changing a machine's bills. finishing.stet and machines.stet
// say which bill a repair ends with.
part of state

fn bills_come_from_repairs(before: State, after: State, books: Reader) -> Bool {
  claim every id: Text {
    if is_start_or_finish(before.repairs(), after.repairs(), id) { result }
  }

  after.ledgers.all_changes(before.ledgers, (machine_id, was, changed) => {
    (some(earlier), some(ledger)) = (was, changed) else return false
    (saved, bills) = (opened(books, earlier).bills, opened(books, ledger).bills)
    saved.all((id, bill) => bills.get(id) == bill)
      and bills.all((id, _) => saved.has(id) or is_finishing(before, after, machine_id, id))
  })
}

fn is_finishing(before: State, after: State, machine_id: Str, id: Str) -> Bool {
  before.is_under_way(machine_id, id) and after.requests.get(id)?.stage == :finished
}

fn bills_stay(before: State, after: State, books: Reader) -> Bool {
  claim every id: Text, day: Date {
    if is_cut_short(before.repairs(), after.repairs(), id, day) { result }
  }

  claim every id: Text {
    if is_start_or_finish(before.repairs(), after.repairs(), id) { result }
  }

  after.ledgers.all_changes(before.ledgers, (_, was, changed) => {
    earlier = was else return true
    bills = opened(books, changed else return false).bills
    opened(books, earlier).bills.all((id, _) => bills.has(id))
  })
}

// A request's page shows its bill as it is now, so its history has to say how that came about.
fn corrections_have_lines(before: State, after: State, books: Reader) -> Bool {
  claim every machine_id: Text, id: Text {
    if is_billed_by_hand(before, after, machine_id, id) { result }
  }

  claim every id: Text, day: Date {
    if is_cut_short(before.repairs(), after.repairs(), id, day) { result }
  }

  claim every id: Text {
    if is_start_or_finish(before.repairs(), after.repairs(), id) { result }
  }

  after.ledgers.all_changes(before.ledgers, (machine_id, was, changed) => {
    (some(earlier), some(ledger)) = (was, changed) else return true
    bills = opened(books, ledger).bills
    next_line = after.history.get((machine_id, before.history.count_under(machine_id)))
    opened(books, earlier).bills.all((id, bill) => {
      bills.get(id) == bill
        or not after.requests.has(id)
        or (next_line is some(line) and opened(books, line).request_id == id)
    })
  })
}

// ## What the calls claim, toward these rules

// One bill is set. If it's a request's, the machine's next line of history is about that request.
// `bills.save` claims this.
pub spec fn is_billed_by_hand(before: State, after: State, machine_id: Text, id: Text) -> Bool {
  opaque
  was = before.repairs().ledger(machine_id) else return false
  ledger = after.repairs().ledger(machine_id) else return false
  line = after.history.row((machine_id, before.history.count_under(machine_id))) else return false
  after.ledgers.differs_only_at(before.ledgers, machine_id)
    and identical(ledger.begun, was.begun)
    and others_are_kept(id, was.bills, ledger.bills)
    and (after.requests.row(id) is none or line.read(private_rows.read_as(shop))?.request_id == id)
}
