// The owner's changes to a machine's bills: one from before the firm used the desk, one from an
// outside shop, or a real cost that was mistyped.
import calls { Edit }
import time { Date }
import server/backend { Tx }
import ../share/money { Amount, dollars }
import ../share/worth { Day }
import ./access
import ./history
import ./ledger { Bill }
import ./records { Work }
import ./state { in_books, is_billed_by_hand, State }

pub data BillDetails { amount: Amount, paid_on: Date, work: Work }

pub fn BillDetails.new(bill: Bill) -> BillDetails {
  BillDetails { amount: bill.amount, paid_on: bill.paid_on, work: bill.work }
}

// Writes the bill for a line of history.
fn BillDetails.spell(self) -> Text { "{dollars(@amount)} on {history.spell(@paid_on)}" }

export mutation add(edit db: State, edit tx: Tx, machine_id: Text, details: BillDetails) {
  access.check_owner(tx.role, "record a bill")
  _ = access.machine(db, machine_id)
  id = tx.new_id()
  deed: Text = "recorded a bill of {details.spell()} for “{details.work}”"
  save(edit db, tx, machine_id, id, details, deed)
}

// A bill is never removed. One that shouldn't be there is corrected to nothing.
export mutation correct(
  edit db: State,
  edit tx: Tx,
  machine_id: Text,
  id: Text,
  change: Edit<BillDetails>,
) -> BillDetails {
  access.check_owner(tx.role, "correct a bill")
  saved = BillDetails(access.bill(db, access.books(tx.role), machine_id, id))
  details = change.over(saved)
  if details == saved { return saved }
  deed: Text = "corrected a bill of {saved.spell()} to {details.spell()} for “{details.work}”"
  save(edit db, tx, machine_id, id, details, deed)
  details
}

fn save(edit db: State, tx: Tx, machine_id: Str, id: Str, details: BillDetails, deed: Str) {
  // `corrections_have_lines` in rules/bills.stet needs this, and so does
  // `started_repairs_stay_counted` in rules/starting.stet.
  claim if succeeds { is_billed_by_hand(old db, db, machine_id, id) }

  BillDetails { amount, paid_on, work } = details
  var ledger = db.ledger(access.books(tx.role), machine_id)

  // A bill may keep its date, even if the purchase's has since been moved past it.
  if ledger.bills.get(id)?.paid_on != paid_on {
    check_date(paid_on, ledger.purchase.bought_on, db.date_at(tx.now))
  }

  ledger.bills[id] = Bill { amount, paid_on, work }
  db.ledgers.put(machine_id, in_books(ledger))

  // A repair's bill has the id of its request.
  request_id: Text? = if db.requests.has(id) { id } else { none }
  history.record(edit db, tx, machine_id, deed, request_id: request_id)
}

fn check_date(paid_on: Date, bought_on: Date, today: Date) {
  if paid_on > today {
    fail calls.invalid("A bill can't be dated in the future.", field: "paid_on")
  }

  if paid_on < bought_on {
    fail calls.invalid("That's before the machine was bought.", field: "paid_on")
  }
}
