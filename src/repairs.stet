// The mechanic's work on a request.
import calls { Seen }
import server/backend { Tx }
import ../share/money { Amount, dollars }
import ../share/status { Action }
import ./access
import ./history
import ./jobs { Case, Version }
import ./ledger { Bill }
import ./owner_mail
import ./records { Estimate, Reason, Request, Work }
import ./state { in_books, State }

// Returns the request's id if the caller may do this to it, and it's still as they saw it.
fn permitted(db: State, tx: Tx, seen: Seen<Version>, action: Action) -> Text {
  case = Case(db, access.books(tx.role), seen.value.id, db.date_at(tx.now))
  access.permit(tx.role, action, case.status)
  seen.check_unchanged(case.version)
  seen.value.id
}

// Replaces any earlier estimate, along with what the owner said of it. If the repair had started,
// it stops until the new estimate has been cleared in its turn.
export mutation estimate(
  edit db: State,
  edit tx: Tx,
  seen: Seen<Version>,
  amount: Amount,
  work: Work,
) {
  (books, id) = (access.books(tx.role), permitted(db, tx, seen, :estimate))
  db.estimates.put(id, in_books(Estimate { revision: seen.value.revision + 1, amount, work }))
  today = db.date_at(tx.now)
  var needs_owner = false
  db.move_request(books, id, :estimated, ledger => {
    ledger.stop_repair(id)
    needs_owner = ledger.balance(today).is_tipped_by(amount)
  })

  history.record_for_request(edit db, tx, id, "estimated {dollars(amount)} for “{work}”")
  if needs_owner { owner_mail.remind_owners(edit tx) }
}

// The estimate is weighed again now, since the value and the costs may have moved since it was
// made.
export mutation start(edit db: State, edit tx: Tx, seen: Seen<Version>) {
  (books, id) = (access.books(tx.role), permitted(db, tx, seen, :start))
  cleared = db.estimate(books, id) else panic("only an estimate is cleared to start")
  db.move_request(books, id, :under_way, ledger => ledger.start_repair(id, cleared.amount))
  history.record_for_request(edit db, tx, id, "started the repair")
}

// The real cost is saved even if it's above the estimate, since it has already been spent.
export mutation finish(edit db: State, edit tx: Tx, seen: Seen<Version>, cost: Amount) {
  // The bill is for just the amount that was entered.
  claim if succeeds { db.bill_for(seen.value.id)?.amount == cost }

  (books, id) = (access.books(tx.role), permitted(db, tx, seen, :finish))
  started = db.estimate(books, id) else panic("a started repair has an estimate")
  bill = Bill { amount: cost, paid_on: db.date_at(tx.now), work: started.work }
  db.move_request(books, id, :finished, ledger => ledger.finish_repair(id, bill))
  history.record_for_request(edit db, tx, id, "finished the repair for {dollars(cost)}")
}

// This is for a duplicate, or a machine that turns out to be fine.
export mutation dismiss(edit db: State, edit tx: Tx, seen: Seen<Version>, reason: Reason) {
  (books, id) = (access.books(tx.role), permitted(db, tx, seen, :dismiss))
  db.requests.put(id, Request { ..access.request(db, books, id), stage: :dismissed })
  history.record_for_request(edit db, tx, id, "closed the request with no repair: “{reason}”")
}
