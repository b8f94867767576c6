// What only the owner decides.
import calls { Seen }
import server/backend { Tx }
import ../share/status { Action }
import ./access
import ./jobs { Case }
import ./records { Estimate, Reason, Verdict }
import ./state { in_books, State }

export mutation approve(edit db: State, edit tx: Tx, seen: Seen<Case>) {
  decide(edit db, tx, seen, :approve, :approved)
}

// The repair then waits for a new estimate. This also takes back an approval that hasn't been used.
export mutation send_back(edit db: State, edit tx: Tx, seen: Seen<Case>, reason: Reason) {
  decide(edit db, tx, seen, :send_back, :sent_back(reason))
}

fn decide(edit db: State, tx: Tx, seen: Seen<Case>, action: Action, verdict: Verdict) {
  (books, id) = (access.books(tx.role), seen.value.version.id)
  case = Case(db, books, id, db.date_at(tx.now))
  access.permit(tx.role, action, case.status)
  seen.check_unchanged(
    case,
    message: "The figures have changed since you saw them. Please look again.",
  )
  estimate = db.estimate(books, id) else panic("only an estimate is decided on")
  db.estimates.put(id, in_books(Estimate { ..estimate, verdict }))
}
