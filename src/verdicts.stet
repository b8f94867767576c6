// The owner's verdict on one estimate.
import calls { Seen }
import server/backend { Tx }
import server/private_rows { Reader }
import ../share/money { dollars }
import ../share/status { Action }
import ./access
import ./history
import ./jobs { Case }
import ./records { Estimate, Reason, Verdict }
import ./state { in_books, State }

// What an owner can do with an estimate.
pub type Decision = approve | send_back(reason: Reason)

table Decision.action(self) -> Action {
  :approve      => :approve
  :send_back(_) => :send_back
}

fn Decision.verdict(self) -> Verdict {
  match self {
    :approve => :approved
    :send_back(reason) => :sent_back(reason)
  }
}

export mutation approve(edit db: State, edit tx: Tx, seen: Seen<Case>) {
  // What's approved is the estimate that the owner's page sent back.
  spec shown = seen.value
  claim if succeeds {
    db.repairs().estimate(shown.version.id) is some(estimate)
      and estimate.verdict is :approved
      and estimate.revision == shown.version.revision
      and shown.estimate is some(on_page)
      and on_page.amount == estimate.amount
      and on_page.work == estimate.work
  }

  // No other request's estimate is approved with it.
  claim db.estimates.differs_only_at(old db.estimates, shown.version.id)

  decide(edit db, tx, seen, :approve)
}

// The repair then waits for a new estimate. This also takes back an approval that hasn't been used.
export mutation send_back(edit db: State, edit tx: Tx, seen: Seen<Case>, reason: Reason) {
  // Sending an estimate back approves nothing.
  spec id = seen.value.version.id
  claim if succeeds { db.repairs().estimate(id)?.verdict is some(:sent_back(_)) }
  claim db.estimates.differs_only_at(old db.estimates, id)

  decide(edit db, tx, seen, :send_back(reason))
}

fn decide(edit db: State, tx: Tx, seen: Seen<Case>, decision: Decision) {
  (books, id) = (access.books(tx.role), seen.value.version.id)
  case = Case(db, books, id, db.date_at(tx.now))
  access.permit(tx.role, decision.action(), case)
  seen.check_unchanged(
    case,
    message: "The figures have changed since you saw them. Please look again.",
  )
  give_verdict(edit db, tx, books, id, decision)
}

pub fn give_verdict(edit db: State, tx: Tx, books: Reader, id: Str, decision: Decision) {
  estimate = db.estimate(books, id) else panic("only an estimate is decided on")
  db.estimates.put(id, in_books(Estimate { ..estimate, verdict: decision.verdict() }))
  deed: Text = match decision {
    :approve => "approved the estimate of {dollars(estimate.amount)}"
    :send_back(reason) => "sent back the estimate of {dollars(estimate.amount)}: “{reason}”"
  }

  history.record_for_request(edit db, tx, id, deed)
}
