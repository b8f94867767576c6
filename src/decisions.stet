// What only the owner decides.
import calls { Seen }
import time { Date }
import server/backend { Tx }
import server/jobs as queues
import server/private_rows { Reader }
import ../share/money { Amount, dollars, Usd }
import ../share/roles { Role }
import ../share/status { Action }
import ./access
import ./desk
import ./history
import ./jobs { Case, Version }
import ./ledger { Bill }
import ./records { Estimate, Machine, Reason, Request, Verdict }
import ./state { in_books, is_cut_short, Repairs, Requests, State }

export mutation approve(edit db: State, edit tx: Tx, seen: Seen<Case>) {
  // What's approved is the estimate that the owner's page sent back.
  spec shown = seen.value
  claim if succeeds {
    db.repairs().estimate(shown.version.id) is some(estimate)
      and estimate.verdict is :approved
      and estimate.revision == shown.version.revision
      and shown.estimate is some(on_page)
      and on_page.amount == estimate.amount
      and on_page.work == estimate.work
  }

  // No other request's estimate is approved with it.
  claim db.estimates.differs_only_at(old db.estimates, shown.version.id)

  decide(edit db, tx, seen, :approve, :approved)
}

// The repair then waits for a new estimate. This also takes back an approval that hasn't been used.
export mutation send_back(edit db: State, edit tx: Tx, seen: Seen<Case>, reason: Reason) {
  // Sending an estimate back approves nothing.
  spec id = seen.value.version.id
  claim if succeeds { db.repairs().estimate(id)?.verdict is some(:sent_back(_)) }
  claim db.estimates.differs_only_at(old db.estimates, id)

  decide(edit db, tx, seen, :send_back, :sent_back(reason))
}

fn decide(edit db: State, tx: Tx, seen: Seen<Case>, action: Action, verdict: Verdict) {
  (books, id) = (access.books(tx.role), seen.value.version.id)
  case = Case(db, books, id, db.date_at(tx.now))
  access.permit(tx.role, action, case)
  seen.check_unchanged(
    case,
    message: "The figures have changed since you saw them. Please look again.",
  )
  give_verdict(edit db, tx, books, id, verdict)
}

fn give_verdict(edit db: State, tx: Tx, books: Reader, id: Str, verdict: Verdict) {
  estimate = db.estimate(books, id) else panic("only an estimate is decided on")
  db.estimates.put(id, in_books(Estimate { ..estimate, verdict }))
  deed: Text = match verdict {
    :sent_back(reason) => "sent back the estimate of {dollars(estimate.amount)}: “{reason}”"
    else => "approved the estimate of {dollars(estimate.amount)}"
  }

  history.record_for_request(edit db, tx, id, deed)
}

// An estimate that the desk's button counts. It goes by its own amount, so this has no balance.
pub data SmallEstimate { id: Text, revision: Int, amount: Usd }

// Approves all that are with the owner and are at or under `limit`, in one transaction. `seen` has
// those that the button counted, starting with the oldest request.
export mutation approve_up_to(
  edit db: State,
  edit tx: Tx,
  limit: Amount,
  seen: Seen<List<SmallEstimate>>,
) {
  claim if succeeds { tx.role >= Role.owner.rank() }

  // No estimate above the amount is touched.
  spec before = (old db).repairs()
  claim every id: Text {
    identical(db.estimates.row(id), before.estimates.row(id))
      or (before.estimate(id) is some(estimate) and estimate.amount <= limit)
  }

  // Each one that the button counted is approved just as it was shown, and no other changes.
  claim if succeeds {
    every shown in seen.value {
      db.repairs().estimate(shown.id) is some(estimate)
        and estimate.verdict is :approved
        and estimate.revision == shown.revision
        and estimate.amount == shown.amount
    }
  }

  claim only_approves(seen.value, before, db.repairs())

  // Each was with the owner, so none was within the value, approved or sent back.
  claim if succeeds {
    every shown in seen.value { before.is_with_owner(shown.id, (old db).date_at(tx.now)) }
  }

  // It's never refused partway, starts nothing and sends no mail.
  claim if fails { identical(db, old db) }
  claim db.differs_only_in_estimates(old db) and history.only_grows(old db, db)
  claim never uses queues.Queue.add

  access.check_owner(tx.role, "decide on an estimate")

  // They're all found first, since each approval can push another estimate over the value.
  small = small_estimates(db, tx.role, limit, db.date_at(tx.now))
  seen.check_unchanged(
    small,
    message: "The estimates have changed since you saw them. Please look again.",
  )

  books = access.books(tx.role)
  for done, estimate in small {
    invariant db.differs_only_in_estimates(old db) and history.only_grows(old db, db)
    invariant only_approves(small, before, db.repairs())
    invariant every earlier in small[..done] {
      db.repairs().estimate(earlier.id)?.verdict == :approved
    }

    give_verdict(edit db, tx, books, estimate.id, :approved)
  }
}

// Each estimate is either as it was, or is listed and approved with nothing else changed.
spec fn only_approves(listed: [SmallEstimate], before: Repairs, after: Repairs) -> Bool {
  every id: Text {
    identical(after.estimates.row(id), before.estimates.row(id))
      or (before.estimate(id) is some(was)
        and identical(
          after.estimates.row(id),
          some(in_books(Estimate { ..was, verdict: :approved })),
        )
        and any small in listed { small.id == id })
  }
}

fn small_estimates(db: State, rank: Int, limit: Amount, today: Date) -> List<SmallEstimate> {
  claim if succeeds {
    every small in result {
      db.repairs().is_with_owner(small.id, today)
        and db.repairs().estimate(small.id) is some(saved)
        and saved.revision == small.revision
        and saved.amount == small.amount
        and saved.amount <= limit
    }
  }

  desk.open_jobs(db, rank, today).filter_map(job => {
    amount = try job.case.estimate?.amount
    if job.case.status is not :with_owner or amount > limit { return none }
    SmallEstimate { id: job.id, revision: job.case.version.revision, amount }
  })
}

// What retiring a machine would close. If that changes, as when one of the repairs starts, the
// owner has to look again.
pub data Retirement { machine_id: Text, closes: List<Version> }

pub fn Retirement.new(db: State, books: Reader, machine_id: Str) -> Retirement {
  closes = db.open_requests(machine_id)
    .map(((id, request)) => Version(id, request, db.estimate(books, id)))
  Retirement { machine_id, closes }
}

// What went on a started or stopped repair before a retirement cut it short.
pub data Spent { request_id: Text, amount: Amount }

// A mutation is one transaction, so the machine and all its requests are closed together.
export mutation retire(edit db: State, edit tx: Tx, seen: Seen<Retirement>, spent: List<Spent>) {
  claim never uses queues.Queue.add  // Its bills send no mail.

  access.check_owner(tx.role, "retire a machine")
  (books, id) = (access.books(tx.role), seen.value.machine_id)
  _ = access.machine_in_service(db, id)
  seen.check_unchanged(
    Retirement(db, books, id),
    message: "This machine's requests have changed since you saw them. Please look again.",
  )

  retire_machine(edit db, tx, id, spent)
}

pub fn retire_machine(edit db: State, tx: Tx, id: Str, spent: [Spent]) {
  // Each bill is for just the amount that was entered.
  claim if succeeds {
    every entry in spent {
      db.repairs().ledger(id)?.bills.get(entry.request_id)?.amount == entry.amount
    }
  }

  // These are what the rules' proofs rely on.
  claim if succeeds {
    is_cut_short((old db).repairs(), db.repairs(), id, db.date_at(tx.now))
  }

  (books, machine) = (access.books(tx.role), access.machine_in_service(db, id))
  bills = last_bills(db, books, id, spent, db.date_at(tx.now))
  var ledger = db.ledger(books, id)
  ledger.cut_short(bills)
  close_requests(edit db.requests, id)
  db.ledgers.put(id, in_books(ledger))
  db.machines.put(id, Machine { ..machine, retired_at: tx.now })
  for request_id, bill in bills {
    invariant history.only_grows(old db, db)

    deed: Text = "recorded {dollars(bill.amount)} as spent on “{bill.work}”, which was cut short"
    history.record(edit db, tx, id, deed, request_id: request_id)
  }

  history.record(edit db, tx, id, "retired the machine")
}

// Gives a bill for each of a machine's started or stopped repairs, by request id. It fails unless
// `spent` has one amount for each of them, and no other.
fn last_bills(
  db: State,
  books: Reader,
  machine_id: Str,
  spent: [Spent],
  today: Date,
) -> Map<Text, Bill> {
  proved require books.owner == state.shop
  claim if succeeds {
    every entry in spent { result.get(entry.request_id)?.amount == entry.amount }
  }

  claim if succeeds {
    every id, bill in result {
      bill.paid_on == today and db.repairs().estimate(id)?.work == bill.work
    }
  }

  claim if succeeds {
    every id: Text {
      if db.requests.row(id) is some(request)
          and request.machine_id == machine_id
          and request.stage.is_begun {
        result.has(id)
      }
    }
  }

  var bills = Map<Text, Bill>()
  for done, entry in spent {
    invariant every earlier in spent[..done] {
      bills.get(earlier.request_id)?.amount == earlier.amount
    }

    invariant every id, bill in bills {
      bill.paid_on == today and db.repairs().estimate(id)?.work == bill.work
    }

    request = db.requests.get(entry.request_id)
    if request?.machine_id != machine_id
        or request?.stage.is_begun != true
        or bills.has(entry.request_id) {
      fail calls.invalid("Enter just one amount for each repair that has started, and no others.")
    }

    work = db.estimate(books, entry.request_id)?.work else panic("a started repair has an estimate")
    bills[entry.request_id] = Bill { amount: entry.amount, paid_on: today, work }
  }

  if db.open_requests(machine_id)
      .any(((id, request)) => request.stage.is_begun and not bills.has(id)) {
    fail calls.invalid("Enter what was spent on each repair that has started, even if it's $0.")
  }

  bills
}

fn close_requests(edit requests: Requests, machine_id: Str) {
  claim requests.count_by(it => it.open, machine_id) == 0
  claim only_retires(machine_id, old requests, requests)

  ids = requests.all_with_key(it => it.open, machine_id).keys()
  for done, id in ids {
    invariant only_retires(machine_id, old requests, requests)

    // The open requests are just those that the loop has yet to reach.
    invariant requests.rows_with(it => it.open, machine_id).size() == ids.size - done
    invariant every i in done..ids.size {
      requests.rows_with(it => it.open, machine_id).has(ids[i])
    }

    _ = requests.update(id, request => { request.stage = :retired })
  }
}

// Each request is either as it was, or is this machine's and retired with nothing else changed.
spec fn only_retires(machine_id: Str, before: Requests, after: Requests) -> Bool {
  every id: Text {
    identical(after.row(id), before.row(id))
      or (before.row(id) is some(request)
        and request.machine_id == machine_id
        and identical(after.row(id), some(Request { ..request, stage: :retired })))
  }
}
