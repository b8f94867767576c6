// Retiring a machine, with a bill for each repair that's cut short.
import calls { Seen }
import time { Date }
import server/backend { Tx }
import server/jobs as queues
import server/private_rows { Reader }
import ../share/money { Amount, dollars }
import ./access
import ./history
import ./jobs { Version }
import ./ledger { Bill }
import ./state { is_cut_short, State }

// What retiring a machine would close. If that changes, as when one of the repairs starts, the
// owner has to look again.
pub data Retirement { machine_id: Text, closes: List<Version> }

pub fn Retirement.new(db: State, books: Reader, machine_id: Str) -> Retirement {
  closes = db.open_requests(machine_id)
    .map(((id, request)) => Version(id, request, db.estimate(books, id)))
  Retirement { machine_id, closes }
}

// What went on a started or stopped repair before a retirement cut it short.
pub data Spent { request_id: Text, amount: Amount }

// A mutation is one transaction, so the machine and all its requests are closed together.
export mutation retire(edit db: State, edit tx: Tx, seen: Seen<Retirement>, spent: List<Spent>) {
  claim never uses queues.Queue.add  // Its bills send no mail.

  access.check_owner(tx.role, "retire a machine")
  (books, id) = (access.books(tx.role), seen.value.machine_id)
  _ = access.machine_in_service(db, id)
  seen.check_unchanged(
    Retirement(db, books, id),
    message: "This machine's requests have changed since you saw them. Please look again.",
  )

  retire_machine(edit db, tx, id, spent)
}

pub fn retire_machine(edit db: State, tx: Tx, id: Str, spent: [Spent]) {
  // Each bill is for just the amount that was entered.
  claim if succeeds {
    every entry in spent {
      db.repairs().ledger(id)?.bills.get(entry.request_id)?.amount == entry.amount
    }
  }

  // `work_cut_short_is_billed` in rules/machines.stet needs this, and so do `bills_stay` and
  // `corrections_have_lines` in rules/bills.stet.
  claim if succeeds {
    is_cut_short((old db).repairs(), db.repairs(), id, db.date_at(tx.now))
  }

  books = access.books(tx.role)
  _ = access.machine_in_service(db, id)
  bills = last_bills(db, books, id, spent, db.date_at(tx.now))
  db.retire(books, id, bills, tx.now)
  for request_id, bill in bills {
    invariant history.only_grows(old db, db)

    deed: Text = "recorded {dollars(bill.amount)} as spent on “{bill.work}”, which was cut short"
    history.record(edit db, tx, id, deed, request_id: request_id)
  }

  history.record(edit db, tx, id, "retired the machine")
}

// Gives a bill for each of a machine's started or stopped repairs, by request id. It fails unless
// `spent` has one amount for each of them, and no other.
fn last_bills(
  db: State,
  books: Reader,
  machine_id: Str,
  spent: [Spent],
  today: Date,
) -> Map<Text, Bill> {
  proved require books.owner == state.shop
  claim if succeeds {
    every entry in spent { result.get(entry.request_id)?.amount == entry.amount }
  }

  claim if succeeds {
    every id, bill in result {
      bill.paid_on == today and db.repairs().estimate(id)?.work == bill.work
    }
  }

  claim if succeeds {
    every id: Text {
      if db.requests.row(id) is some(request)
          and request.machine_id == machine_id
          and request.stage.is_begun {
        result.has(id)
      }
    }
  }

  var bills = Map<Text, Bill>()
  for done, entry in spent {
    invariant every earlier in spent[..done] {
      bills.get(earlier.request_id)?.amount == earlier.amount
    }

    invariant every id, bill in bills {
      bill.paid_on == today and db.repairs().estimate(id)?.work == bill.work
    }

    request = db.requests.get(entry.request_id)
    if request?.machine_id != machine_id
        or request?.stage.is_begun != true
        or bills.has(entry.request_id) {
      fail calls.invalid("Enter just one amount for each repair that has started, and no others.")
    }

    work = db.estimate(books, entry.request_id)?.work else panic("a started repair has an estimate")
    bills[entry.request_id] = Bill { amount: entry.amount, paid_on: today, work }
  }

  if db.open_requests(machine_id)
      .any(((id, request)) => request.stage.is_begun and not bills.has(id)) {
    fail calls.invalid("Enter what was spent on each repair that has started, even if it's $0.")
  }

  bills
}
