// The functions behind the rules on finishing a repair: its bill, and the notice of an overrun.
part of state

// A rule can't see what was typed, so it's `repairs.finish` that claims the bill's amount.
fn finishes_are_billed(before: State, after: State, books: Reader, now: Moment) -> Bool {
  claim every id: Text {
    if is_start_or_finish(before.repairs(), after.repairs(), id)
        and is_billed(before.repairs(), after.repairs(), id, before.date_at(now)) {
      result
    }
  }

  after.requests.all_changes(before.requests, (id, _, changed) => {
    request = changed else return true
    if request.stage is not :finished { return true }
    bill = after.ledger(books, request.machine_id).bills.get(id) else return false
    bill.paid_on == before.date_at(now) and before.estimate(books, id)?.work == bill.work
  })
}

// No other finish leaves one. A rule can't see the queue, so the mail itself is left to the tests.
fn overruns_have_notices(before: State, after: State, books: Reader, now: Moment) -> Bool {
  claim every id: Text {
    if is_start_or_finish(before.repairs(), after.repairs(), id)
        and after.repairs().is_noted(before.notices, after.notices, id, before.date_at(now)) {
      result
    }
  }

  after.requests.all_changes(before.requests, (id, _, changed) => {
    request = changed else return true
    if request.stage is not :finished { return true }
    ledger = after.ledger(books, request.machine_id)
    (some(estimate), some(bill)) =
      (after.estimate(books, id), ledger.bills.get(id)) else return false
    today = before.date_at(now)
    spare = recount.spare_cents(ledger, after.approvals(books, request.machine_id), today)
    if bill.amount <= estimate.amount or spare >= 0 {
      return after.notices.has(id) == before.notices.has(id)
    }

    notice = after.notice(books, id) else return false
    notice.estimate == estimate.amount
      and notice.cost == bill.amount
      and notice.value == ledger.purchase.value_on(today)
      and notice.costs.units == notice.value.units - spare
  })
}

// ## What the calls claim, toward these rules

// The repair has today's bill for its estimate's work. `repairs.finish` claims this.
pub spec fn is_billed(before: Repairs, after: Repairs, id: Text, today: Date) -> Bool {
  opaque
  bill = after.bill(id) else return false
  bill.paid_on == today and before.estimate(id)?.work == bill.work
}

type Notices = Table<Text, Private<Notice>>

// The repair has a notice of its figures if it's due one, and otherwise hasn't been given one.
// `State.note_overrun` claims this.
spec fn Repairs.is_noted(self, before: Notices, after: Notices, id: Text, today: Date) -> Bool {
  opaque
  request = @requests.row(id) else return false
  ledger = @ledger(request.machine_id) else return false
  (some(estimate), some(bill)) = (@estimate(id), ledger.bills.get(id)) else return false
  spare = recount.spare_cents(ledger, @approvals(request.machine_id), today)
  if bill.amount <= estimate.amount or spare >= 0 { return identical(after, before) }
  row = after.row(id) else return false
  notice = row.read(private_rows.read_as(shop)) else return false
  notice.estimate == estimate.amount
    and notice.cost == bill.amount
    and notice.value == ledger.purchase.value_on(today)
    and notice.costs.units == notice.value.units - spare
}
