// All the money that an estimate is weighed against, for one machine. That's its ledger, which is a
// single row, and its approvals, so the approval rule can be proved about two plain values.
import time { Date }
import server/store
import ../share/money { Amount, Usd }
import ../share/worth { Balance, Cost, Purchase }
import ./records { Work }
import ./recount

pub data Bill { amount: Amount, paid_on: Date, work: Work }

pub data Ledger {
  purchase: Purchase,
  bills: Map<Text, Bill> = Map(),  // A repair's bill has the id of its request.

  // What each repair that's under way or stopped last started at, by request id.
  begun: Map<Text, Amount> = Map(),
}

pub Ledger is store.Row { begun as "under_way" }

// A machine's approved estimates that have yet to start or restart, by request id. They aren't
// saved apart from the estimates, so one that's revised, sent back or closed can't be left behind.
pub type Approvals = Map<Text, Amount>

pub fn Bill.cost(self) -> Cost { Cost { amount: @amount, paid_on: @paid_on } }

pub fn Ledger.balance(self, approvals: Approvals, today: Date) -> Balance {
  claim result.value == @purchase.value_on(today)
  claim result.billed.units == recount.billed_cents(@bills, today)
  claim result.unbilled().units
    == recount.begun_cents(@begun) + recount.approved_cents(approvals, @begun)

  raised = approvals.keys().filter(id => approvals[id] > @started_at(id))
  Balance {
    value: @purchase.value_on(today),
    billed: billed(@bills, today),
    begun: total(@begun) - raised.sum(id => @started_at(id)),
    approved: raised.sum(id => Usd(approvals[id])),
  }
}

fn Ledger.started_at(self, id: Str) -> Usd { @begun.get(id) else 0 }

// A machine's costs on one day, which are added up once for all its requests.
pub type Tally { pub readonly ledger: Ledger, approvals: Approvals, pub readonly balance: Balance }

pub fn Tally.new(take ledger: Ledger, take approvals: Approvals, today: Date) -> Tally {
  claim identical(result.ledger, old ledger) and identical(result.approvals, old approvals)
  claim result.balance == result.ledger.balance(result.approvals, today)

  balance = ledger.balance(approvals, today)
  Tally { ledger, approvals, balance }
}

// What a request's estimate is weighed against, so that a repair is never counted twice.
pub fn Tally.balance_apart_from(self, id: Str) -> Balance {
  spec own = max(@ledger.begun.get(id)?.units else 0, @approvals.get(id)?.units else 0)
  claim result.value == @balance.value and result.billed == @balance.billed
  claim result.unbilled().units + own == @balance.unbilled().units

  started = @ledger.started_at(id)
  if @approvals.get(id) is some(approved) and approved > started {
    return Balance { ..@balance, approved: @balance.approved - approved }
  }

  Balance { ..@balance, begun: @balance.begun - started }
}

fn billed(bills: Map<Text, Bill>, today: Date) -> Usd {
  worth.past_year_total(bills.values().map(bill => bill.cost()), today)
}

fn total(amounts: Map<Text, Amount>) -> Usd { amounts.values().sum(amount => Usd(amount)) }

pub fn Ledger.start_repair(edit self, id: Str, estimate: Amount) {
  claim identical(self, Ledger { ..old self, begun: @begun })
  claim @begun.get(id) == estimate and others_are_kept(id, old @begun, @begun)
  claim recount.begun_cents(@begun)
    == recount.begun_cents(old @begun) + estimate.units - ((old @begun).get(id)?.units else 0)

  claim every approvals: Approvals {
    approvals.has(id)
      or recount.approved_cents(approvals, @begun) == recount.approved_cents(approvals, old @begun)
  }

  @begun[id] = estimate
}

pub fn Ledger.finish_repair(edit self, id: Str, take bill: Bill) {
  require not @bills.has(id)
  claim identical(@purchase, old @purchase)
  claim identical(@bills.get(id), some(bill)) and others_are_kept(id, old @bills, @bills)
  claim not @begun.has(id) and others_are_kept(id, old @begun, @begun)

  @bills[id] = bill
  _ = @begun.swap_remove(id)
}

// Ends every repair that has begun, as a retirement does. `last` has their bills.
pub fn Ledger.cut_short(edit self, last: Map<Text, Bill>) {
  claim identical(@purchase, old @purchase) and @begun.is_empty()
  claim every id, _ in last { not (old @bills).has(id) }
  claim every id: Text {
    identical(@bills.get(id), if last.has(id) { last.get(id) } else { (old @bills).get(id) })
  }

  for id, bill in last {
    invariant every key, _ in last { _rest.has(key) or not (old @bills).has(key) }
    invariant every key: Text {
      identical(
        @bills.get(key),
        if last.has(key) and not _rest.has(key) { last.get(key) } else { (old @bills).get(key) },
      )
    }

    if @bills.has(id) { panic("a repair has no bill until it ends") }
    @bills[id] = bill
  }

  @begun.clear()
}

pub spec fn others_are_kept<T>(id: Str, before: Map<Text, T>, after: Map<Text, T>) -> Bool {
  every other: Text {
    other == id or identical(after.get(other), before.get(other))
  }
}
