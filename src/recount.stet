// A second count of a machine's costs, by which the rules judge each change. It shares no sum with
// `Ledger.balance`, which the mutations and the screens go by, so keep the two apart.
import time { Date }
import ../share/money { Amount }
import ./ledger { Approvals, Bill, Ledger }

pub fn billed_cents(bills: Map<Text, Bill>, today: Date) -> Int {
  bills.values().sum(bill => {
    if today.day_number() - bill.paid_on.day_number() < 365 { bill.amount.units } else { 0 }
  })
}

pub fn begun_cents(estimates: Map<Text, Amount>) -> Int {
  estimates.values().sum(estimate => estimate.units)
}

// What the approvals add to the repairs that have begun, each of which is counted only once.
pub fn approved_cents(approvals: Approvals, begun: Map<Text, Amount>) -> Int {
  approvals.keys().sum(id => max(0, approvals[id].units - (begun.get(id)?.units else 0)))
}

// How much more the machine is worth than its costs.
pub fn spare_cents(ledger: Ledger, approvals: Approvals, today: Date) -> Int {
  unbilled = begun_cents(ledger.begun) + approved_cents(approvals, ledger.begun)
  ledger.purchase.value_on(today).units - billed_cents(ledger.bills, today) - unbilled
}

// For an estimate that isn't approved. If its repair had started before, it takes the place of the
// one that's counted.
pub fn has_room_for(
  ledger: Ledger,
  approvals: Approvals,
  id: Str,
  estimate: Amount,
  today: Date,
) -> Bool {
  estimate.units - (ledger.begun.get(id)?.units else 0) <= spare_cents(ledger, approvals, today)
}
