// A second count of a machine's costs, by which the rules judge each change. It shares no sum with
// `Ledger.balance`, which the mutations and the screens go by, so keep the two apart.
import time { Date }
import ../share/money { Amount }
import ./ledger { Bill, Ledger }

pub fn billed_cents(bills: Map<Text, Bill>, today: Date) -> Int {
  bills.values().sum(bill => {
    if today.day_number() - bill.paid_on.day_number() < 365 { bill.amount.units } else { 0 }
  })
}

pub fn under_way_cents(estimates: Map<Text, Amount>) -> Int {
  estimates.values().sum(estimate => estimate.units)
}

// How much more the machine is worth than its costs.
pub fn spare_cents(ledger: Ledger, today: Date) -> Int {
  costs = billed_cents(ledger.bills, today) + under_way_cents(ledger.under_way)
  ledger.purchase.value_on(today).units - costs
}

// If this repair had started before, its new estimate takes the place of the one that's counted.
pub fn has_room_for(ledger: Ledger, id: Str, estimate: Amount, today: Date) -> Bool {
  estimate.units - (ledger.under_way.get(id)?.units else 0) <= spare_cents(ledger, today)
}
