pub fn day(text: Str) -> Date { Date.parse(text) else panic("that isn't a date") }

test "value falls evenly from the price to nothing" {
  mower = Purchase { price: 730, bought_on: day("2025-01-01"), life_years: 2 }
  expect mower.value_on(day("2024-06-01")) == 730
  expect mower.value_on(day("2025-01-01")) == 730
  expect mower.value_on(day("2025-01-02")) == 729
  expect mower.value_on(day("2026-01-01")) == 365
  expect mower.value_on(day("2026-12-31")) == 1
  expect mower.value_on(day("2027-01-01")) == 0
  expect mower.value_on(day("9999-12-31")) == 0
}

test "value is rounded down to the cent" {
  blower = Purchase { price: 100, bought_on: day("2025-01-01"), life_years: 1 }
  expect blower.value_on(day("2025-01-02")) == 99.72  // 99.726…
}

test "a life that begins on a leap day ends on the last day of February" {
  trimmer = Purchase { price: 365, bought_on: day("2024-02-29"), life_years: 1 }
  expect trimmer.end_of_life() == day("2025-02-28")
  expect trimmer.value_on(day("2025-02-27")) == 1
}

test "any machine is worth its price at first, and nothing at last" (purchase: Purchase) {
  expect purchase.value_on(purchase.bought_on) == purchase.price
  expect purchase.value_on(purchase.end_of_life()) == 0
}

test "the past year is the 365 days that end today, in whatever order the bills come" {
  costs = [
    Cost { amount: 1, paid_on: day("2027-03-01") },
    Cost { amount: 20, paid_on: day("2026-03-01") },
    Cost { amount: 300, paid_on: day("2027-03-02") },
    Cost { amount: 4000, paid_on: day("2026-03-02") },
  ]

  expect past_year_total(costs, day("2027-03-01")) == 4301
  expect past_year_total([], day("2027-03-01")) == 0
}

test "costs that equal the value don't tip the balance, and one cent more does" {
  balance = Balance { value: 500, billed: 300, begun: 50 }
  expect not balance.is_tipped_by(150) and balance.is_tipped_by(150.01)
  expect Balance { value: 0, billed: 10, begun: 0 }.is_tipped_by(0)
}

test "the first day below an amount is the first" (purchase: Purchase, amount: Amount) {
  if not (0 < amount <= purchase.price) { return }
  crossing = purchase.first_day_below(amount)
  expect purchase.value_on(crossing)
    < amount
    <= purchase.value_on(crossing.plus_days(-1) else never)
}
