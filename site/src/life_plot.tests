import ../../share/worth { day }

expect gridlines(1461) == [0, 500, 1000, 1500]
expect gridlines(500) == [0, 100, 200, 300, 400, 500]
expect gridlines(0) == [0, 1]

test "a bill raises the total on its day, and leaves it a year later" {
  costs = [
    Cost { amount: 30, paid_on: day("2026-06-01") },
    Cost { amount: 100, paid_on: day("2025-09-01") },
  ]

  expect steps(costs, day("2025-01-01"), day("2027-03-01")).map(step => "{step.day} {step.total}")
    == ["2025-01-01 0.00", "2025-09-01 100.00", "2026-06-01 130.00", "2026-09-01 30.00"]
}

test "today and every amount are inside the plot" (
  purchase: Purchase,
  age: u16,
  costs: money.Amount,
) {
  today = purchase.bought_on.plus_days(age) else never
  plot = Plot(purchase, today, costs)
  for position in [
    plot.x(today),
    plot.x(purchase.end_of_life()),
    plot.y(costs),
    plot.y(purchase.price),
  ] {
    expect 0.0 <= position <= 100.0
  }

  expect 1 <= plot.years().size <= 6 and plot.years().all(year => 0.0 <= plot.x(year) <= 100.0)
}
