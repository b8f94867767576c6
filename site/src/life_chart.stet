// A machine's value over its whole life, against what the year before each day cost in repairs.
import locale
import ../../share/money { dollars, Usd }
import ../../share/worth { Cost, Purchase }
import ../../src/fleet { MachineFile }
import ./life_plot { Plot }

fn purchase_of(file: MachineFile) -> Purchase {
  details = file.details
  Purchase { price: details.price, bought_on: details.bought_on, life_years: details.life_years }
}

// `unbilled` is the estimates that go on top of today's bills.
pub view LifeChart(file: MachineFile, unbilled: Usd) {
  purchase = purchase_of(file)
  costs =
    file.bills.map(bill => Cost { amount: bill.details.amount, paid_on: bill.details.paid_on })
  steps = life_plot.steps(costs, purchase.bought_on, file.today)
  total = file.balance.billed + unbilled
  plot = Plot(purchase, file.today, max(total, steps.map(step => step.total).max() else 0))
  x = plot.x(file.today)

  <div class="card stack later">
    <h2>"Value and repairs over its life"</h2>
    <figure class="life-chart">
      <svg
        role="img"
        aria-label="The value has fallen from {dollars(purchase.price)} to {dollars(file.balance.value)}, against {dollars(total)} in repairs."
      >
        <Axes plot={plot}/>
        <svg viewBox="0 0 100 100" preserveAspectRatio="none">
          <polygon class="value-area" points="0,100 {plot.value_line(purchase)}"/>
          <polyline class="bills-area" points={plot.bills_outline(steps, file.today)}/>
          <polyline class="value-line" points={plot.value_line(purchase)}/>
        </svg>
        <line class="today" x1="{x}%" x2="{x}%" y1="0" y2="100%"/>
        <text class="today-label" x="{x}%" y="-10" text-anchor="middle">"Today"</text>
        if unbilled > 0 {
          <line
            class="unbilled"
            x1="{x}%"
            x2="{x}%"
            y1="{plot.y(file.balance.billed)}%"
            y2="{plot.y(total)}%"
          />
        }
        <circle class="value-dot" cx="{x}%" cy="{plot.y(file.balance.value)}%" r="5"/>
      </svg>
      <figcaption class="legend">
        <span class="key value">"Value"</span>
        <span class="key billed">"Past year's bills"</span>
        if unbilled > 0 { <span class="key estimate">"Not billed yet"</span> }
      </figcaption>
    </figure>
    <p class="muted forecast">{forecast(file, total)}</p>
  </div>
}

view Axes(plot: Plot) {
  for i, amount in plot.gridlines key i {
    y = plot.y(amount)
    <line class="gridline" x1="0" x2="100%" y1="{y}%" y2="{y}%"/>
    <text class="amount" x="-8" y="{y}%" dy="4" text-anchor="end">{dollars(amount)}</text>
  }
  for day in plot.years() key day.year {
    <text class="year" x="{plot.x(day)}%" y="100%" dy="18" text-anchor="middle">"{day.year}"</text>
  }
}

fn forecast(file: MachineFile, yearly_costs: Usd) -> Text {
  purchase = purchase_of(file)
  ending = locale.date(purchase.end_of_life(), :month_and_year)
  if purchase.end_of_life() <= file.today { return "Its expected life ended in {ending}." }
  if yearly_costs == 0 or yearly_costs > file.balance.value or file.retired_at is not none {
    return "Its expected life ends in {ending}."
  }

  crossing = locale.date(purchase.first_day_below(yearly_costs), :month_and_year)
  "At {dollars(yearly_costs)} a year, repairs will pass its value in {crossing}. Its expected life ends in {ending}."
}
