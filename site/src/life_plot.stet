// The sums behind the chart of a machine's life. Positions are percentages of the plot, measured
// from its top left corner.
import time { Date }
import ../../share/money { Usd }
import ../../share/worth { Cost, Purchase }

// From this day until the next step, the bills of the year before add up to `total`.
pub data Step { day: Date, total: Usd }

// The total changes on the day of each bill, and again when that bill is a year old.
pub fn steps(costs: [Cost], from: Date, today: Date) -> List<Step> {
  changes = costs.map(cost => cost.paid_on)
    + costs.filter_map(cost => cost.paid_on.plus_days(worth.days_in_year))
  days = [from] + changes.filter(day => from < day <= today).sorted()
  days.map(day => Step {
    day,
    total: worth.past_year_total(costs.filter(cost => cost.paid_on <= day), day),
  })
}

pub data Plot { first_day: Date, last_day: Date, gridlines: List<Usd> }

// The plot covers the machine's expected life, and a little past today if it has outlived that.
pub fn Plot.new(purchase: Purchase, today: Date, highest_costs: Usd) -> Plot {
  Plot {
    first_day: purchase.bought_on,
    last_day: max(purchase.end_of_life(), today.plus_days(30) else today),
    gridlines: gridlines(max(Usd(purchase.price), highest_costs)),
  }
}

// Gives round amounts from nothing to at least `highest`, in no more than six steps.
fn gridlines(highest: Usd) -> List<Usd> {
  var magnitude = 100
  loop {
    for cents in [magnitude, 2 * magnitude, 5 * magnitude] {
      count = max(1, highest.units.ceil_div(cents))
      if count <= 6 { return List.filled_by(count + 1, i => Usd.units(i * cents)) }
    }

    magnitude *= 10
  }
}

pub fn Plot.x(self, day: Date) -> F64 {
  percent(time.days_between(@first_day, day), time.days_between(@first_day, @last_day))
}

pub fn Plot.y(self, amount: Usd) -> F64 {
  top = @gridlines[@gridlines.size - 1]
  percent((top - amount).units, top.units)
}

// Rounds to two places, which is finer than a pixel.
pub fn percent(part: Int, whole: Int) -> F64 {
  if whole == 0 { 0.0 } else { (10_000.0 * F64(part) / F64(whole)).round() / 100.0 }
}

// The New Year's Days to label, thinned out so that they fit on a phone.
pub fn Plot.years(self) -> List<Date> {
  count = @last_day.year - @first_day.year
  stride = count.ceil_div(6)
  List
    .filled_by(count.ceil_div(stride), i => @first_day.year + 1 + i * stride)
    .filter_map(year => Date.of(year, 1, 1))
}

fn Plot.point(self, day: Date, amount: Usd) -> Text { "{@x(day)},{@y(amount)}" }

// The corners of the value's line, as an SVG's `points`.
pub fn Plot.value_line(self, purchase: Purchase) -> Text {
  start = @point(purchase.bought_on, purchase.price)
  "{start} {@point(purchase.end_of_life(), 0)} {@point(@last_day, 0)}"
}

// The same for the outline of the past year's bills, which ends today.
pub fn Plot.bills_outline(self, totals: [Step], today: Date) -> Text {
  var corners = List<Text>(), level: Usd = 0
  for step in totals + [Step { day: today, total: 0 }] {
    corners.push("{@point(step.day, level)} {@point(step.day, step.total)}")
    level = step.total
  }

  corners.join(" ")
}
