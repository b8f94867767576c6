// What a machine is still worth, and whether its repairs outweigh that. The server decides by these
// sums, and the page draws its charts from the same ones.
import time { Date }
import ./money { Amount, Usd }

pub type LifeYears = Int where 1 <= it <= 30, "Enter a whole number of years, from 1 to 30."
pub type Day = Date where 1970 <= it.year <= 9000, "Check the year."

pub data Purchase { price: Amount, bought_on: Day, life_years: LifeYears }

pub fn Purchase.end_of_life(self) -> Date {
  claim result.year == @bought_on.year + @life_years and result.month == @bought_on.month
  claim result.day == @bought_on.day
    or (result.month == 2 and result.day == 28 and @bought_on.day == 29)

  @bought_on.plus_months(12 * @life_years) else panic("a Day leaves room for the longest life")
}

// The value falls by the same amount each day. Costs are whole cents, so rounding it down never
// changes whether they're above it.
pub fn Purchase.value_on(self, day: Date) -> Usd {
  spec life = @end_of_life().day_number() - @bought_on.day_number()
  spec age = day.day_number() - @bought_on.day_number()
  claim 0 <= result <= @price
  claim if age >= life { result == 0 }
  claim if 0 <= age <= life {
    result.units * life <= @price.units * (life - age) < (result.units + 1) * life
  }

  days = time.days_between(@bought_on, @end_of_life())
  days_left = time.days_between(day, @end_of_life()).clamp(0, days)
  Usd.units(@price.units * days_left / days)
}

// Nobody gets a repair under the limit by waiting for the machine to be worth more.
pub proof fn value_never_rises(purchase: Purchase, day: Date, later: Date) {
  require day.day_number() <= later.day_number()
  claim purchase.value_on(later) <= purchase.value_on(day)
}

// The first day on which the machine is worth less than this amount.
pub fn Purchase.first_day_below(self, amount: Usd) -> Date {
  require 0 < amount <= @price

  life = time.days_between(@bought_on, @end_of_life())
  days_left = (amount.units * life).ceil_div(@price.units) - 1
  @end_of_life().plus_days(-days_left) else panic("that day is within the machine's life")
}

pub const days_in_year = 365

pub data Cost { amount: Amount, paid_on: Date }

// A cost that's dated after today counts too, so that setting the clock back can't hide one.
pub fn Cost.is_recent(self, today: Date) -> Bool {
  claim result == (today.day_number() - @paid_on.day_number() <= 364)

  time.days_between(@paid_on, today) < days_in_year
}

pub fn past_year_total(costs: [Cost], today: Date) -> Usd {
  costs.filter(cost => cost.is_recent(today)).sum(cost => Usd(cost.amount))
}

// Where a machine stands on one day. `billed` is the past year's bills. `begun` is the estimates of
// the repairs that are under way or stopped, all of which the screens label "Under way", and
// `approved` is those that are approved to start. A stopped repair is in just one of the last two,
// whichever is higher.
pub data Balance { value: Usd, billed: Usd, begun: Usd, approved: Usd = 0 }

pub fn Balance.unbilled(self) -> Usd { @begun + @approved }
pub fn Balance.costs(self) -> Usd { @billed + @unbilled() }

// The most that a new repair can cost without the owner. It's negative once the costs are over.
pub fn Balance.headroom(self) -> Usd { @value - @costs() }

pub fn Balance.is_tipped_by(self, estimate: Usd) -> Bool {
  claim result == (@billed + @begun + @approved + estimate > @value)

  estimate > @headroom()
}
