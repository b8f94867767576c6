// What it would cost to replace a machine. The page and the owner's email both go by these sums.
import ./kinds { Model }
import ./money { Amount, dollars, Usd }
import ./worth { LifeYears }

// The `terms` of a quote. "Quote" is always a replacement's, and a repair has an "estimate".
pub data ReplacementQuote {
  model: Model,
  price: Amount,
  trade_in: Amount = 0,
  life_years: LifeYears,
} where trade_in <= price, "The trade-in can't be more than the price."

// The model may be blank, as a machine's may.
pub fn ReplacementQuote.title(self) -> Text {
  if @model.is_blank() { "Unnamed model" } else { @model }
}

pub fn ReplacementQuote.net_price(self) -> Usd {
  claim result + @trade_in == @price and 0 <= result <= @price

  Usd(@price) - @trade_in
}

// This is to the nearest cent, with halves going up.
pub fn ReplacementQuote.yearly_cost(self) -> Usd {
  spec excess = result.units * @life_years - (@price.units - @trade_in.units)
  claim -@life_years < 2 * excess <= @life_years
  claim 0 <= result <= @price

  Usd.units((2 * @net_price().units + @life_years) / (2 * @life_years))
}

pub type Comparison = replacing_is_lower(by: Usd) | repairs_are_lower(by: Usd) | equal

// `repairs` is the past year's, with the estimate that's being weighed.
pub fn ReplacementQuote.compare(self, repairs: Usd) -> Comparison {
  claim match result {
    :replacing_is_lower(gap) => gap > 0 and @yearly_cost() + gap == repairs
    :repairs_are_lower(gap) => gap > 0 and repairs + gap == @yearly_cost()
    :equal => repairs == @yearly_cost()
  }

  yearly = @yearly_cost()
  if yearly < repairs { return :replacing_is_lower(repairs - yearly) }
  if repairs < yearly { :repairs_are_lower(yearly - repairs) } else { :equal }
}

pub fn Comparison.words(self) -> Text {
  match self {
    :replacing_is_lower(gap) => "Replacing is lower by {dollars(gap)}"
    :repairs_are_lower(gap) => "Repairs are lower by {dollars(gap)}"
    :equal => "Replacing and repairs are equal"
  }
}
