// Amounts of money, which are exact to the cent.

pub type Usd = Decimal(2)

// A price, an estimate or a bill. The limit keeps any sum of them far from overflowing.
pub type Amount = Usd where 0 <= it <= 1_000_000, "Enter an amount from $0 to $1,000,000."

// Writes an amount as $1,200 or $84.50.
pub fn dollars(amount: Usd) -> Text {
  cents = amount.units.abs()
  sign = if amount < 0 { "-" } else { "" }
  whole: Text = "{sign}${(cents / 100).with_commas()}"
  if cents % 100 == 0 { whole } else { "{whole}.{(cents % 100).zero_pad(2)}" }
}

expect dollars(0) == "$0" and dollars(1200) == "$1,200"
expect dollars(84.5) == "$84.50" and dollars(-0.05) == "-$0.05"
