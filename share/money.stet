// Amounts of money, which are exact to the cent.

pub type Usd = Decimal(2)

// A price, an estimate or a bill. The limit keeps any sum of them far from overflowing.
pub type Amount = Usd where 0 <= it <= 1_000_000, "Enter an amount from $0 to $1,000,000."
