pub const toro = ReplacementQuote { model: "Toro 48", price: 2400, trade_in: 150, life_years: 5 }

test "the yearly cost is the net price over the life, with half a cent going up" {
  expect toro.net_price() == 2250 and toro.yearly_cost() == 450
  expect ReplacementQuote { model: "", price: 1000, life_years: 3 }.yearly_cost() == 333.33
  expect ReplacementQuote { model: "", price: 1000.01, life_years: 2 }.yearly_cost() == 500.01
  expect ReplacementQuote { ..toro, price: 150 }.yearly_cost() == 0
}

test "one cent decides which is lower" {
  expect toro.compare(449.99) == :repairs_are_lower(0.01)
  expect toro.compare(450) == :equal
  expect toro.compare(450.01) == :replacing_is_lower(0.01)
}
