// Reading the shop's books. Each function takes a Reader, which a call gets from `access.books`.
part of state

// The owner of every private row.
pub const shop = "shop"

pub fn in_books<T>(take row: T) -> Private<T> { Private(shop, row) }

fn opened<T: Copy + Owned>(books: Reader, row: Private<T>) -> T {
  row.read(books) else panic("every private row is the shop's")
}

pub fn State.purchase(self, books: Reader, machine_id: Str) -> Purchase {
  opened(books, @purchases.get(machine_id) else panic("every machine has a purchase"))
}

pub fn State.estimate(self, books: Reader, request_id: Str) -> Estimate? {
  opened(books, try @estimates.get(request_id))
}

pub fn State.bill(self, books: Reader, machine_id: Str, id: Str) -> Bill? {
  opened(books, try @bills.get((machine_id, id)))
}

// Gives all of a machine's bills, with their ids.
pub fn State.bills_of(self, books: Reader, machine_id: Str) -> List<(Text, Bill)> {
  @bills.all().under(machine_id).map(row => (copy row.key().1, opened(books, row.value())))
}

pub fn State.balance(self, books: Reader, machine_id: Str, today: Date) -> Balance {
  costs = @bills_of(books, machine_id)
    .map(((_, bill)) => Cost { amount: bill.amount, paid_on: bill.paid_on })
  started = @open_requests(machine_id).filter(((_, request)) => request.stage is :under_way)
  estimates = started.filter_map(((id, _)) => @estimate(books, id))
  Balance {
    value: @purchase(books, machine_id).value_on(today),
    billed: worth.past_year_total(costs, today),
    under_way: estimates.sum(estimate => Usd(estimate.amount)),
  }
}
