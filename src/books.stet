// The shop's books. Each function takes a Reader, which a call gets from `access.books`.
part of state

// The owner of every private row.
pub const shop = "shop"

pub fn in_books<T>(take row: T) -> Private<T> { Private(shop, row) }

fn opened<T: Copy + Owned>(books: Reader, row: Private<T>) -> T {
  row.read(books) else panic("every private row is the shop's")
}

pub fn State.ledger(self, books: Reader, machine_id: Str) -> Ledger {
  opened(books, @ledgers.get(machine_id) else panic("every machine has a ledger"))
}

pub fn State.estimate(self, books: Reader, request_id: Str) -> Estimate? {
  opened(books, try @estimates.get(request_id))
}

pub fn State.events(self, books: Reader, machine_id: Str) -> List<Event> {
  @history.all().under(machine_id).map(row => opened(books, row.value()))
}
