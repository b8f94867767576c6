// Reading the shop's books. Each function takes a Reader, which a call gets from `access.books`.
part of state

// The owner of every private row.
pub const shop = "shop"

pub fn in_books<T>(take row: T) -> Private<T> { Private(shop, row) }

fn opened<T: Copy + Owned>(books: Reader, row: Private<T>) -> T {
  row.read(books) else panic("every private row is the shop's")
}

pub fn State.purchase(self, books: Reader, machine_id: Str) -> Purchase {
  opened(books, @purchases.get(machine_id) else panic("every machine has a purchase"))
}
