// The shop's books. Each function takes a Reader, which a call gets from `access.books`.
part of state

// The owner of every private row.
pub const shop = "shop"

pub fn in_books<T>(take row: T) -> Private<T> { Private(shop, row) }

fn opened<T: Copy + Owned>(books: Reader, row: Private<T>) -> T {
  row.read(books) else panic("every private row is the shop's")
}

pub fn State.ledger(self, books: Reader, machine_id: Str) -> Ledger {
  opened(books, @ledgers.get(machine_id) else panic("every machine has a ledger"))
}

pub fn State.estimate(self, books: Reader, request_id: Str) -> Estimate? {
  opened(books, try @estimates.get(request_id))
}

pub fn State.tally(self, books: Reader, machine_id: Str, today: Date) -> Tally {
  Tally(@ledger(books, machine_id), @approvals(books, machine_id), today)
}

fn State.approvals(self, books: Reader, machine_id: Str) -> Approvals {
  find_approvals(@requests, @estimates, books, machine_id)
}

fn find_approvals(
  requests: Requests,
  estimates: Table<Text, Private<Estimate>>,
  books: Reader,
  machine_id: Str,
) -> Approvals {
  var approvals = Approvals()
  for (id, request) in requests.all_with_key(it => it.open, machine_id).to_list() {
    if request.stage is not :estimated | :stopped { continue }
    estimate = opened(books, estimates.get(id) else continue)
    if estimate.verdict is :approved { approvals[id] = estimate.amount }
  }

  approvals
}

pub fn State.notice(self, books: Reader, request_id: Str) -> Notice? {
  opened(books, try @notices.get(request_id))
}

pub fn State.events(self, books: Reader, machine_id: Str) -> List<Event> {
  @history.all().under(machine_id).map(row => opened(books, row.value()))
}
