// The shop's books. Each function takes a Reader, which a call gets from `access.books`.
part of state

// The owner of every private row.
pub const shop = "shop"

pub fn in_books<T>(take row: T) -> Private<T> { Private(shop, row) }

fn opened<T: Copy + Owned>(books: Reader, row: Private<T>) -> T {
  row.read(books) else panic("every private row is the shop's")
}

pub fn State.ledger(self, books: Reader, machine_id: Str) -> Ledger {
  opened(books, @ledgers.get(machine_id) else panic("every machine has a ledger"))
}

pub fn State.estimate(self, books: Reader, request_id: Str) -> Estimate? {
  opened(books, try @estimates.get(request_id))
}

pub fn State.tally(self, books: Reader, machine_id: Str, today: Date) -> Tally {
  Tally(@ledger(books, machine_id), @approvals(books, machine_id), today)
}

fn State.approvals(self, books: Reader, machine_id: Str) -> Approvals {
  find_approvals(@requests, @estimates, books, machine_id)
}

fn find_approvals(
  requests: Requests,
  estimates: Table<Text, Private<Estimate>>,
  books: Reader,
  machine_id: Str,
) -> Approvals {
  // The rules and the mutations both go by this, so it's claimed to find each one and no other.
  claim every id: Text {
    result.get(id) == unused_approval(requests.row(id), estimates.row(id), books, machine_id)
  }

  var approvals = Approvals()
  ids = requests.all_with_key(it => it.awaiting_start, machine_id).keys()
  for done, id in ids {
    invariant every found, amount in approvals {
      unused_approval(requests.row(found), estimates.row(found), books, machine_id) == amount
    }

    invariant every seen in ids[..done] {
      approvals.get(seen)
        == unused_approval(requests.row(seen), estimates.row(seen), books, machine_id)
    }

    estimate = opened(books, estimates.get(id) else continue)
    if estimate.verdict is :approved { approvals[id] = estimate.amount }
  }

  approvals
}

spec fn unused_approval(
  request: Request?,
  row: Private<Estimate>?,
  books: Reader,
  machine_id: Str,
) -> Amount? {
  opaque
  if request?.machine_id != machine_id or request?.stage is not some(:estimated | :stopped) {
    return none
  }

  estimate = try (try row).read(books)
  if estimate.verdict is :approved { estimate.amount } else { none }
}

pub fn State.notice(self, books: Reader, request_id: Str) -> Notice? {
  opened(books, try @notices.get(request_id))
}

pub fn State.quote(self, books: Reader, machine_id: Str) -> SavedQuote? {
  opened(books, try @quotes.get(machine_id))
}

pub spec fn State.saved_quote(self, machine_id: Text) -> SavedQuote? {
  (try @quotes.row(machine_id)).read(private_rows.read_as(shop))
}

// Each change to a quote also adds a line of history.
pub spec fn State.differs_only_in_quotes(self, earlier: State) -> Bool {
  identical(self, State { ..earlier, quotes: @quotes, history: @history })
}

// So does each verdict.
pub spec fn State.differs_only_in_estimates(self, earlier: State) -> Bool {
  identical(self, State { ..earlier, estimates: @estimates, history: @history })
}

pub fn State.events(self, books: Reader, machine_id: Str) -> List<Event> {
  @history.all().under(machine_id).map(row => opened(books, row.value()))
}

// ## Repairs, as claims read them

// The tables that claims about repairs read. What's claimed of these still holds once another table
// has changed, as when a line of history is added.
pub spec data Repairs {
  requests: Requests,
  ledgers: Table<Text, Private<Ledger>>,
  estimates: Table<Text, Private<Estimate>>,
}

pub spec fn State.repairs(self) -> Repairs {
  Repairs { requests: @requests, ledgers: @ledgers, estimates: @estimates }
}

pub spec fn Repairs.ledger(self, machine_id: Text) -> Ledger? {
  (try @ledgers.row(machine_id)).read(private_rows.read_as(shop))
}

pub spec fn Repairs.estimate(self, id: Text) -> Estimate? {
  (try @estimates.row(id)).read(private_rows.read_as(shop))
}

pub spec fn Repairs.approvals(self, machine_id: Text) -> Approvals {
  find_approvals(@requests, @estimates, private_rows.read_as(shop), machine_id)
}

pub spec fn Repairs.bill(self, id: Text) -> Bill? {
  request = try @requests.row(id)
  (try @ledger(request.machine_id)).bills.get(id)
}
