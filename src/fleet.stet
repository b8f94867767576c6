// What the staff see of the machines.
import time { Date }
import server/backend { Now, User }
import ../share/worth { Balance }
import ./access
import ./bills { BillDetails }
import ./history { Entry }
import ./jobs { Job }
import ./ledger { Ledger }
import ./machines { Details, MachineTag }
import ./orders { Order }
import ./quotes { ShownQuote }
import ./retirements { Retirement }
import ./state { State }

pub data Listing { tag: MachineTag, balance: Balance, is_in_shop: Bool, is_retired: Bool }

export query list(user: User, db: State, now: Now) -> List<Listing> {
  (books, today) = (access.books(user.role), db.date_at(now))
  db.machines.all().to_list().map(((id, machine)) => Listing {
    tag: MachineTag(id, machine),
    balance: db.tally(books, id, today).balance,
    is_in_shop: db.requests.count_by(it => it.open, id) > 0,
    is_retired: machine.retired_at is not none,
  })
}

pub data ListedBill { key id: Text, details: BillDetails }

// All that's known about one machine.
pub data MachineFile {
  tag: MachineTag,
  details: Details,
  today: Date,
  retired_at: Moment?,
  balance: Balance,
  jobs: List<Job>,          // the open ones
  bills: List<ListedBill>,  // starting with the latest
  history: List<Entry>,
  retirement: Retirement,
  may_change: Bool,
  quote: ShownQuote?,
  may_change_quote: Bool,
  may_order: Bool,  // if there's a quote
  order: Order?,
  replaced_by: MachineTag?,
  replaces: MachineTag?,
}

export query file(user: User, db: State, now: Now, id: Text) -> MachineFile {
  MachineFile(db, user.role, id, db.date_at(now))
}

pub fn MachineFile.new(db: State, rank: Int, id: Str, today: Date) -> MachineFile {
  books = access.books(rank)
  machine = access.machine(db, id)
  tally = db.tally(books, id, today)
  Ledger { purchase, bills, .. } = tally.ledger
  listed =
    bills.keys().map(bill_id => ListedBill { id: bill_id, details: BillDetails(bills[bill_id]) })
  MachineFile {
    tag: MachineTag(id, machine),
    details: Details(machine, purchase),
    today,
    retired_at: machine.retired_at,
    balance: tally.balance,
    jobs: jobs.open_for(db, rank, id, today),
    bills: listed.sorted_by(bill => bill.details.paid_on).reversed(),
    history: history.of_machine(db, books, id),
    may_change: access.is_owner(rank) and machine.retired_at is none,
    retirement: Retirement(db, books, id),
    quote: quotes.shown(db, books, id),
    may_change_quote: not db.replacements.has(id),
    may_order: access.is_owner(rank) and not db.replacements.has(id),
    order: orders.for_machine(db, books, id),
    replaced_by: orders.replaced_by(db, id),
    replaces: orders.replaces(db, id),
  }
}
