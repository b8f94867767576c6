// The owner's orders for replacements. Nothing is sent to a dealer.
import calls { Seen }
import time { Date }
import server/backend { Tx }
import server/jobs as queues
import server/private_rows { Reader }
import ../share/money { dollars, Usd }
import ./access
import ./history
import ./machines { Details, MachineTag }
import ./quotes { ShownQuote }
import ./records { Replacement }
import ./retirements { Retirement, Spent }
import ./state { State }

// All that "Replace it" rests on. It's refused if any of this differs from what the owner saw.
pub data Proposal { retirement: Retirement, quote: ShownQuote }

// A machine that's in service is retired in the same transaction.
export mutation place(edit db: State, edit tx: Tx, seen: Seen<Proposal>, spent: List<Spent>) {
  // What's on order is the quote that the owner's page sent back, and nothing else is ordered.
  spec shown = seen.value.quote
  claim if succeeds {
    db.replacements.row(shown.machine_id) is not none
      and db.saved_quote(shown.machine_id) is some(saved)
      and saved.revision == shown.revision
      and saved.terms == shown.terms
  }

  claim db.replacements.differs_only_at(old db.replacements, shown.machine_id)
  claim never uses queues.Queue.add

  access.check_owner(tx.role, "order a replacement")
  (books, id) = (access.books(tx.role), seen.value.quote.machine_id)
  machine = access.unreplaced_machine(db, id)
  quote =
    quotes.shown(db, books, id) else fail calls.invalid("{machine.name} has no replacement quote.")
  seen.check_unchanged(
    Proposal { retirement: Retirement(db, books, id), quote },
    message: "The quote or the open requests have changed since you saw them. Please look again.",
  )

  if machine.retired_at is none { retirements.retire_machine(edit db, tx, id, spent) }
  db.replacements.insert(id, Replacement { order_id: tx.new_id(), ordered_on: db.date_at(tx.now) })
  deed: Text = "ordered its replacement: {quote.terms.title()} at a net price of {dollars(quote.terms.net_price())}"
  history.record(edit db, tx, id, deed)
}

// The machine stays retired, and keeps its quote.
export mutation cancel(edit db: State, edit tx: Tx, machine_id: Text, order_id: Text) {
  claim if succeeds { (old db).replacements.row(machine_id)?.order_id == order_id }

  access.check_owner(tx.role, "cancel an order")
  _ = open_order(db, machine_id, order_id)
  db.replacements.remove(machine_id)
  history.record(edit db, tx, machine_id, "canceled the order for its replacement")
}

// Adds the new machine and ends the order together, and returns the new machine's id.
export mutation arrive(
  edit db: State,
  edit tx: Tx,
  machine_id: Text,
  order_id: Text,
  details: Details,
) -> Text {
  claim if succeeds { (old db).replacements.row(machine_id)?.order_id == order_id }
  claim if succeeds { db.replacements.row(machine_id)?.new_machine_id == result }

  // `arrivals_are_new` in rules/replacing.stet needs these.
  claim db.replacements.differs_only_at(old db.replacements, machine_id)
  claim identical(db.requests, old db.requests)
  claim if succeeds {
    (old db).machines.row(result) is none
      and db.machines.row(result) is not none
      and db.repairs().ledger(result) is some(ledger)
      and ledger.bills.is_empty()
  }

  access.check_owner(tx.role, "record an arrival")
  order = open_order(db, machine_id, order_id)
  id = machines.add_machine(edit db, edit tx, details)
  db.replacements.put(machine_id, Replacement { ..order, new_machine_id: id })
  history.record(edit db, tx, machine_id, "recorded the arrival of its replacement, {details.name}")
  id
}

// An order is known by its own id, so a screen that's behind can't end a later one.
fn open_order(db: State, machine_id: Str, order_id: Str) -> Replacement {
  if db.replacements.get(machine_id) is some(replacement)
      and replacement.order_id == order_id
      and replacement.new_machine_id is none {
    return replacement
  }

  fail calls.invalid("This order has already arrived or been canceled.")
}

pub data Order { key id: Text, machine: MachineTag, model: Text, ordered_on: Date, net_price: Usd }

pub fn for_machine(db: State, books: Reader, machine_id: Str) -> Order? {
  replacement = try db.replacements.get(machine_id)
  if replacement.new_machine_id is not none { return none }
  terms = db.quote(books, machine_id)?.terms else panic("an order keeps its quote")
  Order {
    id: replacement.order_id,
    machine: MachineTag(machine_id, access.machine(db, machine_id)),
    model: terms.title(),
    ordered_on: replacement.ordered_on,
    net_price: terms.net_price(),
  }
}

// Gives the oldest first.
pub fn on_order(db: State, books: Reader) -> List<Order> {
  db.replacements.all()
    .keys()
    .filter_map(id => for_machine(db, books, id))
    .sorted_by(order => order.id[..])
}

pub fn replaced_by(db: State, machine_id: Str) -> MachineTag? {
  id = try db.replacements.get(machine_id)?.new_machine_id
  MachineTag(id, access.machine(db, id))
}

pub fn replaces(db: State, machine_id: Str) -> MachineTag? {
  (id, _) = try db.replacements.find(it => it.new_machine, machine_id)
  MachineTag(id, access.machine(db, id))
}
