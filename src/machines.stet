// The firm's machines.
import calls { Edit }
import time { Date }
import unicode
import extra/text_order
import server/backend { Tx, User }
import ../share/kinds { Kind, Model }
import ../share/money { Amount, dollars }
import ../share/worth { Day, LifeYears, Purchase }
import ./access
import ./history
import ./ledger { Ledger }
import ./records { Machine, MachineName }
import ./state { in_books, State }

// Says which machine is meant, and nothing of what it's worth.
pub data MachineTag { key id: Text, name: Text, kind: Kind, model: Text }

pub fn MachineTag.new(id: Str, machine: Machine) -> MachineTag {
  MachineTag { id, name: machine.name, kind: machine.kind, model: machine.model }
}

// The index of names leaves out the retired machines.
export query in_service(_user: User, db: State) -> List<MachineTag> {
  claim never uses access.books

  var tags = db.machines.all_by(it => it.name).map(row => MachineTag(row.key(), row.value()))
  text_order.sort_by(edit tags, tag => tag.name)
  tags
}

// What the owner enters about a machine.
pub data Details {
  name: MachineName,
  kind: Kind = :mower,
  model: Model,
  price: Amount,
  bought_on: Day,
  life_years: LifeYears,
}

pub fn Details.new(machine: Machine, purchase: Purchase) -> Details {
  Machine { name, kind, model, .. } = machine
  Purchase { price, bought_on, life_years } = purchase
  Details { name, kind, model, price, bought_on, life_years }
}

fn Details.machine(self) -> Machine { Machine { name: @name, kind: @kind, model: @model } }

fn Details.purchase(self) -> Purchase {
  Purchase { price: @price, bought_on: @bought_on, life_years: @life_years }
}

// Writes the purchase for a line of history.
fn Details.spell(self) -> Text {
  life = @life_years.with_noun("year", "years")
  "{dollars(@price)} on {history.spell(@bought_on)}, to last {life}"
}

export mutation add(edit db: State, edit tx: Tx, details: Details) -> Text {
  access.check_owner(tx.role, "add a machine")
  add_machine(edit db, edit tx, details)
}

pub fn add_machine(edit db: State, edit tx: Tx, details: Details) -> Text {
  id = tx.new_id()
  check_details(db, id, details, db.date_at(tx.now))
  db.machines.insert(id, details.machine())
  db.ledgers.insert(id, in_books(Ledger { purchase: details.purchase() }))
  history.record(edit db, tx, id, "added the machine: {details.spell()}")
  id
}

export mutation update(edit db: State, edit tx: Tx, id: Text, change: Edit<Details>) -> Details {
  access.check_owner(tx.role, "edit a machine")
  machine = access.machine_in_service(db, id)
  ledger = db.ledger(access.books(tx.role), id)
  details = change.over(Details(machine, ledger.purchase))
  check_details(db, id, details, db.date_at(tx.now))
  db.machines.put(id, details.machine())
  db.ledgers.put(id, in_books(Ledger { ..ledger, purchase: details.purchase() }))
  if details.purchase() != ledger.purchase {
    history.record(edit db, tx, id, "changed its purchase to {details.spell()}")
  }

  details
}

fn check_details(db: State, id: Str, details: Details, today: Date) {
  if details.bought_on > today {
    fail calls.invalid("The day it was bought can't be in the future.", field: "bought_on")
  }

  namesake = db.machines.find(it => it.name, unicode.name_key(details.name))
  if namesake is some((other_id, _)) and other_id != id {
    fail calls.invalid("Another machine already has that name.", field: "name")
  }
}
