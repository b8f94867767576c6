// What the staff see of the machines.
import time { Date }
import server/backend { Now, User }
import ../share/money { Usd }
import ./access
import ./decisions { Retirement }
import ./machines { Details, MachineTag }
import ./state { State }

pub data Listing { tag: MachineTag, price: Usd, value: Usd }

export query list(user: User, db: State, now: Now) -> List<Listing> {
  (books, today) = (access.books(user.role), db.date_at(now))
  db.machines.all().map(row => {
    purchase = db.ledger(books, row.key()).purchase
    Listing {
      tag: MachineTag(row.key(), row.value()),
      price: purchase.price,
      value: purchase.value_on(today),
    }
  })
}

// All that's known about one machine.
pub data MachineFile {
  tag: MachineTag,
  details: Details,
  today: Date,
  value: Usd,
  retirement: Retirement,
}

export query file(user: User, db: State, now: Now, id: Text) -> MachineFile {
  (books, today) = (access.books(user.role), db.date_at(now))
  (machine, purchase) = (access.machine(db, id), db.ledger(books, id).purchase)
  MachineFile {
    tag: MachineTag(id, machine),
    details: Details(machine, purchase),
    today,
    retirement: Retirement(db, books, id),
    value: purchase.value_on(today),
  }
}
