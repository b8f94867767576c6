// The staff's first screen.
import time { Date }
import server/backend { Now, User }
import server/private_rows { Reader }
import ../share/money { Usd }
import ./access
import ./jobs { Job }
import ./orders { Order }
import ./state { State }

// A repair that cost more than its estimate. The approval rule can't stop a low estimate, so the
// owner is shown these.
pub data Overrun {
  key request_id: Text,
  machine_name: Text,
  work: Text,
  paid_on: Date,
  estimate: Usd,
  cost: Usd,
}

// `jobs` is every open one. It and `orders` start with the oldest, and `overruns` starts with the
// latest.
pub data Desk { jobs: List<Job>, orders: List<Order>, overruns: List<Overrun>, has_machines: Bool }

const overrun_days = 30

export query overview(user: User, db: State, now: Now) -> Desk {
  (books, today) = (access.books(user.role), db.date_at(now))
  overruns = db.machines.all().keys().flat_map(id => recent_overruns(db, books, id, today))
  Desk {
    jobs: open_jobs(db, user.role, today),
    orders: orders.on_order(db, books),
    overruns: overruns.sorted_by(overrun => overrun.paid_on).reversed(),
    has_machines: db.machines.size() > 0,
  }
}

pub fn open_jobs(db: State, rank: Int, today: Date) -> List<Job> {
  claim if succeeds {
    every job in result { job.is_true_to(db, today) }
  }

  in_shop = db.machines.all().keys().filter(id => db.requests.count_by(it => it.open, id) > 0)
  in_shop.flat_map(id => jobs.open_for(db, rank, id, today)).sorted_by(job => job.id[..])
}

fn recent_overruns(db: State, books: Reader, machine_id: Str, today: Date) -> List<Overrun> {
  machine_name = access.machine(db, machine_id).name
  var overruns = List<Overrun>()
  for request_id, bill in db.ledger(books, machine_id).bills {
    if time.days_between(bill.paid_on, today) >= overrun_days { continue }
    estimate = db.estimate(books, request_id)?.amount else continue
    if bill.amount <= estimate { continue }
    if access.request(db, books, request_id).stage is :retired { continue }  // It was cut short.
    overruns.push(Overrun {
      request_id,
      machine_name,
      work: bill.work,
      paid_on: bill.paid_on,
      estimate,
      cost: bill.amount,
    })
  }

  overruns
}
