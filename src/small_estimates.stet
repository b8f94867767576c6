// The desk's "Up to" button, with which an owner approves all the small estimates at once.
import calls { Seen }
import time { Date }
import server/backend { Tx }
import server/jobs as queues
import ../share/money { Amount, Usd }
import ../share/roles { Role }
import ./access
import ./desk
import ./history
import ./jobs
import ./records { Estimate }
import ./state { in_books, Repairs, State }
import ./verdicts

// An estimate that the desk's button counts. It goes by its own amount, so this has no balance.
pub data SmallEstimate { id: Text, revision: Int, amount: Usd }

// Approves all that are with the owner and are at or under `limit`, in one transaction. `seen` has
// those that the button counted, starting with the oldest request.
export mutation approve_up_to(
  edit db: State,
  edit tx: Tx,
  limit: Amount,
  seen: Seen<List<SmallEstimate>>,
) {
  claim if succeeds { tx.role >= Role.owner.rank() }

  // No estimate above the amount is touched.
  spec before = (old db).repairs()
  claim every id: Text {
    identical(db.estimates.row(id), before.estimates.row(id))
      or (before.estimate(id) is some(estimate) and estimate.amount <= limit)
  }

  // Each one that the button counted is approved just as it was shown, and no other changes.
  claim if succeeds {
    every shown in seen.value {
      db.repairs().estimate(shown.id) is some(estimate)
        and estimate.verdict is :approved
        and estimate.revision == shown.revision
        and estimate.amount == shown.amount
    }
  }

  claim only_approves(seen.value, before, db.repairs())

  // Each was with the owner, so none was within the value, approved or sent back.
  claim if succeeds {
    every shown in seen.value {
      jobs.is_with_owner(before, shown.id, (old db).date_at(tx.now))
    }
  }

  // It's never refused partway, starts nothing and sends no mail.
  claim if fails { identical(db, old db) }
  claim db.differs_only_in_estimates(old db) and history.only_grows(old db, db)
  claim never uses queues.Queue.add

  access.check_owner(tx.role, "decide on an estimate")

  // They're all found first, since each approval can push another estimate over the value.
  small = qualifying(db, tx.role, limit, db.date_at(tx.now))
  seen.check_unchanged(
    small,
    message: "The estimates have changed since you saw them. Please look again.",
  )

  books = access.books(tx.role)
  for done, estimate in small {
    invariant db.differs_only_in_estimates(old db) and history.only_grows(old db, db)
    invariant only_approves(small, before, db.repairs())
    invariant every earlier in small[..done] {
      db.repairs().estimate(earlier.id)?.verdict == :approved
    }

    verdicts.give_verdict(edit db, tx, books, estimate.id, :approve)
  }
}

// Each estimate is either as it was, or is listed and approved with nothing else changed.
spec fn only_approves(listed: [SmallEstimate], before: Repairs, after: Repairs) -> Bool {
  every id: Text {
    identical(after.estimates.row(id), before.estimates.row(id))
      or (before.estimate(id) is some(was)
        and identical(
          after.estimates.row(id),
          some(in_books(Estimate { ..was, verdict: :approved })),
        )
        and any small in listed { small.id == id })
  }
}

fn qualifying(db: State, rank: Int, limit: Amount, today: Date) -> List<SmallEstimate> {
  claim if succeeds {
    every small in result {
      jobs.is_with_owner(db.repairs(), small.id, today)
        and db.repairs().estimate(small.id) is some(saved)
        and saved.revision == small.revision
        and saved.amount == small.amount
        and saved.amount <= limit
    }
  }

  desk.open_jobs(db, rank, today).filter_map(job => {
    amount = try job.case.estimate?.amount
    if job.case.status is not :with_owner or amount > limit { return none }
    SmallEstimate { id: job.id, revision: job.case.version.revision, amount }
  })
}
