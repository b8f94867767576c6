// The mechanic's work on a request.
import calls { Seen }
import server/backend { Tx }
import ../share/money { Amount }
import ../share/status { Action }
import ./access
import ./jobs { Job, Version }
import ./records { Estimate, Work }
import ./state { in_books, State }

// Returns the job if the caller may do this to it, and it's still as they saw it.
fn job_for(db: State, tx: Tx, seen: Seen<Version>, action: Action) -> Job {
  job = Job(db, tx.role, seen.value.id, db.date_at(tx.now))
  access.permit(tx.role, action, job.case.status)
  seen.check_unchanged(job.case.version)
  job
}

// Replaces any earlier estimate, along with what the owner said of it. If the repair had started,
// it stops until the new estimate has been cleared in its turn.
export mutation estimate(
  edit db: State,
  edit tx: Tx,
  seen: Seen<Version>,
  amount: Amount,
  work: Work,
) {
  job = job_for(db, tx, seen, :estimate)
  revision = job.case.version.revision + 1
  db.estimates.put(job.id, in_books(Estimate { revision, amount, work }))
  db.set_stage(job.id, :estimated)
}

export mutation dismiss(edit db: State, edit tx: Tx, seen: Seen<Version>) {
  job = job_for(db, tx, seen, :dismiss)
  db.set_stage(job.id, :dismissed)
}
