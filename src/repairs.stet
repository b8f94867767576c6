// The mechanic's work on a request.
import calls { Seen }
import server/backend { Tx }
import ../share/money { Amount, dollars }
import ../share/roles { Role }
import ../share/status { Action }
import ./access
import ./history
import ./jobs { Case, Version }
import ./owner_mail
import ./records { Estimate, Reason, Request, Stage, StillWrong, Trouble, Verdict, Work }
import ./reports
import ./state { in_books, is_billed, is_start_or_finish, State }

// Returns the request's id if the caller may do this to it, and it's still as they saw it.
fn permitted(db: State, tx: Tx, seen: Seen<Version>, action: Action) -> Text {
  // The callers' claims are about the request that was seen.
  claim if succeeds { identical(result, seen.value.id) }

  // `finish_repair` and `start_repair` in moves.stet claim `is_start_or_finish` from these stages.
  claim if succeeds and action is :finish { db.requests.row(result)?.stage == :under_way }
  claim if succeeds and action is :start {
    db.requests.row(result)?.stage is some(:estimated | :stopped)
  }

  // `starts_were_cleared` in rules/starting.stet needs this. So does `starts_fit_together`, by way
  // of `start_repair`'s claim.
  claim if succeeds and action is :start { db.repairs().is_cleared(result, db.date_at(tx.now)) }

  // `dismissals_were_cleared` in rules/estimates.stet needs this.
  claim if succeeds and action is :dismiss and tx.role < Role.owner.rank() {
    db.requests.row(result)?.stage == :reported
      or db.repairs().is_cleared(result, db.date_at(tx.now))
  }

  case = Case(db, access.books(tx.role), seen.value.id, db.date_at(tx.now))
  access.permit(tx.role, action, case)
  seen.check_unchanged(case.version)
  seen.value.id
}

// Replaces any earlier estimate, along with its approval. If the repair had started, it stops until
// the new estimate has been cleared in its turn, and is counted at the old one meanwhile.
export mutation estimate(
  edit db: State,
  edit tx: Tx,
  seen: Seen<Version>,
  amount: Amount,
  work: Work,
) {
  // What's weighed is what was entered, and it can't be taken for the estimate before it.
  spec earlier = (old db).repairs().estimate(seen.value.id)
  claim if succeeds {
    db.repairs().estimate(seen.value.id) is some(saved)
      and saved.amount == amount
      and saved.work == work
      and saved.revision > (earlier?.revision else 0)
  }

  // It has no approval, and no other request's estimate changes with it.
  spec was_sent_back = earlier?.verdict is some(:sent_back(_) | :resubmitted)
  claim if succeeds {
    db.repairs().estimate(seen.value.id)?.verdict
      == (if was_sent_back { Verdict.resubmitted } else { Verdict.not_given })
  }

  claim db.estimates.differs_only_at(old db.estimates, seen.value.id)

  (books, id) = (access.books(tx.role), permitted(db, tx, seen, :estimate))
  request = access.request(db, books, id)
  stage: Stage = if request.stage.is_begun { :stopped } else { :estimated }
  verdict = verdict_after(db.estimate(books, id)?.verdict else :not_given)
  db.requests.put(id, Request { ..request, stage })
  db.estimates.put(id, in_books(Estimate {
    revision: seen.value.revision + 1,
    amount,
    work,
    verdict,
  }))

  history.record_for_request(edit db, tx, id, "estimated {dollars(amount)} for “{work}”")
  if Case(db, books, id, db.date_at(tx.now)).status is :with_owner {
    owner_mail.remind_owners(edit tx)
  }
}

// What a new estimate begins with, given what was said of the one before.
table verdict_after(earlier: Verdict) -> Verdict {
  :not_given or :approved       => :not_given
  :sent_back(_) or :resubmitted => :resubmitted
}

// The estimate is weighed again now, since the value and the costs may have moved since it was
// made.
export mutation start(edit db: State, edit tx: Tx, seen: Seen<Version>) {
  (books, id) = (access.books(tx.role), permitted(db, tx, seen, :start))
  (machine_id, today) = (access.request(db, books, id).machine_id, db.date_at(tx.now))
  was_with_owner = jobs.with_owner(db, books, machine_id, today)
  db.start_repair(books, id)
  history.record_for_request(edit db, tx, id, "started the repair")
  owner_mail.remind_of_any_new(
    edit tx,
    was_with_owner,
    jobs.with_owner(db, books, machine_id, today),
  )
}

// The real cost is saved even if it's above the estimate, since it has already been spent. If it
// also leaves the machine's costs above its value, the owners are mailed. Whatever is still wrong
// is reported in the same transaction, so the machine is never back in service in between.
export mutation finish(
  edit db: State,
  edit tx: Tx,
  seen: Seen<Version>,
  cost: Amount,
  still_wrong: StillWrong = "",
) {
  // The bill is for just the amount that was entered.
  claim if succeeds { db.repairs().bill(seen.value.id)?.amount == cost }

  // Nobody is told that the machine is back, or coming back, if something is still wrong with it.
  spec repaired = (old db).requests.row(seen.value.id)
  claim if succeeds and not still_wrong.is_blank() {
    repaired is some(request)
      and reports.true_outlook(db, request.machine_id) is :undecided | :not_coming_back
  }

  // Those words become a request of the caller's. Without them, no other request changes.
  claim if succeeds and not still_wrong.is_blank() {
    any id: Text {
      (old db).requests.row(id) is none
        and db.requests.row(id) is some(opened)
        and opened.machine_id == repaired?.machine_id
        and opened.is_down == repaired?.is_down
        and opened.trouble == still_wrong
        and opened.reporter_id == tx.user_id
        and opened.stage is :reported
    }
  }

  claim if still_wrong.is_blank() { db.requests.differs_only_at(old db.requests, seen.value.id) }

  // `finishes_are_billed` in rules/finishing.stet needs these two. moves.stet lists the other rules
  // that need the first.
  claim if succeeds {
    is_start_or_finish((old db).repairs(), db.repairs(), seen.value.id)
  }

  claim if succeeds {
    is_billed((old db).repairs(), db.repairs(), seen.value.id, db.date_at(tx.now))
  }

  // `starts_fit_together` in rules/starting.stet needs this, to know that nothing has started.
  claim if succeeds { db.requests.row(seen.value.id)?.stage == :finished }

  (books, id) = (access.books(tx.role), permitted(db, tx, seen, :finish))
  Request { machine_id, is_down, .. } = access.request(db, books, id)
  today = db.date_at(tx.now)
  was_with_owner = jobs.with_owner(db, books, machine_id, today)
  db.finish_repair(books, id, cost, today)
  history.record_for_request(edit db, tx, id, "finished the repair for {dollars(cost)}")
  if Trouble.of(still_wrong) is some(trouble) {
    _ = reports.add(edit db, edit tx, machine_id, trouble, is_down)
  }

  if db.note_overrun(books, id, today) { owner_mail.tell_of_overrun(edit tx, id) }
  owner_mail.remind_of_any_new(
    edit tx,
    was_with_owner,
    jobs.with_owner(db, books, machine_id, today),
  )
}

// This is for a duplicate, or a machine that turns out to be fine.
export mutation dismiss(edit db: State, edit tx: Tx, seen: Seen<Version>, reason: Reason) {
  (books, id) = (access.books(tx.role), permitted(db, tx, seen, :dismiss))
  db.requests.put(id, Request { ..access.request(db, books, id), stage: :dismissed })
  history.record_for_request(edit db, tx, id, "closed the request with no repair: “{reason}”")
}
