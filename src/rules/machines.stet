// The functions behind the rules on changing a machine, and on retiring it.
part of state

// This could be broken from either side: by retiring a machine, or by opening a request.
fn retired_machines_are_closed(before: State, after: State) -> Bool {
  State { machines, requests, .. } = after
  none_left_open = machines.all_changes(before.machines, (id, _, changed) => {
    changed?.retired_at is none or requests.count_by(it => it.open, id) == 0
  })

  none_opened = requests.all_new_values(
    before.requests,
    request => (request.machine_id, request.stage.is_open),
    ((id, is_open)) => not is_open
      or (machines.get(id) is some(machine) and machine.retired_at is none),
  )

  none_left_open and none_opened
}

fn fleet_is_unchanged(before: State, after: State, books: Reader) -> Bool {
  claim every id: Text {
    if is_start_or_finish(before.repairs(), after.repairs(), id)
        and identical(after.machines, before.machines) {
      result
    }
  }

  after.machines.all_changes(before.machines, (_, _, _) => false)
    and after.ledgers.all_changes(before.ledgers, (_, was, changed) => {
      (some(earlier), some(ledger)) = (was, changed) else return false
      opened(books, earlier).purchase == opened(books, ledger).purchase
    })
}

fn retirements_are_final(before: State, after: State) -> Bool {
  after.machines.all_changes(before.machines, (_, was, changed) => {
    changed is not none and was?.retired_at is none
  })
}

// Such a bill is no overrun, so it has no notice. This goes by machine, to read each ledger once.
fn work_cut_short_is_billed(before: State, after: State, books: Reader, now: Moment) -> Bool {
  claim every id: Text {
    if is_cut_short(before.repairs(), after.repairs(), id, before.date_at(now))
        and after.machines.differs_only_at(before.machines, id)
        and identical(after.notices, before.notices) {
      result
    }
  }

  after.machines.all_changes(before.machines, (machine_id, _, changed) => {
    if changed?.retired_at is none { return true }
    bills = after.ledger(books, machine_id).bills
    before.open_requests(machine_id).all(((id, request)) => {
      if not request.stage.is_begun { return true }
      bill = bills.get(id) else return false
      bill.paid_on == before.date_at(now)
        and before.estimate(books, id)?.work == bill.work
        and after.notices.has(id) == before.notices.has(id)
    })
  })
}

// A change that retires a machine can't close another's requests under some other stage either.
fn closures_match_retirements(before: State, after: State) -> Bool {
  retires_nothing =
    after.machines.all_changes(before.machines, (_, _, changed) => changed?.retired_at is none)
  after.requests.all_changes(before.requests, (_, _, changed) => {
    request = changed else return true
    if request.stage is not :retired { return retires_nothing }
    after.is_retired(request.machine_id) and not before.is_retired(request.machine_id)
  })
}

fn State.is_retired(self, machine_id: Str) -> Bool {
  @machines.get(machine_id)?.retired_at is not none
}

// ## What the calls claim, toward these rules

// One machine's ledger changes. It keeps its bills, and gains one for each repair that had begun.
// `retirements.retire_machine` claims this.
pub spec fn is_cut_short(before: Repairs, after: Repairs, machine_id: Text, today: Date) -> Bool {
  opaque
  was = before.ledger(machine_id) else return false
  ledger = after.ledger(machine_id) else return false
  keeps_bills = every id, bill in was.bills { ledger.bills.get(id) == bill }
  bills_begun = every id: Text {
    if before.requests.row(id) is some(request)
        and request.machine_id == machine_id
        and request.stage.is_begun {
      ledger.bills.get(id) is some(bill)
        and bill.paid_on == today
        and before.estimate(id)?.work == bill.work
    }
  }

  after.ledgers.differs_only_at(before.ledgers, machine_id) and keeps_bills and bills_begun
}
