// A job is a request as the staff see it, with its estimate weighed against the machine.
import time { Date }
import server/backend { Now, User }
import server/private_rows { Reader }
import ../share/money { Usd }
import ../share/status { Action, Status }
import ../share/worth { Balance }
import ./access
import ./account
import ./fleet { MachineFile }
import ./history { Entry }
import ./ledger { Tally }
import ./machines { MachineTag }
import ./records { Estimate, Request, Stage }
import ./state { Repairs, State }

// The page sends this back with each action, so that one from a screen that's behind is refused.
pub data Version { id: Text, stage: Stage, revision: Int }

pub fn Version.new(id: Str, request: Request, estimate: Estimate?) -> Version {
  Version { id, stage: request.stage, revision: estimate?.revision else 0 }
}

pub data ShownEstimate { amount: Usd, work: Text, sent_back_for: Text?, is_resubmitted: Bool }

// All that the owner's decision rests on. It's refused if any of this differs from what they saw.
// `balance` leaves out this request's own estimate.
pub data Case { version: Version, status: Status, estimate: ShownEstimate?, balance: Balance }

pub data Job {
  key id: Text,
  machine: MachineTag,
  trouble: Text,
  is_down: Bool,
  reporter: Text,
  reported_at: Moment,
  case: Case,
  real_cost: Usd?,
  actions: List<Action>,  // what the caller may do to it now
}

// `tally` is that of the request's machine.
fn Job.new(db: State, rank: Int, id: Str, tally: Tally) -> Job {
  // This is a step toward what `small_estimates.approve_up_to` claims.
  claim every day: Date {
    if succeeds
        and db.requests.row(id) is some(saved)
        and is_tallied(db.repairs(), saved.machine_id, day, tally) {
      result.is_true_to(db, day)
    }
  }

  books = access.books(rank)
  request = access.request(db, books, id)
  case = Case.against(tally, id, request, db.estimate(books, id))
  bill = tally.ledger.bills.get(id)
  Job {
    id,
    machine: MachineTag(request.machine_id, access.machine(db, request.machine_id)),
    trouble: request.trouble,
    is_down: request.is_down,
    reporter: account.name_of(db, request.reporter_id),
    reported_at: request.reported_at,
    case,
    real_cost: bill.map(saved => Usd(saved.amount)),
    actions: Action.all.filter(action => access.refusal(rank, action, case) is none),
  }
}

pub fn Case.new(db: State, books: Reader, id: Str, today: Date) -> Case {
  request = access.request(db, books, id)
  Case.against(db.tally(books, request.machine_id, today), id, request, db.estimate(books, id))
}

fn Case.against(tally: Tally, id: Str, request: Request, estimate: Estimate?) -> Case {
  balance = tally.balance_apart_from(id)
  Case {
    version: Version(id, request, estimate),
    status: status_of(request.stage, estimate, balance),
    estimate: estimate.map(saved => ShownEstimate(saved)),
    balance,
  }
}

fn ShownEstimate.new(estimate: Estimate) -> ShownEstimate {
  sent_back_for: Text? = if estimate.verdict is :sent_back(reason) { reason } else { none }
  ShownEstimate {
    amount: estimate.amount,
    work: estimate.work,
    sent_back_for,
    is_resubmitted: estimate.verdict is :resubmitted,
  }
}

fn status_of(stage: Stage, estimate: Estimate?, balance: Balance) -> Status {
  match stage {
    :reported => :needs_estimate
    :estimated | :stopped =>
      weigh(estimate else panic("an estimated request has an estimate"), balance)
    :under_way => :under_way
    :finished => :finished
    :withdrawn => :withdrawn
    :dismissed => :dismissed
    :retired => :retired
  }
}

fn weigh(estimate: Estimate, balance: Balance) -> Status {
  // An estimate goes to the owner when repairs come out higher than the value, or it follows one
  // that they sent back, and only then.
  spec is_higher =
    balance.billed + balance.begun + balance.approved + estimate.amount > balance.value
  claim (result is :with_owner)
    == (estimate.verdict is :resubmitted or (estimate.verdict is :not_given and is_higher))
  claim (result is :within_value) == (estimate.verdict is :not_given and not is_higher)

  match estimate.verdict {
    :approved => :approved
    :sent_back(_) => :sent_back
    :resubmitted => :with_owner
    :not_given => if balance.is_tipped_by(estimate.amount) { :with_owner } else { :within_value }
  }
}

pub data JobFile { job: Job, history: List<Entry>, machine: MachineFile }

export query file(user: User, db: State, now: Now, id: Text) -> JobFile {
  (books, today) = (access.books(user.role), db.date_at(now))
  machine_id = access.request(db, books, id).machine_id
  job = Job(db, user.role, id, db.tally(books, machine_id, today))
  machine = MachineFile(db, user.role, machine_id, today)
  JobFile { job, history: machine.history.filter(entry => entry.request_id == id), machine }
}

// A job that's shown as with the owner really is, and shows its saved estimate.
pub spec fn Job.is_true_to(self, db: State, today: Date) -> Bool {
  if @case.status is :with_owner {
    is_with_owner(db.repairs(), @id, today)
      and db.repairs().estimate(@id) is some(saved)
      and saved.revision == @case.version.revision
      and @case.estimate?.amount == Usd(saved.amount)
  }
}

// The estimate has yet to start or restart, can't without the owner, and hasn't been sent back.
pub spec fn is_with_owner(repairs: Repairs, id: Text, today: Date) -> Bool {
  repairs.requests.row(id)?.stage is some(:estimated | :stopped)
    and repairs.estimate(id)?.verdict is some(:not_given | :resubmitted)
    and not repairs.is_cleared(id, today)
}

spec fn is_tallied(repairs: Repairs, machine_id: Text, today: Date, tally: Tally) -> Bool {
  repairs.ledger(machine_id) is some(ledger)
    and identical(tally, Tally(ledger, repairs.approvals(machine_id), today))
}

pub fn open_for(db: State, rank: Int, machine_id: Str, today: Date) -> List<Job> {
  claim if succeeds {
    every job in result { job.is_true_to(db, today) }
  }

  tally = db.tally(access.books(rank), machine_id, today)
  db.open_requests(machine_id).map(((id, _)) => Job(db, rank, id, tally))
}

// Gives the ids of a machine's requests whose estimates are with the owner.
pub fn with_owner(db: State, books: Reader, machine_id: Str, today: Date) -> Set<Text> {
  tally = db.tally(books, machine_id, today)
  Set.of(db.requests.all_with_key(it => it.awaiting_start, machine_id).keys().filter(id => {
    request = db.requests.get(id) else panic("the index has found this request")
    Case.against(tally, id, request, db.estimate(books, id)).status is :with_owner
  }))
}
