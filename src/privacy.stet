// Proves that the shop's books make no difference to what a worker's calls return. Nothing calls
// this, but it calls the real exports.
import server/backend { Tx, User }
import ./machines { MachineTag }
import ./records { Trouble }
import ./reports { OwnMachine }
import ./state { State }

// The calls about machines that a worker may make. Add a case for each new one.
pub type WorkerCall =
  | in_service
  | mine
  | report(machine_id: Text, trouble: Trouble, is_down: Bool)
  | withdraw(id: Text)

type Reply = listed(List<MachineTag>) | own(List<OwnMachine>) | reported(Text) | withdrawn
type Outcome<E> = replied(Reply) | refused(E)

fn reply_to(take db: State, take tx: Tx, user: User, call: WorkerCall) -> Reply {
  match call {
    :in_service => :listed(machines.in_service(user, db))
    :mine => :own(reports.mine(user, db))
    // allow(lost-edit): only the reply is wanted.
    :report(id, trouble, is_down) => :reported(reports.add(edit db, edit tx, id, trouble, is_down))
    :withdraw(id) => {
      reports.withdraw(edit db, edit tx, id)
      :withdrawn
    }
  }
}

fn outcome<E>(make_call: fn() -> Reply fails E) -> Outcome<E> {
  :replied(make_call() catch refusal { return :refused(refusal) })
}

// Replacing every price, bill, estimate, verdict, notice, quote and line of history changes no
// reply or refusal.
pub fn books_change_no_reply(
  db: State,
  other: State,
  tx: Tx,
  user: User,
  call: WorkerCall,
) -> ProofOnly<Bool> fails nothing {
  claim result

  var changed = copy db
  changed.ledgers = copy other.ledgers
  changed.estimates = copy other.estimates
  changed.notices = copy other.notices
  changed.quotes = copy other.quotes
  changed.history = copy other.history
  before = outcome(() => reply_to(copy db, copy tx, user, call))
  after = outcome(() => reply_to(copy changed, copy tx, user, call))
  proof_only(identical(before, after))
}
