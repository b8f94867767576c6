// Who may see and do what. Queries and mutations ask here, and don't test the caller themselves.
import calls
import server/private_rows { Reader }
import ../share/roles { Role }
import ../share/status { Action, Status }
import ./jobs { Case }
import ./ledger { Bill }
import ./records { Machine, Request }
import ./state { State }

pub fn is_staff(rank: Int) -> Bool { rank >= Role.mechanic.rank() }
pub fn is_owner(rank: Int) -> Bool { rank >= Role.owner.rank() }

// `action` finishes the sentence "Only the owner can …".
pub fn check_owner(rank: Int, action: Str) {
  if not is_owner(rank) { fail calls.forbidden("Only the owner can {action}.") }
}

// Every price, estimate, bill and quote is private, and this is the only way for a call to read
// one.
pub fn books(rank: Int) -> Reader {
  claim succeeds == (rank >= Role.mechanic.rank())
  claim if succeeds { result.owner == state.shop }

  if not is_staff(rank) {
    fail calls.forbidden("That's only for the mechanic and the owner.")
  }

  private_rows.read_as(state.shop)
}

pub fn machine(db: State, id: Str) -> Machine {
  db.machines.get(id) else fail calls.not_found("There's no such machine.")
}

pub fn machine_in_service(db: State, id: Str) -> Machine {
  found = machine(db, id)
  if found.retired_at is not none { fail calls.invalid("{found.name} has been retired.") }
  found
}

// A machine's quote can be changed, or ordered, only while it has no replacement.
pub fn unreplaced_machine(db: State, id: Str) -> Machine {
  found = machine(db, id)
  if db.replacements.has(id) {
    fail calls.invalid("A replacement for {found.name} has already been ordered at this quote.")
  }

  found
}

// Gives the requests that this person made, with their ids, starting with the oldest.
pub fn own_requests(db: State, user_id: Str) -> List<(Text, Request)> {
  db.requests.all_with_key(it => it.reporter, user_id).to_list()
}

// Someone else's request gets the same answer as one that doesn't exist.
pub fn own_request(db: State, user_id: Str, id: Str) -> Request {
  if db.requests.get(id) is some(request) and request.reporter_id == user_id { return request }
  fail calls.not_found("You have no such report.")
}

// Whoever may read the books may see every request.
pub fn request(db: State, _books: Reader, id: Str) -> Request {
  db.requests.get(id) else fail calls.not_found("There's no such request.")
}

pub fn bill(db: State, books: Reader, machine_id: Str, id: Str) -> Bill {
  _ = machine(db, machine_id)
  db.ledger(books, machine_id).bills.get(id) else fail calls.not_found("There's no such bill.")
}

// Returns why one of the staff may not do this to a request, or none if they may. A page is sent
// these answers too, so it offers just what the server would allow.
pub fn refusal(rank: Int, action: Action, case: Case) -> Str? {
  if action is :approve | :send_back and not is_owner(rank) {
    return "Only the owner can decide on an estimate."
  }

  if action is :dismiss and case.version.stage.is_begun {
    return "This repair has started, so finish it with what it cost."
  }

  if action is :dismiss and case.status is :with_owner | :sent_back and not is_owner(rank) {
    return "Only the owner can close a request that's with them, or that they sent back."
  }

  if action is :start and case.status is :with_owner and case.estimate?.is_resubmitted == true {
    return "An earlier estimate was sent back, so this one needs the owner's approval."
  }

  status_refusal(action, case.status)
}

pub fn permit(rank: Int, action: Action, case: Case) {
  if refusal(rank, action, case) is some(reason) { fail calls.forbidden(reason) }
}

const needs_approval = "This would take the past year's repairs above the machine's value, so it needs the owner's approval."

// The first row that matches wins.
table status_refusal(action: Action, status: Status) -> Str? {
  _          | :finished                  => "This repair is already finished."
  _          | :withdrawn                 => "This report has been withdrawn."
  _          | :dismissed                 => "This request has been closed."
  _          | :retired                   => "This machine has been retired, which closed the request."
  :estimate  | _                          => none
  :dismiss   | _                          => none
  _          | :needs_estimate            => "There's no estimate yet."
  :finish    | :under_way                 => none
  :finish    | _                          => "This repair hasn't started."
  _          | :under_way                 => "This repair has already started."
  :start     | :within_value or :approved => none
  :start     | :sent_back                 => "The owner sent this estimate back, so it needs a new one."
  :start     | :with_owner                => needs_approval
  :approve   | :approved                  => "This estimate is already approved."
  :approve   | :within_value              => "This estimate doesn't need approval now."
  :approve   | _                          => none
  :send_back | :sent_back                 => "This estimate has already been sent back."
  :send_back | _                          => none
}
