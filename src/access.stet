// Who may see and do what. Queries and mutations ask here, and don't test the caller themselves.
import calls
import server/private_rows { Reader }
import ./records { Machine, Request }
import ./roles { Role }
import ./state { State }

pub fn is_staff(rank: Int) -> Bool { rank >= Role.mechanic.rank() }
pub fn is_owner(rank: Int) -> Bool { rank >= Role.owner.rank() }

// `action` finishes the sentence "Only the owner can …".
pub fn check_owner(rank: Int, action: Str) {
  if not is_owner(rank) { fail calls.forbidden("Only the owner can {action}.") }
}

// Every price, estimate and bill is private, and this is the only way for a call to read one.
pub fn books(rank: Int) -> Reader {
  claim succeeds == (rank >= Role.mechanic.rank())

  if not is_staff(rank) {
    fail calls.forbidden("That's only for the mechanic and the owner.")
  }

  private_rows.read_as(state.shop)
}

pub fn machine(db: State, id: Str) -> Machine {
  db.machines.get(id) else fail calls.not_found("There's no such machine.")
}

// Gives the requests that this person made, with their ids, starting with the oldest.
pub fn own_requests(db: State, user_id: Str) -> List<(Text, Request)> {
  db.requests.all_with_key(it => it.reporter, user_id).to_list()
}

// Someone else's request gets the same answer as one that doesn't exist.
pub fn own_request(db: State, user_id: Str, id: Str) -> Request {
  if db.requests.get(id) is some(request) and request.reporter_id == user_id { return request }
  fail calls.not_found("You have no such report.")
}
