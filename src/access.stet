// Who may see and do what. Queries and mutations ask here, and don't test the caller themselves.
import calls
import server/private_rows { Reader }
import ./records { Machine }
import ./roles { Role }
import ./state { State }

pub fn is_staff(rank: Int) -> Bool { rank >= Role.mechanic.rank() }
pub fn is_owner(rank: Int) -> Bool { rank >= Role.owner.rank() }

// `action` finishes the sentence "Only the owner can …".
pub fn check_owner(rank: Int, action: Str) {
  if not is_owner(rank) { fail calls.forbidden("Only the owner can {action}.") }
}

// Every price, estimate and bill is private, and this is the only way for a call to read one.
pub fn books(rank: Int) -> Reader {
  claim succeeds == (rank >= Role.mechanic.rank())

  if not is_staff(rank) {
    fail calls.forbidden("That's only for the mechanic and the owner.")
  }

  private_rows.read_as(state.shop)
}

pub fn machine(db: State, id: Str) -> Machine {
  db.machines.get(id) else fail calls.not_found("There's no such machine.")
}
