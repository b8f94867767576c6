// Who may see and do what. Queries and mutations ask here, and don't test the caller themselves.
import calls
import ./roles { Role }

pub fn is_staff(rank: Int) -> Bool { rank >= Role.mechanic.rank() }
pub fn is_owner(rank: Int) -> Bool { rank >= Role.owner.rank() }

// `action` finishes the sentence "Only the owner can …".
pub fn check_owner(rank: Int, action: Str) {
  if not is_owner(rank) { fail calls.forbidden("Only the owner can {action}.") }
}
