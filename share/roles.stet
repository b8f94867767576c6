// Each account has one role, which is saved as its rank (`user.role`). A higher role may do all
// that a lower one may. The mechanics and the owner are the staff.

pub table Role | label: Str {
  worker       | "Worker"
  mechanic     | "Mechanic"
  owner        | "Owner"
}

// The gap is for roles that are added later, since a saved rank can't change its meaning.
pub table Role.rank(self) -> Int {
  :worker   => 0
  :mechanic => 1
  :owner    => 5
}

pub fn with_rank(rank: Int) -> Role {
  Role.all.filter(role => role.rank() <= rank).max_by(role => role.rank()) else :worker
}
