// The rules that every change has to follow, whichever mutation made it. A change that breaks one
// saves nothing. Each `proved require` also has `stet prove` show that no mutation ever does.
part of state

pub State is saved_state.Stored {
  keeps_members = true
  keeps_jobs = true
  staff_role = Role.mechanic.rank()  // The lowest rank for an export that takes `Staff`.

  fn rules(before: State, after: State, edit tx: Tx) {
    // A new table won't compile until it's listed here.
    State { time_zone: _, names, machines, purchases } = after
    is_staff = tx.role >= Role.mechanic.rank()
    is_owner = tx.role >= Role.owner.rank()

    only_own_name = names.all_changes(before.names, (id, _, _) => id == tx.user_id)
    tx.guard_rule("only staff can set someone else's name", only_own_name or is_staff)

    by_owner = machines.all_changes(before.machines, (_, _, _) => is_owner)
      and purchases.all_changes(before.purchases, (_, _, _) => is_owner)
    kept_fleet = tx.keeps_rule("only the owner changes a machine or its price", by_owner)
    proved require kept_fleet
  }
}
