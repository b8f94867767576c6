// The function behind the rule on people's names.
part of state

// Only the owner whom the server adds at its start is both an owner and nameless until now.
fn new_names_are_free(before: State, after: State, user_id: Str, is_owner: Bool) -> Bool {
  after.names.all_changes(before.names, (id, was, changed) => {
    name = changed else return true
    was == name
      or (was is none and id == user_id and is_owner)
      or after.names.count_by(it => it.name, unicode.name_key(name)) == 1
  })
}
