// The function behind the rule on who wrote a line of history.
part of state

fn lines_are_signed(before: State, after: State, books: Reader, user_id: Str, rank: Int) -> Bool {
  author = Author { name: before.names.get(user_id) else "", rank }
  after.history.all_changes(before.history, (_, _, changed) => {
    opened(books, changed else return true).author == author
  })
}
