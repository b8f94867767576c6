// Each machine's history: who did what to it, and when.
import time { Date }
import server/backend { Tx }
import server/private_rows { Reader }
import server/rules
import ../share/roles { Role }
import ./account
import ./records { Author, Event }
import ./state { database, in_books, State }

pub fn record(edit db: State, tx: Tx, machine_id: Str, deed: Str, request_id: Text? = none) {
  position = db.history.count_under(machine_id)
  author = Author { name: account.name_of(db, tx.user_id), rank: tx.role }
  event = Event { at: tx.now, user_id: tx.user_id, request_id, deed, author }
  db.history.insert((machine_id, position), in_books(event))
}

pub fn record_for_request(edit db: State, tx: Tx, id: Str, deed: Str) {
  request = db.requests.get(id) else panic("the caller has found this request")
  record(edit db, tx, request.machine_id, deed, request_id: id)
}

pub spec fn only_grows(before: State, after: State) -> Bool {
  every key: (Text, Int) {
    before.history.row(key) is none or identical(after.history.row(key), before.history.row(key))
  }
}

// Writes a date for a line of history, as in "Jul 13, 2024".
pub fn spell(day: Date) -> Text {
  "{time.month_names[day.month - 1].first_bytes(3)} {day.day}, {day.year}"
}

pub data Entry { at: Moment, who: Text, role: Role?, deed: Text, request_id: Text? }

// Gives the latest first.
pub fn of_machine(db: State, books: Reader, machine_id: Str) -> List<Entry> {
  db.events(books, machine_id).reversed().map(event => Entry {
    at: event.at,
    who: event.author?.name else db.old_names.get(event.user_id) else "",
    role: event.author.map(author => roles.with_rank(author.rank)),
    deed: event.deed,
    request_id: event.request_id,
  })
}

// Lines that have no author can't be given one, since none is ever changed. So the names that they
// show are set aside, once, before the server takes any call.
pub fn keep_old_names() {
  database.change(rules.no_caller(), (db, _) => if db.old_names.size() == 0 {
    for (id, name) in db.names.all().to_list() { db.old_names.put(id, name) }
  })
}

// A saved line never changes, and this shows that it reads the same whatever anyone is called now.
pub fn names_change_no_line(db: State, other: State, books: Reader, id: Str) -> ProofOnly<Bool> {
  claim result

  var renamed = copy db

  // allow(lost-edit): only its lines are wanted.
  renamed.names = copy other.names
  (before, after) = (of_machine(db, books, id), of_machine(renamed, books, id))
  proof_only(identical(before, after))
}
