// Each machine's history: who did what to it, and when.
import time { Date }
import server/backend { Tx }
import server/private_rows { Reader }
import ./account
import ./records { Event }
import ./state { in_books, State }

pub fn record(edit db: State, tx: Tx, machine_id: Str, deed: Str, request_id: Text? = none) {
  position = db.history.count_under(machine_id)
  event = Event { at: tx.now, user_id: tx.user_id, request_id, deed }
  db.history.insert((machine_id, position), in_books(event))
}

pub fn record_for_request(edit db: State, tx: Tx, id: Str, deed: Str) {
  request = db.requests.get(id) else panic("the caller has found this request")
  record(edit db, tx, request.machine_id, deed, request_id: id)
}

pub spec fn only_grows(before: State, after: State) -> Bool {
  every key: (Text, Int) {
    before.history.row(key) is none or identical(after.history.row(key), before.history.row(key))
  }
}

// Writes a date for a deed, as in "Jul 13, 2024".
pub fn spell(day: Date) -> Text {
  "{time.month_names[day.month - 1].first_bytes(3)} {day.day}, {day.year}"
}

pub data Entry { at: Moment, who: Text, deed: Text, request_id: Text? }

// Gives the latest first.
pub fn of_machine(db: State, books: Reader, machine_id: Str) -> List<Entry> {
  db.events(books, machine_id).reversed().map(event => Entry {
    at: event.at,
    who: account.name_of(db, event.user_id),
    deed: event.deed,
    request_id: event.request_id,
  })
}

// A saved line never changes, and this shows that it reads the same whatever anyone is called now.
pub fn names_change_no_line(db: State, other: State, books: Reader, id: Str) -> ProofOnly<Bool> {
  claim result

  var renamed = copy db

  // allow(lost-edit): only its lines are wanted.
  renamed.names = copy other.names
  (before, after) = (of_machine(db, books, id), of_machine(renamed, books, id))
  proof_only(identical(before, after))
}
