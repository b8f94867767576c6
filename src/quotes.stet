// A machine's replacement quote, which any of the staff may enter, revise or remove.
import calls { Edit, Seen }
import time { Date }
import server/backend { Tx }
import server/jobs as queues
import server/private_rows { Reader }
import ../share/money { dollars }
import ../share/replacing { ReplacementQuote }
import ./access
import ./history
import ./jobs { Case }
import ./records { SavedQuote }
import ./state { in_books, State }

// The page sends this back, so that a decision on a quote that has changed is refused.
pub data ShownQuote { machine_id: Text, revision: Text, terms: ReplacementQuote }

pub fn shown(db: State, books: Reader, machine_id: Str) -> ShownQuote? {
  SavedQuote { revision, terms } = try db.quote(books, machine_id)
  ShownQuote { machine_id, revision, terms }
}

// The edit begins from none if the machine has no quote yet.
export mutation save(
  edit db: State,
  edit tx: Tx,
  machine_id: Text,
  change: Edit<ReplacementQuote?>,
) -> ReplacementQuote? {
  // A quote changes no price, bill, estimate or approval, and queues no mail.
  claim db.differs_only_in_quotes(old db)
  claim never uses queues.Queue.add

  books = access.books(tx.role)
  _ = access.unreplaced_machine(db, machine_id)
  saved = db.quote(books, machine_id)?.terms
  terms = change.over(saved) else fail calls.invalid("Enter the quote's price and expected life.")
  if saved == terms { return terms }
  db.quotes.put(machine_id, in_books(SavedQuote { revision: tx.new_id(), terms }))
  verb = if saved is none { "entered a" } else { "revised the" }
  history.record(edit db, tx, machine_id, "{verb} replacement quote: {spell(terms)}")
  terms
}

export mutation remove(edit db: State, edit tx: Tx, seen: Seen<ShownQuote>) {
  claim db.differs_only_in_quotes(old db)
  claim never uses queues.Queue.add

  (books, id) = (access.books(tx.role), seen.value.machine_id)
  _ = access.unreplaced_machine(db, id)
  current = shown(db, books, id) else fail calls.not_found("This machine has no replacement quote.")
  seen.check_unchanged(
    current,
    message: "The quote has changed since you saw it. Please look again.",
  )
  db.quotes.remove(id)
  history.record(edit db, tx, id, "removed the replacement quote")
}

// Writes the quote for a line of history.
fn spell(terms: ReplacementQuote) -> Text {
  trade_in: Text = if terms.trade_in == 0 {
    ""
  } else {
    " less a trade-in of {dollars(terms.trade_in)}"
  }

  life = terms.life_years.with_noun("year", "years")
  "{terms.title()} at {dollars(terms.price)}{trade_in}, to last {life}"
}

// Whether an estimate needs the owner, and all that they approve it on, is the same with any
// quotes. Nothing calls this.
pub fn quotes_change_no_case(
  db: State,
  other: State,
  books: Reader,
  id: Str,
  today: Date,
) -> ProofOnly<Bool> fails nothing {
  claim result

  var changed = copy db

  // allow(lost-edit): only the case is wanted.
  changed.quotes = copy other.quotes
  before: Case? = Case(db, books, id, today) catch _ { none }
  after: Case? = Case(changed, books, id, today) catch _ { none }
  proof_only(identical(before, after))
}
