// The rows that the server saves. A form shows the message that follows each `where`.
import time { Date }
import ../share/kinds { Kind, Model }
import ../share/money { Amount, Usd }
import ../share/replacing { ReplacementQuote }

pub type UserName = Text
  where not it.is_blank() and it.char_count() <= 100, "Enter a name of up to 100 characters."

// ## Machines

pub type MachineName = Text
  where not it.is_blank() and it.char_count() <= 40, "Enter a name of up to 40 characters."

// What everyone at the firm may know about a machine.
pub data Machine { name: MachineName, kind: Kind, model: Model, retired_at: Moment? = none }

// ## Requests

pub type Trouble = Text
  where not it.is_blank() and it.char_count() <= 500, "Say what's wrong, in up to 500 characters."

// What a finish says is left to fix. It's blank if nothing is.
pub type StillWrong = Text
  where it.is_blank() or it.char_count() <= 500, "Say what's wrong, in up to 500 characters."

// `is_begun` means that work has started and has no bill yet, so it's under way or stopped.
pub table Stage | is_open: Bool | is_begun: Bool {
  reported      | true          | false
  estimated     | true          | false
  under_way     | true          | true
  finished      | false         | false
  withdrawn     | false         | false  // by whoever reported it
  dismissed     | false         | false  // by the staff, with no repair
  retired       | false         | false  // along with its machine
  stopped       | true          | true   // by a new estimate, after it had started
}

// A worker's screen is made from these rows, so they hold nothing about money.
pub data Request {
  machine_id: Text,
  reporter_id: Text,
  reported_at: Moment,
  trouble: Trouble,
  is_down: Bool,  // The machine can't be used at all.
  stage: Stage = :reported,
}

// ## Estimates

pub type Work = Text
  where not it.is_blank() and it.char_count() <= 200, "Describe the work in up to 200 characters."

pub type Reason = Text
  where not it.is_blank() and it.char_count() <= 200, "Give a reason of up to 200 characters."

// What the owner has said of an estimate. One that's `resubmitted` has no answer yet, but follows
// one that was sent back, with no approval in between.
pub type Verdict = not_given | approved | sent_back(reason: Reason) | resubmitted

// A request's latest estimate. `revision` counts them, so that one is never taken for another.
pub data Estimate { revision: Int, amount: Amount, work: Work, verdict: Verdict = :not_given }

// What the owners are told of a repair that cost more than its estimate, and left the machine's
// costs above its value. It's all as it was at the finish.
pub data Notice { machine_name: Text, estimate: Amount, cost: Amount, costs: Usd, value: Usd }

// ## Replacements

// Each change has a new `revision`, even one that puts back an earlier price.
pub data SavedQuote { revision: Text, terms: ReplacementQuote }

// A worker's screen is made from these rows too, so the figures stay in the quote, which can't
// change while its machine has one of these. Each order has a new id, which sorts after the last.
pub data Replacement { order_id: Text, ordered_on: Date, new_machine_id: Text? = none }

// ## History

// What someone was called when they made a line, and the rank of the role that they had.
pub data Author { name: Text, rank: Int }

// One line of a machine's history. `deed` follows its author, as in "started the repair". A line
// that an earlier release saved has no `author`, and goes by the State's `old_names`.
pub data Event { at: Moment, user_id: Text, request_id: Text?, deed: Text, author: Author? = none }
