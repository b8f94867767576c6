// Where a request stands for the staff, and what can be done to it. A status isn't saved, since
// the machine's value and costs change from day to day, and with them whether the owner is needed.

pub table Status | label: Str {
  needs_estimate | "Needs an estimate"
  with_owner     | "With the owner"
  sent_back      | "Sent back"
  within_value   | "Within value"
  approved       | "Approved"
  under_way      | "Under way"
  finished       | "Finished"
  withdrawn      | "Withdrawn"
  dismissed      | "Closed with no repair"
  retired        | "Machine retired"
}

pub type Action = estimate | start | finish | dismiss | approve | send_back
