// The kinds of machine that the firm has.

pub table Kind | label: Str {
  mower        | "Mower"
  trimmer      | "Trimmer"
  blower       | "Blower"
  other        | "Other"
}
