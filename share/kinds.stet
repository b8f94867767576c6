// The kinds and models of machine that the firm has.

pub table Kind | label: Str {
  mower        | "Mower"
  trimmer      | "Trimmer"
  blower       | "Blower"
  other        | "Other"
}

pub type Model = Text where it.char_count() <= 60, "Keep the make and model to 60 characters."
