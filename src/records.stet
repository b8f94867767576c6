// The rows that the server saves. A form shows the message that follows each `where`.
import ../share/kinds { Kind }

pub type UserName = Text
  where not it.is_blank() and it.char_count() <= 100, "Enter a name of up to 100 characters."

// ## Machines

pub type MachineName = Text
  where not it.is_blank() and it.char_count() <= 40, "Enter a name of up to 40 characters."

pub type Model = Text where it.char_count() <= 60, "Keep the make and model to 60 characters."

// What everyone at the firm may know about a machine.
pub data Machine { name: MachineName, kind: Kind, model: Model }
