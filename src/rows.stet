// The rows that the server saves. A form shows the message that follows each `where`.

pub type UserName = Text
  where not it.is_blank() and it.char_count() <= 100, "Enter a name of up to 100 characters."

pub type Title = Text
  where not it.is_blank() and it.char_count() <= 60, "Enter a name of up to 60 characters."

pub type Line = Text where it.char_count() <= 120, "Keep this to 120 characters."

pub data Branch { name: Title, address: Line }

// Makes someone a manager of a branch.
pub data Appointment { made_at: Moment }
