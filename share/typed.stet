// What people type. A form shows the message that follows each `where`.

pub type Title = Text
  where not it.is_blank() and it.char_count() <= 300, "Enter a title of up to 300 characters."

// The names of co-authors who have no account.
pub type CoAuthors = Text where it.char_count() <= 500, "Keep the names to 500 characters."

pub type Note = Text where it.char_count() <= 1_000, "Keep the note to 1,000 characters."
