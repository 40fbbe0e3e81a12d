// The kinds of text that people type. A form shows the message that follows each `where`.

pub type Name = Text
  where not it.is_blank() and it.char_count() <= 200, "Fill this in, with up to 200 characters."

pub type OptionalName = Text where it.char_count() <= 200, "Keep this to 200 characters."
pub type Remark = Text where it.char_count() <= 2_000, "Keep this to 2,000 characters."

pub type NoteText = Text
  where not it.is_blank() and it.char_count() <= 4_000, "Write a note of up to 4,000 characters."
