// What people fill in. The server saves these as they are, so they hold nothing that it decides.
import ./coverage { Occasion, Scope }
import ./text_limits { Name, OptionalName, Remark }

pub data FilmDetails { title: Name, logline: Remark = "" }

pub table Medium | label: Str {
  music          | "Music"
  footage        | "Footage"
  artwork        | "Artwork"
}

// `holder` is whoever owns the rights, if the student knows, and `usage` is how the film uses it.
pub data ItemDetails {
  medium: Medium = :music,
  title: Name,
  holder: OptionalName = "",
  usage: Remark = "",
}

// What a permission says. The student sees all of it, so a fee belongs in the adviser's notes.
pub data Terms { grantor: Name, scope: Scope, conditions: Remark = "" }

pub data Request { event: Name, occasion: Occasion, message: Remark = "" }
