// What people fill in. The server saves these as they are, so they hold nothing that it decides.
import ./coverage { Occasion, Scope }
import ./text_limits { Name, OptionalName, Remark }

pub data FilmDetails { title: Name, logline: Remark = "" }

pub table Medium | label: Str {
  music          | "Music"
  footage        | "Footage"
  artwork        | "Artwork"
}

// `holder` is whoever owns the rights, if the student knows, and `usage` is how the film uses it.
pub data ItemDetails {
  medium: Medium = :music,
  title: Name,
  holder: OptionalName = "",
  usage: Remark = "",
}

// What a permission says. The student sees all of it, so a fee belongs in the adviser's notes.
pub data Terms { grantor: Name, scope: Scope, conditions: Remark = "" }

pub fn Terms.says_same(self, other: Terms) -> Bool {
  (own, theirs) = (@scope, other.scope)
  Terms {
    ..self,
    scope: Scope { ..own, territories: theirs.territories, showings: theirs.showings },
  } == other
    and has_same_choices(own.territories, theirs.territories)
    and has_same_choices(own.showings, theirs.showings)
}

// The order in which countries and kinds were chosen means nothing.
pub fn has_same_choices<T: Equal>(a: [T], b: [T]) -> Bool {
  a.all(it => b.has(it)) and b.all(it => a.has(it))
}

pub data Request { event: Name, occasion: Occasion, message: Remark = "" }
