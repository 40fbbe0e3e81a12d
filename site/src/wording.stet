// How places, kinds of showing and dates are put into words.
import locale
import messages
import time { Date }
import ../../share/coverage { Occasion, Scope, Showing }
import ../../share/details { Terms }
import ../../share/territory { Territory }

pub fn territories(listed: [Territory]) -> Text {
  if listed.has(:worldwide) { return "Worldwide" }
  Territory.all.filter(it => listed.has(it)).map(it => Text(it.label)).join(", ")
}

pub fn showings(listed: [Showing]) -> Text {
  if Showing.all.all(it => listed.has(it)) { return "Every kind" }
  Showing.all.filter(it => listed.has(it)).map(it => Text(it.label)).join(", ")
}

pub fn days(first: Date, last: Date) -> Text {
  if first == last { return locale.date(first) }
  style = if first.year == last.year { messages.DateStyle.month_and_day } else { :medium }
  "{locale.date(first, style)} – {locale.date(last)}"
}

pub fn period(scope: Scope) -> Text {
  last = scope.last_day else return "From {locale.date(scope.first_day)}, with no end"
  days(scope.first_day, last)
}

pub fn occasion(planned: Occasion) -> Text {
  "{planned.territory.label} · {planned.showing.label} · {days(planned.first_day, planned.last_day)}"
}

// Who gave a permission, and under which agreement, if any.
pub fn source(terms: Terms, under: Text?) -> Text {
  if under is some(name) { "{terms.grantor}, under {name}" } else { terms.grantor }
}
