// Plain values for tests, which need no server.
import time { Date }
import ../../share/coverage { Occasion, Scope, Showing }
import ../../share/details { ItemDetails, Terms }
import ../../share/territory { Territory }
import ../model/agreement { Amendment }
import ../model/item { Item, Permission }

pub fn day(text: Str) -> Date { Date.parse(text) else panic("that isn't a date") }

pub fn festival(territory: Territory, first: Str, last: Str) -> Occasion {
  Occasion { territory, showing: :festival, first_day: day(first), last_day: day(last) }
}

// It begins a week after a scene does.
pub fn spring_festival() -> Occasion { festival(:france, "2027-03-08", "2027-03-10") }

// A scope for the whole of 2027.
pub fn scope(territories: List<Territory>, showings: List<Showing> = [:festival]) -> Scope {
  Scope { territories, showings, first_day: day("2027-01-01"), last_day: day("2027-12-31") }
}

// Worldwide, at festivals, from 1 January 2027. With "", it has no last day.
pub fn tern_terms(last_day: Str = "2027-12-31") -> Terms {
  last = if last_day == "" { none } else { some(day(last_day)) }
  Terms { grantor: "Tern Library", scope: Scope { ..scope([:worldwide]), last_day: last } }
}

pub fn ending(last_day: Str) -> Amendment { :correct(tern_terms(last_day: last_day)) }

pub fn permission(allowed: Scope) -> Permission {
  terms = Terms { grantor: "Tern Records", scope: allowed }
  Permission { terms, recorded_on: :on(day("2027-01-01")) }
}

pub fn song(title: Str, scopes: [Scope] = []) -> Item {
  Item {
    details: ItemDetails { title },
    listed_on: :on(day("2027-01-01")),
    permissions: scopes.map(permission),
  }
}
