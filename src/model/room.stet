// When a correction has room. Each one keeps the earlier terms on every item that it reaches, so it
// has to fit in each of its films, and an agreement's has to fit in all of them together. No other
// change is held to these limits.
import calls
import ../../share/details { Terms }
import ./item { Item }

// A film's row can't be over 64 MiB. Its items and screenings can take 19 MB of that, and this
// leaves room after the last correction to license every item afresh.
pub const max_bytes_in_film = 32_000_000

// A withdrawal rewrites all of an agreement's films in one request, so they have to fit in that.
const max_bytes_in_agreement = 500_000_000

// `items` are a film's, as corrected. If this fails, the film mustn't be saved.
pub fn check_film(title: Str, items: [Item], advice: Str) {
  if permission_bytes(items) > max_bytes_in_film {
    fail calls.invalid(
      "“{title}” has no room to keep any more earlier terms, so nothing was corrected. {advice}"
    )
  }
}

// `bytes` is the sum of `permission_bytes` over an agreement's films, as corrected.
pub fn check_agreement(bytes: Int) {
  if bytes > max_bytes_in_agreement {
    fail calls.invalid(
      "This agreement's films have no room to keep any more earlier terms, so nothing was corrected. Withdraw it, and record another."
    )
  }
}

// About how much room the items' permissions take, with all of their earlier terms.
pub fn permission_bytes(items: [Item]) -> Int {
  items.sum(item => item.permissions.sum(permission => {
    bytes_of(permission.terms)
      + (permission.agreement?.name.size else 0)
      + permission.earlier.sum(it => bytes_of(it.terms))
  }))
}

// The 300 is for the dates and the kinds, and what it costs to keep terms at all.
fn bytes_of(terms: Terms) -> Int {
  300 + terms.grantor.size + terms.conditions.size + 4 * terms.scope.territories.size
}
