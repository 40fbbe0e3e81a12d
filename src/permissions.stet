// The permissions that an adviser has obtained for a film's items.
import calls { Edit, Seen }
import server/backend { Tx }
import ../share/details { Terms }
import ./access { OpenFilm }
import ./filing
import ./items { ShownItem, ShownPermission }
import ./state { State }

// The adviser passes the item that they saw, since its student may be changing it to another work.
export mutation record(edit db: State, edit tx: Tx, seen: Seen<ShownItem>, terms: Terms) {
  var open = access.film_to_change(db, tx, seen.value.film_id, :adviser)
  items.check_unchanged(seen, open.film.item_to_license(seen.value.number, tx.now))
  open.film.record_permission(seen.value.number, terms, tx.now)
  filing.save(edit db, edit tx, open, "Recorded a {describe(open, seen.value.number, terms)}.")
}

export mutation correct(
  edit db: State,
  edit tx: Tx,
  film_id: Text,
  item_number: Int,
  number: Int,
  change: Edit<Terms>,
) -> Terms {
  var open = access.film_to_change(db, tx, film_id, :adviser)
  saved = open.film.item_to_license(item_number, tx.now).permission(number).terms
  terms = change.over(saved)
  if terms == saved { return terms }

  open.film.correct_permission(item_number, number, terms, tx.now)
  filing.save(edit db, edit tx, open, "Corrected the {describe(open, item_number, terms)}.")
  terms
}

// This also takes an agreement off one item.
export mutation withdraw(edit db: State, edit tx: Tx, seen: Seen<ShownPermission>) {
  ShownPermission { film_id, item_number, number, .. } = seen.value
  var open = access.film_to_change(db, tx, film_id, :adviser)
  item = open.film.item_to_license(item_number, tx.now)
  saved = item.permission(number)
  seen.check_unchanged(ShownPermission { ..seen.value, terms: saved.terms, under: saved.under() })
  open.film.withdraw_permission(item_number, number, tx.now)
  what: Text = if saved.under() is some(name) {
    "Took the agreement “{name}” off “{item.details.title}”."
  } else {
    "Withdrew the {describe(open, item_number, saved.terms)}."
  }

  filing.save(edit db, edit tx, open, what)
}

fn describe(open: OpenFilm, item_number: Int, terms: Terms) -> Text {
  "permission from {terms.grantor} for “{open.film.items[item_number].details.title}”"
}
