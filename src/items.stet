// A film's list of borrowed items, which its student keeps.
import calls { Edit, Seen }
import server/backend { Tx, User }
import ../share/details { ItemDetails }
import ./access
import ./filing
import ./model/film { Film }
import ./state { State }

// An item as someone saw it. They pass this back in place of an id, so that what they do can't
// land on an item that has changed since.
pub data ShownItem { film_id: Text, key number: Int, details: ItemDetails }

pub data ListedItem { item: ShownItem, is_cut: Bool }

export query list(user: User, db: State, film_id: Text) -> List<ListedItem> {
  items = access.film(db, user, film_id).film.items
  List.filled_by(items.size, number => ListedItem {
    item: ShownItem { film_id, number, details: items[number].details },
    is_cut: not items[number].is_in_film(),
  })
}

export mutation add(edit db: State, edit tx: Tx, film_id: Text, details: ItemDetails) {
  var open = access.film_to_change(db, tx, film_id, :student)
  open.film.add_item(details, tx.now)
  filing.save(edit db, open)
}

export mutation update(
  edit db: State,
  edit tx: Tx,
  film_id: Text,
  number: Int,
  change: Edit<ItemDetails>,
) -> ItemDetails {
  var open = access.film_to_change(db, tx, film_id, :student)
  saved = open.film.item(number).details
  details = change.over(saved)
  if details == saved { return details }

  open.film.edit_item(number, details)
  filing.save(edit db, open)
  details
}

export mutation cut(edit db: State, edit tx: Tx, seen: Seen<ShownItem>) {
  var open = access.film_to_change(db, tx, seen.value.film_id, :student)
  check_unchanged(seen, open.film)
  open.film.cut_item(seen.value.number, tx.now)
  filing.save(edit db, open)
}

pub fn check_unchanged(seen: Seen<ShownItem>, film: Film) {
  seen.check_unchanged(ShownItem { ..seen.value, details: film.item(seen.value.number).details })
}
