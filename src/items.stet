// A film's list of borrowed items, which its student keeps.
import calls { Edit, Seen }
import server/backend { Tx, User }
import ../share/details { ItemDetails, Terms }
import ./access
import ./filing
import ./model/item { Item }
import ./state { State }

// An item as someone saw it. They pass this back in place of an id, so that what they do can't
// land on an item that has changed since.
pub data ShownItem { film_id: Text, key number: Int, details: ItemDetails, is_cut: Bool = false }

pub fn ShownItem.new(film_id: Str, number: Int, item: Item) -> ShownItem {
  ShownItem { film_id, number, details: item.details, is_cut: not item.is_in_film() }
}

// `under` is its agreement's name.
pub data ShownPermission {
  film_id: Text,
  item_number: Int,
  key number: Int,
  terms: Terms,
  under: Text? = none,
}

pub data ListedItem {
  item: ShownItem,
  permissions: List<ShownPermission>,  // those in force
  is_cut: Bool,
  is_locked: Bool,
}

export query list(user: User, db: State, film_id: Text) -> List<ListedItem> {
  items = access.film(db, user, film_id).film.items
  List.filled_by(items.size, number => listed(film_id, number, items[number]))
}

pub fn listed(film_id: Str, item_number: Int, item: Item) -> ListedItem {
  var permissions = List<ShownPermission>()
  for number, permission in item.permissions {
    if permission.is_in_force() {
      (terms, under) = (permission.terms, permission.under())
      permissions.push(ShownPermission { film_id, item_number, number, terms, under })
    }
  }

  ListedItem {
    item: ShownItem(film_id, item_number, item),
    permissions,
    is_cut: not item.is_in_film(),
    is_locked: item.is_locked(),
  }
}

export mutation add(edit db: State, edit tx: Tx, film_id: Text, details: ItemDetails) {
  var open = access.film_to_change(db, tx, film_id, :student)
  open.film.add_item(details, tx.now)
  filing.save(edit db, edit tx, open, "Listed “{details.title}”.")
}

export mutation update(
  edit db: State,
  edit tx: Tx,
  film_id: Text,
  number: Int,
  change: Edit<ItemDetails>,
) -> ItemDetails {
  var open = access.film_to_change(db, tx, film_id, :student)
  saved = open.film.item(number).details
  details = change.over(saved)
  if details == saved { return details }

  open.film.edit_item(number, details, tx.now)
  former = if details.title == saved.title { "" } else { ", which was listed as “{saved.title}”" }
  filing.save(edit db, edit tx, open, "Edited “{details.title}”{former}.")
  details
}

export mutation cut(edit db: State, edit tx: Tx, seen: Seen<ShownItem>) {
  var open = access.film_to_change(db, tx, seen.value.film_id, :student)
  check_unchanged(seen, open.film.item(seen.value.number))
  open.film.cut_item(seen.value.number, tx.now)
  filing.save(edit db, edit tx, open, "Cut “{seen.value.details.title}” from the film.")
}

pub fn check_unchanged(seen: Seen<ShownItem>, item: Item) {
  seen.check_unchanged(ShownItem(seen.value.film_id, seen.value.number, item))
}
