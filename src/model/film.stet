// A student's film, with all that a clearance depends on. It's saved as one row, so a rule can
// judge a change by comparing the film before and after.
part requests

import calls
import ../../share/details { FilmDetails, ItemDetails, Request, Terms }
import ./calendar { today }
import ./findings { Finding }
import ./item { EarlierTerms, Item, Permission }
import ./screening { Screening }

// Nothing is ever taken out of a film's lists, so a position in one serves as an id.
pub data Film {
  details: FilmDetails,
  items: List<Item> = [],
  list_revision: Int = 0,  // This goes up with each change to `items`.
  screenings: List<Screening> = [],
}

// Each change rewrites the film's whole row, so one student mustn't be able to make it huge.
pub const max_items = 500

pub fn Film.is_empty(self) -> Bool { @items.is_empty() and @screenings.is_empty() }

pub fn Film.findings_for(self, screening: Screening) -> List<Finding> {
  findings.check(@items, screening.request.occasion)
}

// Returns an item that's still in the film.
pub fn Film.item(self, number: Int) -> Item {
  found = @items.get(number) else fail calls.not_found()
  if not found.is_in_film() { fail calls.invalid("That item has been cut from the film.") }
  found
}

pub fn Film.add_item(edit self, details: ItemDetails, now: Moment) {
  if @items.size >= max_items {
    fail calls.invalid("A film can list up to {max_items} items.")
  }

  @items.push(Item { details, listed_on: today(now) })
  @list_revision += 1
}

pub fn Film.edit_item(edit self, number: Int, details: ItemDetails) {
  saved = @item(number)
  if saved.is_locked() {
    fail calls.invalid(
      "A permission has been recorded for this item. Cut it, and list the new one."
    )
  }

  @put_item(number, Item { ..saved, details })
}

pub fn Film.cut_item(edit self, number: Int, now: Moment) {
  @put_item(number, Item { ..@item(number), cut_on: today(now) })
}

pub fn Film.record_permission(edit self, item_number: Int, terms: Terms, now: Moment) {
  var changed = @item(item_number)
  changed.permissions.push(Permission { terms, recorded_on: today(now) })
  @put_item(item_number, changed)
}

pub fn Film.correct_permission(
  edit self,
  item_number: Int,
  number: Int,
  terms: Terms,
  now: Moment,
) {
  var changed = @item(item_number)
  var permission = changed.permission(number)
  permission.earlier.push(EarlierTerms { terms: permission.terms, corrected_on: today(now) })
  permission.terms = terms
  changed.permissions[number] = permission
  @put_item(item_number, changed)
}

pub fn Film.withdraw_permission(edit self, item_number: Int, number: Int, now: Moment) {
  var changed = @item(item_number)
  changed.permissions[number] = Permission {
    ..changed.permission(number),
    withdrawn_on: today(now),
  }

  @put_item(item_number, changed)
}

fn Film.put_item(edit self, number: Int, take changed: Item) {
  @items[number] = changed
  @list_revision += 1
}
