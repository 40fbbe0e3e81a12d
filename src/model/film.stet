// A student's film, with all that a clearance depends on. It's saved as one row, so a rule can
// judge a change by comparing the film before and after.
import calls
import ../../share/details { FilmDetails, ItemDetails }
import ./calendar { today }
import ./item { Item }

// Nothing is ever taken out of a film's lists, so a position in one serves as an id.
pub data Film {
  details: FilmDetails,
  items: List<Item> = [],
  list_revision: Int = 0,  // This goes up with each change to `items`.
}

// Each change rewrites the film's whole row, so one student mustn't be able to make it huge.
pub const max_items = 500

pub fn Film.is_empty(self) -> Bool { @items.is_empty() }

// Returns an item that's still in the film.
pub fn Film.item(self, number: Int) -> Item {
  found = @items.get(number) else fail calls.not_found()
  if not found.is_in_film() { fail calls.invalid("That item has been cut from the film.") }
  found
}

pub fn Film.add_item(edit self, details: ItemDetails, now: Moment) {
  if @items.size >= max_items {
    fail calls.invalid("A film can list up to {max_items} items.")
  }

  @items.push(Item { details, listed_on: today(now) })
  @list_revision += 1
}

pub fn Film.edit_item(edit self, number: Int, details: ItemDetails) {
  @put_item(number, Item { ..@item(number), details })
}

pub fn Film.cut_item(edit self, number: Int, now: Moment) {
  @put_item(number, Item { ..@item(number), cut_on: today(now) })
}

fn Film.put_item(edit self, number: Int, take changed: Item) {
  @items[number] = changed
  @list_revision += 1
}
