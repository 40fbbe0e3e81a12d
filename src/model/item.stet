// Something that a film borrows, and the permissions that have been obtained for it.
import calls
import time { Date }
import ../../share/coverage { Occasion }
import ../../share/details { ItemDetails, Terms }

// An item that's cut from the film stays on record, since an earlier screening may have had it. So
// does what it said before an edit, if a screening that was over by then shows that.
pub data Item {
  details: ItemDetails,
  listed_on: Date,
  cut_on: Date? = none,
  permissions: List<Permission> = [],
  earlier: List<EarlierDetails> = [],
}

pub data EarlierDetails { details: ItemDetails, edited_on: Date }

// A permission that's withdrawn stays on record too, with what it said before each correction.
pub data Permission {
  terms: Terms,
  recorded_on: Date,
  withdrawn_on: Date? = none,
  earlier: List<EarlierTerms> = [],
}

pub data EarlierTerms { terms: Terms, corrected_on: Date }

pub fn Item.is_in_film(self) -> Bool { @cut_on is none }
pub fn Permission.is_in_force(self) -> Bool { @withdrawn_on is none }

// One permission has to cover all of the occasion.
pub fn Item.is_covered(self, occasion: Occasion) -> Bool {
  @permissions.any(it => it.is_in_force() and it.terms.scope.covers(occasion))
}

// Otherwise a student could get permission for one song, and then rename it to another.
pub fn Item.is_locked(self) -> Bool { not @permissions.is_empty() }

// Whether `as_on` gives the item's present details for that day.
pub fn Item.reads_as_on(self, day: Date) -> Bool {
  @listed_on <= day and @earlier.all(it => it.edited_on <= day)
}

// Returns a permission that's still in force.
pub fn Item.permission(self, number: Int) -> Permission {
  found = @permissions.get(number) else fail calls.not_found()
  if not found.is_in_force() { fail calls.invalid("That permission has been withdrawn.") }
  found
}

// Returns the items as they stood at the end of a day, each in its usual position. One that was
// listed later counts as cut.
pub fn as_on(items: [Item], day: Date) -> List<Item> { items.map(item => item.as_on(day)) }

pub fn Item.as_on(self, day: Date) -> Item {
  Item {
    details: @earlier.first_where(it => day < it.edited_on)?.details else @details,
    listed_on: @listed_on,
    cut_on: if day < @listed_on { day } else { if_by(@cut_on, day) },
    permissions: permissions_on(@permissions, day),
  }
}

pub fn permissions_on(permissions: [Permission], day: Date) -> List<Permission> {
  permissions.filter(it => it.recorded_on <= day).map(it => it.as_on(day))
}

pub fn Permission.as_on(self, day: Date) -> Permission {
  Permission {
    terms: @earlier.first_where(it => day < it.corrected_on)?.terms else @terms,
    recorded_on: @recorded_on,
    withdrawn_on: if_by(@withdrawn_on, day),
  }
}

// Gives the date of something only if it had happened by the end of `day`.
fn if_by(happened: Date?, day: Date) -> Date? {
  if happened is some(date) and date <= day { date } else { none }
}
