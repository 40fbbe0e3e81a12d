// Something that a film borrows, and the permissions that have been obtained for it.
import calls
import time { Date }
import server/store
import ../../share/coverage { Occasion }
import ../../share/details { ItemDetails, Terms }
import ../../share/territory { Territory }
import ./agreement { Amendment }
import ./calendar { Stamp }

// An item that's cut from the film stays on record, since an earlier screening may have had it. So
// does what it said before an edit, if a screening that was over by then shows that.
pub data Item {
  details: ItemDetails,
  listed_on: Stamp,
  cut_on: Stamp? = none,
  permissions: List<Permission> = [],
  earlier: List<EarlierDetails> = [],
}

pub data EarlierDetails { details: ItemDetails, edited_on: Stamp }

// A permission that's withdrawn stays on record too, with what it said before each correction.
pub data Permission {
  terms: Terms,
  recorded_on: Stamp,
  withdrawn_on: Stamp? = none,
  earlier: List<EarlierTerms> = [],
  agreement: AgreementTag? = none,
}

// Says which agreement a permission is under. The permission has its own copy of the terms, so a
// film is still judged from its row alone, and `State.rules` keeps that copy current.
pub data AgreementTag { id: Text, name: Text }

pub data EarlierTerms { terms: Terms, corrected_on: Stamp }

pub fn Item.is_in_film(self) -> Bool { @cut_on is none }
pub fn Permission.is_in_force(self) -> Bool { @withdrawn_on is none }

// Its agreement's name, which is all that a student is told of that apart from the terms.
pub fn Permission.under(self) -> Text? { @agreement?.name }

pub fn Permission.is_under(self, agreement_id: Str) -> Bool {
  @is_in_force() and @agreement?.id == agreement_id
}

pub fn Item.has_agreement(self, id: Str) -> Bool { @permissions.any(it => it.is_under(id)) }

pub fn Permission.amended(self, amendment: Amendment, now: Moment) -> Permission {
  var changed = copy self
  match amendment {
    :correct(terms) => {
      changed.earlier.push(EarlierTerms { terms: @terms, corrected_on: :at(now) })
      changed.terms = terms
    }
    :withdraw => changed.withdrawn_on = :at(now)
  }

  changed
}

// A screening is judged on the items in the film, and on those that were cut after they had played.
pub fn Item.counts_for(self, occasion: Occasion) -> Bool {
  @cut_on is not some(cut) or @played_before(cut.day_in(occasion.territory), occasion)
}

// Whether one of the occasion's days ended after it was listed, and before `day` began.
pub fn Item.played_before(self, day: Date, occasion: Occasion) -> Bool {
  listed = @listed_on.day_in(occasion.territory)
  listed <= occasion.last_day and listed < day and occasion.first_day < day
}

// One permission has to cover all of the occasion.
pub fn Item.is_covered(self, occasion: Occasion) -> Bool {
  @permissions.any(it => it.is_in_force() and it.terms.scope.covers(occasion))
}

pub fn Item.falls_short(self, occasion: Occasion) -> Bool {
  @counts_for(occasion) and not @is_covered(occasion)
}

// Otherwise a student could get permission for one song, and then rename it to another.
pub fn Item.is_locked(self) -> Bool { not @permissions.is_empty() }

// Whether `as_on` gives the item's present details for that day.
pub fn Item.reads_as_on(self, day: Date, territory: Territory) -> Bool {
  @listed_on.day_in(territory) <= day and @earlier.all(it => it.edited_on.day_in(territory) <= day)
}

// Returns a permission that's still in force.
pub fn Item.permission(self, number: Int) -> Permission {
  found = @permissions.get(number) else fail calls.not_found()
  if not found.is_in_force() { fail calls.invalid("That permission has been withdrawn.") }
  found
}

// Returns the items as they stood when a day ended in a territory, each in its usual position. One
// that was listed later counts as cut.
pub fn as_on(items: [Item], day: Date, territory: Territory) -> List<Item> {
  items.map(item => item.as_on(day, territory))
}

pub fn Item.as_on(self, day: Date, territory: Territory) -> Item {
  is_listed = @listed_on.day_in(territory) <= day
  Item {
    details: @earlier.first_where(it => day < it.edited_on.day_in(territory))?.details
      else @details,
    listed_on: @listed_on,
    cut_on: if is_listed { if_by(@cut_on, day, territory) } else { @listed_on },
    permissions: permissions_on(@permissions, day, territory),
  }
}

pub fn permissions_on(
  permissions: [Permission],
  day: Date,
  territory: Territory,
) -> List<Permission> {
  // A plain `filter` would copy each permission's earlier terms too, for every screening.
  permissions.filter_map(it => if it.recorded_on.day_in(territory) <= day {
    some(it.as_on(day, territory))
  } else {
    none
  })
}

pub fn Permission.as_on(self, day: Date, territory: Territory) -> Permission {
  Permission {
    terms: @earlier.first_where(it => day < it.corrected_on.day_in(territory))?.terms else @terms,
    recorded_on: @recorded_on,
    withdrawn_on: if_by(@withdrawn_on, day, territory),
    agreement: @agreement,
  }
}

// Gives the time of something only if it had happened by the end of `day`.
fn if_by(happened: Stamp?, day: Date, territory: Territory) -> Stamp? {
  if happened is some(stamp) and stamp.day_in(territory) <= day { stamp } else { none }
}

// ## As the first releases saved them, with days in place of times

pub Item is store.Row {
  version = 2

  fn upgrade(take old: ItemV1) -> Item {
    Item {
      details: old.details,
      listed_on: :on(old.listed_on),
      cut_on: old.cut_on.map(day => Stamp.on(day)),
      permissions: old.permissions.map(upgraded),
      earlier: old.earlier.map(it => EarlierDetails {
        details: it.details,
        edited_on: :on(it.edited_on),
      }),
    }
  }
}

fn upgraded(saved: PermissionV1) -> Permission {
  Permission {
    terms: saved.terms,
    recorded_on: :on(saved.recorded_on),
    withdrawn_on: saved.withdrawn_on.map(day => Stamp.on(day)),
    earlier: saved.earlier.map(it => EarlierTerms {
      terms: it.terms,
      corrected_on: :on(it.corrected_on),
    }),
  }
}

data ItemV1 {
  details: ItemDetails,
  listed_on: Date,
  cut_on: Date? = none,
  permissions: List<PermissionV1> = [],
  earlier: List<EarlierDetailsV1> = [],
}

pub ItemV1 is store.Row

data EarlierDetailsV1 { details: ItemDetails, edited_on: Date }

data PermissionV1 {
  terms: Terms,
  recorded_on: Date,
  withdrawn_on: Date? = none,
  earlier: List<EarlierTermsV1> = [],
}

data EarlierTermsV1 { terms: Terms, corrected_on: Date }
