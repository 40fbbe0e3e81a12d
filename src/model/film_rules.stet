// What a change to a film may do. `State.rules` tests each of these on every change. They don't
// call the methods that make the changes, so that a slip in one of those isn't repeated here.
import time { Date }
import ../../share/coverage { Occasion }
import ./film { Film }
import ./item { Item }

// ## Clearances

// Each item in the film has a single permission in force that covers all of the occasion.
pub fn is_licensed(items: [Item], occasion: Occasion) -> Bool {
  items.all(item => {
    item.cut_on is not none or item.permissions.any(permission => {
      permission.withdrawn_on is none and permission.terms.scope.covers(occasion)
    })
  })
}

// Whether the change added the screening at this position, or altered it in any way.
fn is_changed(before: Film, after: Film, i: Int) -> Bool {
  i >= before.screenings.size or after.screenings[i] != before.screenings[i]
}

pub fn clears_only_licensed(before: Film, after: Film) -> Bool {
  every i in 0..after.screenings.size {
    after.screenings[i].status is not :cleared
      or not is_changed(before, after, i)
      or is_licensed(after.items, after.screenings[i].request.occasion)
  }
}

pub fn clears_only_from_current_list(before: Film, after: Film) -> Bool {
  if after.items != before.items and after.list_revision <= before.list_revision { return false }
  after.list_revision >= before.list_revision and every i in 0..after.screenings.size {
    after.screenings[i].status is not :cleared
      or not is_changed(before, after, i)
      or after.screenings[i].decision?.list_revision == after.list_revision
  }
}

pub fn reopens_for_new_item(before: Film, after: Film, today: Date) -> Bool {
  after.items.size <= before.items.size or after.screenings.all(screening => {
    screening.status is not :cleared or screening.request.occasion.last_day < today
  })
}

pub fn leaves_no_unlicensed_clearance(before: Film, after: Film, today: Date) -> Bool {
  after.items == before.items or after.screenings.all(screening => {
    screening.status is not :cleared
      or screening.request.occasion.last_day < today
      or is_licensed(after.items, screening.request.occasion)
  })
}

// A screening stays the same event, and one that's over doesn't change at all.
pub fn keeps_screenings(before: Film, after: Film, today: Date) -> Bool {
  after.screenings.size >= before.screenings.size and every i in 0..before.screenings.size {
    after.screenings[i].request == before.screenings[i].request
      and (before.screenings[i].request.occasion.last_day >= today
        or not is_changed(before, after, i))
  }
}

// ## Who may change what

pub fn decides_nothing(before: Film, after: Film) -> Bool {
  every i in 0..after.screenings.size {
    after.screenings[i].status is not (:cleared | :declined) or not is_changed(before, after, i)
  }
}

// A film's list is its student's word, and so is asking for a screening.
pub fn keeps_list(before: Film, after: Film) -> Bool {
  after.details == before.details
    and after.screenings.size == before.screenings.size
    and after.items.size == before.items.size
    and every i in 0..before.items.size {
      after.items[i].details == before.items[i].details
        and after.items[i].cut_on == before.items[i].cut_on
    }
}

pub fn keeps_permissions(before: Film, after: Film) -> Bool {
  after.items.size >= before.items.size and every i in 0..after.items.size {
    if i < before.items.size {
      after.items[i].permissions == before.items[i].permissions
    } else {
      after.items[i].permissions.is_empty()
    }
  }
}

// An item that has a permission stays the same work.
pub fn keeps_licensed_items(before: Film, after: Film) -> Bool {
  after.items.size >= before.items.size and every i in 0..before.items.size {
    before.items[i].permissions.is_empty() or after.items[i].details == before.items[i].details
  }
}
