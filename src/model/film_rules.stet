// What a change to a film may do. `State.rules` holds every change to each of these. They don't
// call the methods that make the changes, so that a slip in one of those isn't repeated here.
import time { Date }
import ../../share/coverage { Occasion }
import ./film { Film }
import ./item { Item }

// `is_by_adviser` is false on an adviser's own film.
pub data Change { before: Film, after: Film, today: Date, is_by_student: Bool, is_by_adviser: Bool }

// Whether the screening at this position was added, or altered in any way.
fn Change.touches(self, i: Int) -> Bool {
  i >= @before.screenings.size or @after.screenings[i] != @before.screenings[i]
}

// ## Clearances

// Each item in the film has a single permission in force that covers all of the occasion.
pub fn is_licensed(items: [Item], occasion: Occasion) -> Bool {
  items.all(item => {
    item.cut_on is not none or item.permissions.any(permission => {
      permission.withdrawn_on is none and permission.terms.scope.covers(occasion)
    })
  })
}

pub fn Change.clears_only_licensed(self) -> Bool {
  every i in 0..@after.screenings.size {
    @after.screenings[i].status is not :cleared
      or not @touches(i)
      or is_licensed(@after.items, @after.screenings[i].request.occasion)
  }
}

pub fn Change.clears_only_from_current_list(self) -> Bool {
  if @after.list_revision < @before.list_revision { return false }
  if @after.list_revision == @before.list_revision and @after.items != @before.items {
    return false
  }

  every i in 0..@after.screenings.size {
    @after.screenings[i].status is not :cleared
      or not @touches(i)
      or @after.screenings[i].decision?.list_revision == @after.list_revision
  }
}

pub fn Change.reopens_for_new_item(self) -> Bool {
  @after.items.size <= @before.items.size or @after.screenings.all(screening => {
    screening.status is not :cleared or screening.request.occasion.last_day < @today
  })
}

pub fn Change.leaves_no_unlicensed_clearance(self) -> Bool {
  @after.items == @before.items or @after.screenings.all(screening => {
    screening.status is not :cleared
      or screening.request.occasion.last_day < @today
      or is_licensed(@after.items, screening.request.occasion)
  })
}

// A screening stays the same event, and one that's over doesn't change at all.
pub fn Change.keeps_screenings(self) -> Bool {
  @after.screenings.size >= @before.screenings.size and every i in 0..@before.screenings.size {
    @after.screenings[i].request == @before.screenings[i].request
      and (@before.screenings[i].request.occasion.last_day >= @today or not @touches(i))
  }
}

// An item that has a permission stays the same work.
pub fn Change.keeps_licensed_items(self) -> Bool {
  @after.items.size >= @before.items.size and every i in 0..@before.items.size {
    @before.items[i].permissions.is_empty() or @after.items[i].details == @before.items[i].details
  }
}

// ## Who may change what

pub fn Change.leaves_list_to_student(self) -> Bool {
  if @is_by_student { return true }
  @after.details == @before.details
    and @after.screenings.size == @before.screenings.size
    and @after.items.size == @before.items.size
    and every i in 0..@before.items.size {
      @after.items[i].details == @before.items[i].details
        and @after.items[i].cut_on == @before.items[i].cut_on
    }
}

pub fn Change.leaves_permissions_to_adviser(self) -> Bool {
  if @is_by_adviser { return true }
  @after.items.size >= @before.items.size and every i in 0..@after.items.size {
    if i < @before.items.size {
      @after.items[i].permissions == @before.items[i].permissions
    } else {
      @after.items[i].permissions.is_empty()
    }
  }
}

pub fn Change.leaves_decisions_to_adviser(self) -> Bool {
  @is_by_adviser or every i in 0..@after.screenings.size {
    @after.screenings[i].status is not (:cleared | :declined) or not @touches(i)
  }
}
