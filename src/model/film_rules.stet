// What a change to a film may do. `State.rules` tests each of these on every change. They don't
// call the methods that make the changes, so that a slip in one of those isn't repeated here.
import ./film { Film }

// A film's list is its student's word, and an adviser only adds the permissions.
pub fn keeps_list(before: Film, after: Film) -> Bool {
  after.details == before.details
    and after.items.size == before.items.size
    and every i in 0..before.items.size {
      after.items[i].details == before.items[i].details
        and after.items[i].cut_on == before.items[i].cut_on
    }
}

pub fn keeps_permissions(before: Film, after: Film) -> Bool {
  after.items.size >= before.items.size and every i in 0..after.items.size {
    if i < before.items.size {
      after.items[i].permissions == before.items[i].permissions
    } else {
      after.items[i].permissions.is_empty()
    }
  }
}

// An item that has a permission stays the same work.
pub fn keeps_licensed_items(before: Film, after: Film) -> Bool {
  after.items.size >= before.items.size and every i in 0..before.items.size {
    before.items[i].permissions.is_empty() or after.items[i].details == before.items[i].details
  }
}
