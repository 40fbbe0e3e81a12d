// What a change to a film may do. `State.rules` holds every change to each of these. They don't
// call the methods that make the changes, so that a slip in one of those isn't repeated here.
import time { Date }
import ../../share/coverage { Occasion }
import ./calendar { Stamp, today }
import ./film { Film }
import ./item { EarlierDetails, EarlierTerms, Item, Permission }
import ./room
import ./screening { Screening }

// `is_by_adviser` is false on an adviser's own film.
pub data Change {
  before: Film,
  after: Film,
  now: Moment,
  people: People,
  is_by_student: Bool,
  is_by_adviser: Bool,
}

// Who is making the change, and what they and the film's student are called.
pub data People { user_id: Text, user_name: Text, student_name: Text }

// Whether the screening at this position was added, or altered in any way.
fn Change.touches(self, i: Int) -> Bool {
  i >= @before.screenings.size or @after.screenings[i] != @before.screenings[i]
}

// Whether its last day is over in its own country.
pub fn has_ended(occasion: Occasion, now: Moment) -> Bool {
  occasion.last_day < today(now, occasion.territory)
}

// The first of the occasion's days that ends with the item on the list, unless it's cut by then.
fn first_day_with(item: Item, occasion: Occasion) -> Date? {
  listed = item.listed_on.day_in(occasion.territory)
  if occasion.last_day < listed { return none }
  if listed < occasion.first_day { occasion.first_day } else { listed }
}

// An item is judged if it's in the film, or was at the end of one of the occasion's days.
pub fn is_judged(item: Item, occasion: Occasion) -> Bool {
  cut = item.cut_on else return true
  first_day_with(item, occasion) is some(day) and day < cut.day_in(occasion.territory)
}

// ## Clearances

// Each item that's judged has a single permission in force that covers all of the occasion.
pub fn is_licensed(items: [Item], occasion: Occasion) -> Bool {
  items.all(item => {
    not is_judged(item, occasion) or item.permissions.any(permission => {
      permission.withdrawn_on is none and permission.terms.scope.covers(occasion)
    })
  })
}

// It's still to decide, and has items to judge, each of which is covered.
pub spec fn is_ready(items: [Item], screening: Screening, now: Moment) -> Bool {
  occasion = screening.request.occasion
  screening.status is :waiting | :reopened
    and not has_ended(occasion, now)
    and items.any(item => is_judged(item, occasion))
    and is_licensed(items, occasion)
}

pub fn Change.clears_only_licensed(self) -> Bool {
  every i in 0..@after.screenings.size {
    @after.screenings[i].status is not :cleared
      or not @touches(i)
      or is_licensed(@after.items, @after.screenings[i].request.occasion)
  }
}

pub fn Change.clears_only_from_current_list(self) -> Bool {
  if @after.list_revision < @before.list_revision { return false }
  if @after.list_revision == @before.list_revision and @after.items != @before.items {
    return false
  }

  every i in 0..@after.screenings.size {
    @after.screenings[i].status is not :cleared
      or not @touches(i)
      or @after.screenings[i].decision?.list_revision == @after.list_revision
  }
}

// However many changes come between, a revision that's still current stands for the same list.
pub proof fn same_revision_is_same_list(changes: [Change]) {
  require changes.size > 0 and changes.all(it => it.clears_only_from_current_list())
  require every i in 1..changes.size { identical(changes[i].before, changes[i - 1].after) }

  spec first = changes[0].before
  spec last = changes[changes.size - 1].after
  claim first.list_revision <= last.list_revision
  claim if first.list_revision == last.list_revision { first.items == last.items }

  if changes.size > 1 { same_revision_is_same_list(changes[..changes.size - 1]) }
}

// A work can come into the film as a new item, as one that's no longer cut, or by an edit.
fn Change.brings_in_work(self) -> Bool {
  @after.items.size > @before.items.size or any i in 0..@after.items.size {
    @after.items[i].cut_on is none
      and (@before.items[i].cut_on is not none
        or @after.items[i].details != @before.items[i].details)
  }
}

pub fn Change.reopens_for_new_item(self) -> Bool {
  not @brings_in_work() or @after.screenings.all(screening => {
    screening.status is not :cleared or has_ended(screening.request.occasion, @now)
  })
}

// The other rules would all hold if every change reopened everything.
pub fn Change.reopens_only_with_cause(self) -> Bool {
  every i in 0..@after.screenings.size {
    @after.screenings[i].status is not :reopened
      or not @touches(i)
      or (@before.screenings.get(i)?.status == :cleared
        and (not is_licensed(@after.items, @after.screenings[i].request.occasion)
          or @brings_in_work()))
  }
}

pub fn Change.leaves_no_unlicensed_clearance(self) -> Bool {
  @after.items == @before.items or @after.screenings.all(screening => {
    screening.status is not :cleared
      or has_ended(screening.request.occasion, @now)
      or is_licensed(@after.items, screening.request.occasion)
  })
}

// A screening stays the same event, and one that's over doesn't change at all.
pub fn Change.keeps_screenings(self) -> Bool {
  @after.screenings.size >= @before.screenings.size and every i in 0..@before.screenings.size {
    @after.screenings[i].request == @before.screenings[i].request
      and (not has_ended(@before.screenings[i].request.occasion, @now) or not @touches(i))
  }
}

// An item that has a permission stays the same work.
pub fn Change.keeps_licensed_items(self) -> Bool {
  @after.items.size >= @before.items.size and every i in 0..@before.items.size {
    @before.items[i].permissions.is_empty() or @after.items[i].details == @before.items[i].details
  }
}

// ## The record
// A past screening's list is worked out from the dates on record, so these keep those true.

// What's new is dated now, and nothing that's on record is removed or given another date.
pub fn Change.keeps_record(self) -> Bool {
  @after.items.size >= @before.items.size and every i in 0..@after.items.size {
    if i < @before.items.size {
      keeps_item(@before.items[i], @after.items[i], @now)
    } else {
      is_new_item(@after.items[i], @now)
    }
  }
}

fn is_new_item(item: Item, now: Moment) -> Bool {
  item.listed_on == :at(now)
    and item.cut_on is none
    and item.earlier.is_empty()
    and item.permissions.is_empty()
}

pub fn keeps_item(was: Item, item: Item, now: Moment) -> Bool {
  item.listed_on == was.listed_on
    and is_kept_or_now(was.cut_on, item.cut_on, now)
    and item.permissions.size >= was.permissions.size
    and every j in 0..item.permissions.size {
      if j < was.permissions.size {
        keeps_permission(was.permissions[j], item.permissions[j], now)
      } else {
        is_new_permission(item.permissions[j], now)
      }
    }
}

fn is_new_permission(permission: Permission, now: Moment) -> Bool {
  permission.recorded_on == :at(now)
    and permission.withdrawn_on is none
    and permission.earlier.is_empty()
}

pub fn keeps_permission(was: Permission, permission: Permission, now: Moment) -> Bool {
  replaced = EarlierTerms { terms: was.terms, corrected_on: :at(now) }
  permission.recorded_on == was.recorded_on
    and permission.agreement == was.agreement
    and is_kept_or_now(was.withdrawn_on, permission.withdrawn_on, now)
    and ((permission.terms == was.terms and permission.earlier == was.earlier)
      or is_extended(was.earlier, permission.earlier, replaced))
}

// A correction keeps the earlier terms, so it needs room. Any other change always fits, so that a
// film which is full can still be licensed afresh.
pub fn Change.corrects_within_room(self) -> Bool {
  not @corrects_terms() or room.permission_bytes(@after.items) <= room.max_bytes_in_film
}

fn Change.corrects_terms(self) -> Bool {
  any i in 0..min(@before.items.size, @after.items.size) {
    (was, permissions) = (@before.items[i].permissions, @after.items[i].permissions)
    any j in 0..min(was.size, permissions.size) {
      permissions[j].earlier.size > was[j].earlier.size
    }
  }
}

// An item is edited without a trace only if no past screening shows what it said.
pub fn Change.keeps_past_wording(self) -> Bool {
  @after.items.size >= @before.items.size
    and every i in 0..@before.items.size { @keeps_wording(@before.items[i], @after.items[i]) }
}

fn Change.keeps_wording(self, was: Item, item: Item) -> Bool {
  if item.earlier != was.earlier {
    replaced = EarlierDetails { details: was.details, edited_on: :at(@now) }
    return is_extended(was.earlier, item.earlier, replaced)
  }

  item.details == was.details or @before.screenings.all(screening => {
    Occasion { territory, last_day, .. } = screening.request.occasion
    not has_ended(screening.request.occasion, @now)
      or last_day < was.listed_on.day_in(territory)
      or was.earlier.any(it => last_day < it.edited_on.day_in(territory))
  })
}

// An item that has played in a run stays the same work until that's over or withdrawn.
pub fn Change.keeps_playing_items(self) -> Bool {
  @after.items.size >= @before.items.size and every i in 0..@before.items.size {
    @after.items[i].details == @before.items[i].details
      or not @before.screenings.any(screening => is_playing(@before.items[i], screening, @now))
  }
}

fn is_playing(item: Item, screening: Screening, now: Moment) -> Bool {
  occasion = screening.request.occasion
  screening.status is not :withdrawn
    and not has_ended(occasion, now)
    and first_day_with(item, occasion) is some(day)
    and day < today(now, occasion.territory)
}

// Nobody makes up a screening after the fact, or brings back one that was off.
pub fn Change.asks_in_time(self) -> Bool {
  every i in 0..@after.screenings.size {
    occasion = @after.screenings[i].request.occasion
    is_asked = i >= @before.screenings.size
      or (@touches(i)
        and (@after.screenings[i].status is :waiting or @before.screenings[i].status is :withdrawn))
    not is_asked or today(@now, occasion.territory) <= occasion.first_day
  }
}

fn is_kept_or_now(was: Stamp?, stamp: Stamp?, now: Moment) -> Bool {
  stamp == was or (was is none and stamp == Stamp.at(now))
}

// Whether `longer` is `list` with just `last` added.
fn is_extended<T: Equal>(list: [T], longer: [T], last: T) -> Bool {
  longer.size == list.size + 1
    and longer[list.size] == last
    and every i in 0..list.size { longer[i] == list[i] }
}

// ## Who may change what

pub fn Change.leaves_list_to_student(self) -> Bool {
  if @is_by_student { return true }
  @after.details == @before.details
    and @after.screenings.size == @before.screenings.size
    and @after.items.size == @before.items.size
    and every i in 0..@before.items.size {
      @after.items[i].details == @before.items[i].details
        and @after.items[i].cut_on == @before.items[i].cut_on
    }
}

pub fn Change.leaves_permissions_to_adviser(self) -> Bool {
  if @is_by_adviser { return true }
  @after.items.size >= @before.items.size and every i in 0..@after.items.size {
    if i < @before.items.size {
      @after.items[i].permissions == @before.items[i].permissions
    } else {
      @after.items[i].permissions.is_empty()
    }
  }
}

pub fn Change.leaves_decisions_to_adviser(self) -> Bool {
  @is_by_adviser or every i in 0..@after.screenings.size {
    @after.screenings[i].status is not (:cleared | :declined) or not @touches(i)
  }
}

// Only the student withdraws a request or asks again, and nobody decides one that's withdrawn.
pub fn Change.leaves_requests_to_student(self) -> Bool {
  @is_by_student or every i in 0..@after.screenings.size {
    not @touches(i)
      or (i < @before.screenings.size
        and @before.screenings[i].status is not :withdrawn
        and @after.screenings[i].status is not (:waiting | :withdrawn))
  }
}

// A letter of clearance prints both people's names, and the title that was cleared.
pub fn Change.signs_decisions(self) -> Bool {
  every i in 0..@after.screenings.size {
    @after.screenings[i].status is not (:cleared | :declined)
      or not @touches(i)
      or (@after.screenings[i].decision is some(decision)
        and decision.adviser_id == @people.user_id
        and decision.adviser_name == @people.user_name
        and decision.student_name == @people.student_name
        and decision.film_title == @after.details.title)
  }
}

// ## All at once
// A method that claims one of these spares each of its routes a long search for the same proof.

pub spec fn student_may(before: Film, after: Film, now: Moment) -> Bool {
  every people: People {
    Change { before, after, now, people, is_by_student: true, is_by_adviser: false }.keeps_all()
  }
}

pub spec fn adviser_may(before: Film, after: Film, now: Moment) -> Bool {
  every people: People {
    Change { before, after, now, people, is_by_student: false, is_by_adviser: true }.keeps_all()
  }
}

// Nothing has changed, except that these people may have cleared some requests that were ready.
pub spec fn only_clears(before: Film, after: Film, now: Moment, people: People) -> Bool {
  identical(after, Film { ..before, screenings: after.screenings })
    and after.screenings.size == before.screenings.size
    and every i in 0..before.screenings.size {
      (was, screening) = (before.screenings[i], after.screenings[i])
      identical(screening, was)
        or (is_ready(before.items, was, now)
          and screening.status is :cleared
          and identical(screening.request, was.request)
          and screening.decision is some(decision)
          and decision.list_revision == before.list_revision
          and decision.film_title == before.details.title
          and decision.adviser_id == people.user_id
          and decision.adviser_name == people.user_name
          and decision.student_name == people.student_name)
    }
}

spec fn Change.keeps_all(self) -> Bool {
  @leaves_list_to_student()
    and @leaves_permissions_to_adviser()
    and @keeps_licensed_items()
    and @leaves_decisions_to_adviser()
    and @clears_only_licensed()
    and @clears_only_from_current_list()
    and @reopens_for_new_item()
    and @reopens_only_with_cause()
    and @leaves_no_unlicensed_clearance()
    and @keeps_screenings()
    and @keeps_record()
    and @corrects_within_room()
    and @keeps_past_wording()
    and @keeps_playing_items()
    and @asks_in_time()
    and @leaves_requests_to_student()
    and @signs_decisions()
}
