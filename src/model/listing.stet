// Changes to a film's list: its items, and their permissions.
part of film

// Returns an item that's still in the film.
pub fn Film.item(self, number: Int) -> Item {
  found = @items.get(number) else fail calls.not_found()
  if not found.is_in_film() { fail calls.invalid("That item has been cut from the film.") }
  found
}

// Returns an item whose permissions may be changed. One that's cut has to count for a screening
// that's neither over nor withdrawn.
pub fn Film.item_to_license(self, number: Int, now: Moment) -> Item {
  found = @items.get(number) else fail calls.not_found()
  if @screenings.any(it => it.is_live(now) and found.counts_for(it.request.occasion)) {
    return found
  }

  @item(number)
}

pub fn Film.add_item(edit self, details: ItemDetails, now: Moment) {
  claim if succeeds { film_rules.student_may(old self, self, now) }

  if @items.size >= max_items {
    fail calls.invalid("A film can list up to {max_items} items.")
  }

  var items = @items
  items.push(Item { details, listed_on: :at(now) })
  @revise_list(items, "“{details.title}” was added to the film.", now)
}

pub fn Film.edit_item(edit self, number: Int, details: ItemDetails, now: Moment) {
  claim if succeeds { film_rules.student_may(old self, self, now) }

  saved = @item(number)
  if saved.is_locked() {
    fail calls.invalid(
      "A permission has been recorded for this item. Cut it, and list the new one."
    )
  }

  if @screenings.first_where(it => is_playing_in(saved, it, now)) is some(run) {
    fail calls.invalid(
      "This item has played at {run.request.event}, so it can't be edited until that's over."
    )
  }

  var changed = Item { ..saved, details }
  if @is_shown_in_past(saved, now) {
    if @items.sum(it => it.earlier.size) >= max_earlier_details {
      fail calls.invalid(
        "This film can't keep any more earlier wordings. Cut the item, and list the new one."
      )
    }

    changed.earlier.push(EarlierDetails { details: saved.details, edited_on: :at(now) })
  }

  @put_item(number, changed, now)
}

// A run that's under way is judged on what it has played, so that can't become another work.
fn is_playing_in(listed: Item, screening: Screening, now: Moment) -> Bool {
  occasion = screening.request.occasion
  screening.is_live(now) and listed.played_before(today(now, occasion.territory), occasion)
}

// Whether a screening that's over shows the item as it reads now.
fn Film.is_shown_in_past(self, shown: Item, now: Moment) -> Bool {
  @screenings.any(it => {
    occasion = it.request.occasion
    it.is_over(now) and shown.reads_as_on(occasion.last_day, occasion.territory)
  })
}

pub fn Film.cut_item(edit self, number: Int, now: Moment) {
  claim if succeeds { film_rules.student_may(old self, self, now) }

  @put_item(number, Item { ..@item(number), cut_on: :at(now) }, now)
}

pub fn Film.record_permission(edit self, item_number: Int, terms: Terms, now: Moment) {
  claim if succeeds { film_rules.adviser_may(old self, self, now) }

  var changed = @item_to_license(item_number, now)
  changed.permissions.push(Permission { terms, recorded_on: :at(now) })
  @put_item(item_number, changed, now)
}

// Returns the items that didn't have it already. If there are none, nothing changes.
pub fn Film.apply_agreement(
  edit self,
  numbers: [Int],
  agreement: AgreementTag,
  terms: Terms,
  now: Moment,
) -> List<ItemDetails> {
  claim if succeeds { film_rules.adviser_may(old self, self, now) }

  for number in numbers { _ = @item_to_license(number, now) }
  var items = @items, reached = List<ItemDetails>()
  for number, listed in @items {
    if not numbers.has(number) or listed.has_agreement(agreement.id) { continue }
    items[number].permissions.push(Permission { terms, recorded_on: :at(now), agreement })
    reached.push(listed.details)
  }

  // One more permission never makes a gap, so this has no cause to give.
  if not reached.is_empty() { @revise_list(items, "", now) }

  reached
}

pub fn Film.correct_permission(
  edit self,
  item_number: Int,
  number: Int,
  terms: Terms,
  now: Moment,
) {
  claim if succeeds { film_rules.adviser_may(old self, self, now) }

  var changed = @item_to_license(item_number, now)
  permission = changed.permission(number)
  if permission.agreement is not none {
    fail calls.invalid("An agreement's terms can't be corrected for one item alone.")
  }

  changed.permissions[number] = permission.amended(:correct(terms), now)
  @put_item(item_number, changed, now)
  room.check_film(@details.title, @items, "Withdraw the permission, and record another.")
}

pub fn Film.withdraw_permission(edit self, item_number: Int, number: Int, now: Moment) {
  claim if succeeds { film_rules.adviser_may(old self, self, now) }

  var changed = @item_to_license(item_number, now)
  permission = changed.permission(number)
  changed.permissions[number] = permission.amended(:withdraw, now)
  @put_item(item_number, changed, now)
}

// Reaches every item that has the agreement, even one that's cut.
pub fn Film.amend_agreement(edit self, agreement: AgreementTag, amendment: Amendment, now: Moment) {
  claim if succeeds { film_rules.adviser_may(old self, self, now) }
  claim @items.size == old @items.size and every i in 0..@items.size {
    (was, permissions) = (old @items[i].permissions, @items[i].permissions)
    permissions.size == was.size
      and every j in 0..was.size { is_amended(was[j], permissions[j], agreement.id, amendment) }
  }

  items = @items.map(listed => Item {
    ..listed,
    permissions: listed.permissions.map(it => if it.is_under(agreement.id) {
      it.amended(amendment, now)
    } else {
      copy it
    }),
  })

  how = if amendment is :withdraw { "withdrawn" } else { "corrected" }
  @revise_list(
    items,
    "The agreement “{agreement.name}” was {how}, and an item now falls short.",
    now,
  )

  if amendment is :correct(_) {
    advice = "Take the agreement off that film's items, or withdraw it and record another."
    room.check_film(@details.title, @items, advice)
  }
}

// A permission in force under the agreement follows it, and any other stays just as it was.
spec fn is_amended(was: Permission, permission: Permission, id: Str, amendment: Amendment) -> Bool {
  if was.withdrawn_on is not none or was.agreement?.id != id { return identical(permission, was) }
  permission.agreement == was.agreement and match amendment {
    :correct(terms) => permission.terms == terms and permission.withdrawn_on is none
    :withdraw => permission.withdrawn_on is not none
  }
}

fn Film.put_item(edit self, number: Int, changed: Item, now: Moment) {
  var items = @items
  items[number] = changed
  @revise_list(items, "No permission covers “{changed.details.title}” for it any more.", now)
}
