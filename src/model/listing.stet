// Changes to a film's list, which is its items and their permissions, and the clearances that
// those reopen.
part of film

// Returns an item that's still in the film.
pub fn Film.item(self, number: Int) -> Item {
  found = @items.get(number) else fail calls.not_found()
  if not found.is_in_film() { fail calls.invalid("That item has been cut from the film.") }
  found
}

// Returns an item whose permissions may be changed. One that's cut has to count for a screening
// that's neither over nor withdrawn.
pub fn Film.item_to_license(self, number: Int, now: Moment) -> Item {
  found = @items.get(number) else fail calls.not_found()
  if @screenings.any(it => it.is_live(now) and found.counts_for(it.request.occasion)) {
    return found
  }

  @item(number)
}

pub fn Film.add_item(edit self, details: ItemDetails, now: Moment) {
  claim if succeeds { film_rules.student_may(old self, self, now) }

  if @items.size >= max_items {
    fail calls.invalid("A film can list up to {max_items} items.")
  }

  var items = @items
  items.push(Item { details, listed_on: :at(now) })
  @revise_list(items, :new_item(details.title), now)
}

pub fn Film.edit_item(edit self, number: Int, details: ItemDetails, now: Moment) {
  claim if succeeds { film_rules.student_may(old self, self, now) }

  saved = @item(number)
  if saved.is_locked() {
    fail calls.invalid(
      "A permission has been recorded for this item. Cut it, and list the new one."
    )
  }

  if @screenings.first_where(it => is_playing_in(saved, it, now)) is some(run) {
    fail calls.invalid(
      "This item has played at {run.request.event}, so it can't be edited until that's over."
    )
  }

  var changed = Item { ..saved, details }
  if @is_shown_in_past(saved, now) {
    if @items.sum(it => it.earlier.size) >= max_earlier_details {
      fail calls.invalid(
        "This film can't keep any more earlier wordings. Cut the item, and list the new one."
      )
    }

    changed.earlier.push(EarlierDetails { details: saved.details, edited_on: :at(now) })
  }

  // It has no permission, so it already fell short.
  @put_item(number, changed, :no_new_gap, now)
}

// A run that's under way is judged on what it has played, so that can't become another work.
fn is_playing_in(listed: Item, screening: Screening, now: Moment) -> Bool {
  occasion = screening.request.occasion
  screening.is_live(now) and listed.played_before(today(now, occasion.territory), occasion)
}

// Whether a screening that's over shows the item as it reads now.
fn Film.is_shown_in_past(self, shown: Item, now: Moment) -> Bool {
  @screenings.any(it => {
    occasion = it.request.occasion
    it.is_over(now) and shown.reads_as_on(occasion.last_day, occasion.territory)
  })
}

pub fn Film.cut_item(edit self, number: Int, now: Moment) {
  claim if succeeds { film_rules.student_may(old self, self, now) }

  @put_item(number, Item { ..@item(number), cut_on: :at(now) }, :no_new_gap, now)
}

pub fn Film.record_permission(edit self, item_number: Int, terms: Terms, now: Moment) {
  claim if succeeds { film_rules.adviser_may(old self, self, now) }

  var changed = @item_to_license(item_number, now)
  changed.permissions.push(Permission { terms, recorded_on: :at(now) })
  @put_item(item_number, changed, :no_new_gap, now)
}

// Returns the items that didn't have it already. If there are none, nothing changes.
pub fn Film.apply_agreement(
  edit self,
  numbers: [Int],
  agreement: AgreementTag,
  terms: Terms,
  now: Moment,
) -> List<ItemDetails> {
  claim if succeeds { film_rules.adviser_may(old self, self, now) }

  for number in numbers { _ = @item_to_license(number, now) }
  var items = @items, reached = List<ItemDetails>()
  for number, listed in @items {
    if not numbers.has(number) or listed.has_agreement(agreement.id) { continue }
    items[number].permissions.push(Permission { terms, recorded_on: :at(now), agreement })
    reached.push(listed.details)
  }

  if not reached.is_empty() { @revise_list(items, :no_new_gap, now) }
  reached
}

pub fn Film.correct_permission(
  edit self,
  item_number: Int,
  number: Int,
  terms: Terms,
  now: Moment,
) {
  claim if succeeds { film_rules.adviser_may(old self, self, now) }

  var changed = @item_to_license(item_number, now)
  permission = changed.permission(number)
  if permission.agreement is not none {
    fail calls.invalid("An agreement's terms can't be corrected for one item alone.")
  }

  changed.permissions[number] = permission.amended(:correct(terms), now)
  @put_item(item_number, changed, :lost_permission(changed.details.title), now)
  room.check_film(@details.title, @items, "Withdraw the permission, and record another.")
}

pub fn Film.withdraw_permission(edit self, item_number: Int, number: Int, now: Moment) {
  claim if succeeds { film_rules.adviser_may(old self, self, now) }

  var changed = @item_to_license(item_number, now)
  permission = changed.permission(number)
  changed.permissions[number] = permission.amended(:withdraw, now)
  @put_item(item_number, changed, :lost_permission(changed.details.title), now)
}

// Reaches every item that has the agreement, even one that's cut.
pub fn Film.amend_agreement(edit self, agreement: AgreementTag, amendment: Amendment, now: Moment) {
  claim if succeeds { film_rules.adviser_may(old self, self, now) }
  claim @items.size == old @items.size and every i in 0..@items.size {
    (was, permissions) = (old @items[i].permissions, @items[i].permissions)
    permissions.size == was.size
      and every j in 0..was.size { is_amended(was[j], permissions[j], agreement.id, amendment) }
  }

  items = @items.map(listed => Item {
    ..listed,
    permissions: listed.permissions.map(it => if it.is_under(agreement.id) {
      it.amended(amendment, now)
    } else {
      copy it
    }),
  })

  @revise_list(items, :amended_agreement(agreement.name, amendment), now)
  if amendment is :correct(_) {
    advice = "Take the agreement off that film's items, or withdraw it and record another."
    room.check_film(@details.title, @items, advice)
  }
}

// A permission in force under the agreement follows it, and any other stays just as it was.
spec fn is_amended(was: Permission, permission: Permission, id: Str, amendment: Amendment) -> Bool {
  if was.withdrawn_on is not none or was.agreement?.id != id { return identical(permission, was) }
  permission.agreement == was.agreement and match amendment {
    :correct(terms) => permission.terms == terms and permission.withdrawn_on is none
    :withdraw => permission.withdrawn_on is not none
  }
}

// ## After each change

// How a change to the list can leave a screening with a gap that it didn't have.
type Cause =
  | no_new_gap
  | new_item(title: Text)
  | lost_permission(title: Text)
  | amended_agreement(name: Text, amendment: Amendment)

fn Cause.sentence(self) -> Text? {
  match self {
    :no_new_gap => none
    :new_item(title) => "“{title}” was added to the film."
    :lost_permission(title) => "No permission covers “{title}” for it any more."
    :amended_agreement(name, amendment) => {
      how = if amendment is :withdraw { "withdrawn" } else { "corrected" }
      "The agreement “{name}” was {how}, and an item now falls short."
    }
  }
}

fn Film.put_item(edit self, number: Int, changed: Item, cause: Cause, now: Moment) {
  var items = @items
  items[number] = changed
  @revise_list(items, cause, now)
}

// Every change to the list ends with this. It puts the screens that show the list out of date, and
// reopens each clearance to come that the list no longer supports. A new item has no permission, so
// adding one reopens them all.
fn Film.revise_list(edit self, take items: List<Item>, cause: Cause, now: Moment) {
  claim identical(@items, old items) and identical(@details, old @details)
  claim @list_revision == old @list_revision + 1 and @screenings.size == old @screenings.size
  claim every i in 0..@screenings.size {
    was = old @screenings[i]
    if was.status is :cleared
        and not film_rules.has_ended(was.request.occasion, now)
        and not film_rules.is_licensed(@items, was.request.occasion) {
      @screenings[i].status is :reopened and identical(@screenings[i].request, was.request)
    } else {
      identical(@screenings[i], was)
    }
  }

  @screenings = @screenings.map(screening => rechecked(screening, @items, items, cause, now))
  @items = items
  @list_revision += 1
}

fn rechecked(
  screening: Screening,
  was: [Item],
  items: [Item],
  cause: Cause,
  now: Moment,
) -> Screening {
  occasion = screening.request.occasion
  is_in_use = screening.status is :cleared and not screening.is_over(now)
  if not is_in_use or covers(items, occasion) { return screening }
  screening.moved(:reopened, now, remark: reason_to_reopen(was, items, occasion, cause))
}

// The cause accounts for the gaps that are new, and any others are named. A wrong clock or an
// earlier release can leave a clearance beside one of those, until the next change finds it.
fn reason_to_reopen(was: [Item], items: [Item], occasion: Occasion, cause: Cause) -> Text {
  var is_to_blame = false, other_gaps = List<Text>()
  for number, listed in items {
    if not listed.falls_short(occasion) { continue }
    is_new = was.get(number)?.falls_short(occasion) != true
    if is_new and cause is not :no_new_gap {
      is_to_blame = true
    } else {
      other_gaps.push("“{listed.details.title}”")
    }
  }

  var sentences = List<Text>()
  if is_to_blame and cause.sentence() is some(sentence) { sentences.push(sentence) }
  if not other_gaps.is_empty() {
    sentences.push("No permission covers {joined_to_fit(other_gaps)} for it.")
  }

  sentences.join(" ")
}

// Each of a film's screenings keeps its reason, so that can't be much longer than an adviser's
// message. The report has the rest.
const room_for_titles = 2_000

fn joined_to_fit(titles: [Text]) -> Text {
  var left = room_for_titles, count = 0
  for title in titles {
    left -= title.char_count() + " or ".size
    if left < 0 { break }
    count += 1
  }

  named = titles[..count].join(" or ")
  if count == titles.size { named } else { "{named} or {titles.size - count} more" }
}
