// Clearing and declining a screening, and reopening a clearance.
part of film

pub fn Film.clear(edit self, number: Int, decision: Decision, remark: Str, now: Moment) {
  // The rules would all hold if nothing were ever cleared, so this claims exactly when it works.
  claim succeeds
    == (old @screenings.get(number) is some(asked)
      and asked.status is :waiting | :reopened | :declined
      and not film_rules.has_ended(asked.request.occasion, now)
      and film_rules.is_licensed(old @items, asked.request.occasion))
  claim if succeeds { @screenings[number].status is :cleared }

  screening = @to_decide(number, :cleared, now)
  if not covers(@items, screening.request.occasion) {
    fail calls.invalid(
      "This can't be cleared, since no one permission covers {@name_gaps(screening)}."
    )
  }

  @screenings[number] = Screening { ..screening.moved(:cleared, now, remark: remark), decision }
}

// Whether a request may be cleared along with others. One with no items to judge has no gaps, but
// needs a closer look.
pub fn Film.is_ready(self, screening: Screening, now: Moment) -> Bool {
  claim result == film_rules.is_ready(@items, screening, now)

  occasion = screening.request.occasion
  screening.status.needs_decision()
    and not screening.is_over(now)
    and @items.any(it => it.counts_for(occasion))
    and covers(@items, occasion)
}

pub fn Film.decline(edit self, number: Int, decision: Decision, reason: Str, now: Moment) {
  screening = @to_decide(number, :declined, now)
  if reason.is_blank() { fail calls.invalid("Tell the student why.", field: "remark") }
  @screenings[number] = Screening { ..screening.moved(:declined, now, remark: reason), decision }
}

fn Film.to_decide(self, number: Int, outcome: Status, now: Moment) -> Screening {
  screening = @upcoming(number, now)
  if screening.status is :withdrawn {
    fail calls.invalid("The student has withdrawn this request.")
  }

  if screening.status == outcome { fail calls.invalid("That has already been {outcome.name}.") }
  screening
}

fn Film.name_gaps(self, screening: Screening) -> Text {
  gaps = findings.check(@items, screening.request.occasion).filter(it => it.verdict is :gap(_))
  gaps.map(gap => Text("“{gap.details.title}”")).join(" or ")
}

fn covers(items: [Item], occasion: Occasion) -> Bool {
  claim result == film_rules.is_licensed(items, occasion)

  not items.any(it => it.falls_short(occasion))
}

// Every change to the list ends with this. It puts the screens that show the list out of date, and
// reopens each clearance to come that the list no longer supports. A new item has no permission, so
// adding one reopens them all. `cause` is the reason to give for a gap that this change makes.
fn Film.revise_list(edit self, take items: List<Item>, cause: Str, now: Moment) {
  claim identical(@items, old items) and identical(@details, old @details)
  claim @list_revision == old @list_revision + 1 and @screenings.size == old @screenings.size
  claim every i in 0..@screenings.size {
    was = old @screenings[i]
    if was.status is :cleared
        and not film_rules.has_ended(was.request.occasion, now)
        and not film_rules.is_licensed(@items, was.request.occasion) {
      @screenings[i].status is :reopened and identical(@screenings[i].request, was.request)
    } else {
      identical(@screenings[i], was)
    }
  }

  @screenings = @screenings.map(screening => rechecked(screening, @items, items, cause, now))
  @items = items
  @list_revision += 1
}

fn rechecked(
  screening: Screening,
  was: [Item],
  items: [Item],
  cause: Str,
  now: Moment,
) -> Screening {
  is_in_use = screening.status is :cleared and not screening.is_over(now)
  if is_in_use and not covers(items, screening.request.occasion) {
    screening.moved(
      :reopened,
      now,
      remark: reason_to_reopen(was, items, screening.request.occasion, cause),
    )
  } else {
    screening
  }
}

// A wrong clock or an earlier release can leave a clearance beside a gap, which the next change
// finds but didn't make.
fn reason_to_reopen(was: [Item], items: [Item], occasion: Occasion, cause: Str) -> Text {
  var older_gaps = List<Text>(), has_new_gap = false
  for number, listed in items {
    if not listed.falls_short(occasion) { continue }
    if was.get(number) is some(before) and before.falls_short(occasion) {
      older_gaps.push("“{listed.details.title}”")
    } else {
      has_new_gap = true
    }
  }

  if older_gaps.is_empty() { return cause }
  found: Text = "No permission covers {joined_to_fit(older_gaps)} for it."
  if has_new_gap { "{cause} {found}" } else { found }
}

// Each of a film's screenings keeps its reason, so that can't be much longer than an adviser's
// message. The report has the rest.
const room_for_titles = 2_000

fn joined_to_fit(titles: [Text]) -> Text {
  var left = room_for_titles, count = 0
  for title in titles {
    left -= title.char_count() + " or ".size
    if left < 0 { break }
    count += 1
  }

  named = titles[..count].join(" or ")
  if count == titles.size { named } else { "{named} or {titles.size - count} more" }
}
