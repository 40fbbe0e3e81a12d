// Clearing and declining a screening.
part of film

pub fn Film.clear(edit self, number: Int, decision: Decision, remark: Str, now: Moment) {
  // The rules would all hold if nothing were ever cleared, so this claims exactly when it works.
  claim succeeds
    == (old @screenings.get(number) is some(asked)
      and asked.status is :waiting | :reopened | :declined
      and not film_rules.has_ended(asked.request.occasion, now)
      and film_rules.is_licensed(old @items, asked.request.occasion))
  claim if succeeds { @screenings[number].status is :cleared }

  screening = @to_decide(number, :cleared, now)
  if not covers(@items, screening.request.occasion) {
    fail calls.invalid(
      "This can't be cleared, since no one permission covers {@name_gaps(screening)}."
    )
  }

  @screenings[number] = Screening { ..screening.moved(:cleared, now, remark: remark), decision }
}

// Whether a request may be cleared along with others. One with no items to judge has no gaps, but
// needs a closer look.
pub fn Film.is_ready(self, screening: Screening, now: Moment) -> Bool {
  claim result == film_rules.is_ready(@items, screening, now)

  occasion = screening.request.occasion
  screening.status.needs_decision()
    and not screening.is_over(now)
    and @items.any(it => it.counts_for(occasion))
    and covers(@items, occasion)
}

pub fn Film.decline(edit self, number: Int, decision: Decision, reason: Str, now: Moment) {
  screening = @to_decide(number, :declined, now)
  if reason.is_blank() { fail calls.invalid("Tell the student why.", field: "remark") }
  @screenings[number] = Screening { ..screening.moved(:declined, now, remark: reason), decision }
}

fn Film.to_decide(self, number: Int, outcome: Status, now: Moment) -> Screening {
  screening = @upcoming(number, now)
  if screening.status is :withdrawn {
    fail calls.invalid("The student has withdrawn this request.")
  }

  if screening.status == outcome { fail calls.invalid("That has already been {outcome.name}.") }
  screening
}

fn Film.name_gaps(self, screening: Screening) -> Text {
  titles = gap_titles(findings.check(@items, screening.request.occasion))
  titles.map(title => Text("“{title}”")).join(" or ")
}

fn covers(items: [Item], occasion: Occasion) -> Bool {
  claim result == film_rules.is_licensed(items, occasion)

  not items.any(it => it.falls_short(occasion))
}
