// What a student does about a film's screenings.
part of film

// Returns a screening that isn't over, since one that is can't be changed.
pub fn Film.upcoming(self, number: Int, now: Moment) -> Screening {
  found = @screenings.get(number) else fail calls.not_found()
  if found.is_over(now) { fail calls.invalid("That screening's dates have passed.") }
  found
}

// Returns the new screening's number.
pub fn Film.ask(edit self, request: Request, now: Moment) -> Int {
  asked = Screening { request, status: :waiting, since: now }
  if asked.is_too_late_to_ask(now) {
    fail calls.invalid("That day has already passed.", field: "first_day")
  }

  event = unicode.name_key(request.event)
  if @screenings.any(
    it => it.request.occasion == request.occasion and unicode.name_key(it.request.event) == event
  ) {
    fail calls.invalid("You've already asked about that screening. It's on the film's page.")
  }

  if @screenings.size >= max_screenings {
    fail calls.invalid("A film can have up to {max_screenings} screenings.")
  }

  @screenings.push(asked)
  @screenings.size - 1
}

pub fn Film.withdraw_screening(edit self, number: Int, now: Moment) {
  screening = @upcoming(number, now)
  if screening.status.is_off() { fail calls.invalid("That screening is already off.") }

  @screenings[number] = screening.moved(:withdrawn, now)
}

pub fn Film.ask_again(edit self, number: Int, now: Moment) {
  screening = @upcoming(number, now)
  if not screening.status.is_off() {
    fail calls.invalid("You can only ask again about a screening that was declined or withdrawn.")
  }

  if screening.is_too_late_to_ask(now) {
    fail calls.invalid("Its first day has passed. Ask afresh for the remaining days.")
  }

  @screenings[number] = screening.moved(:waiting, now)
}
