// How much one student may save.
part of state

// The desk reads everyone's films at once, so one student mustn't be able to swamp it. This leaves
// room for a film that has reached all of its own limits.
const max_records_per_student = 2_000

fn keep_allowance_rules(before: State, after: State, edit tx: saved_state.Tx) {
  // No mutation tests this one, so it has a message, and refuses with 409.
  has_room = after.films.all_changes(before.films, (_, was, row) => fits_allowance(after, was, row))
  tx.guard_rule(
    "a student's films stay within their allowance",
    has_room,
    message: "You've used up your allowance of films, items and screenings, so that can't be saved.",
  )
}

// A change that adds nothing always fits, so a student who has no room can still cut and withdraw.
fn fits_allowance(after: State, old_row: Private<Film>?, new_row: Private<Film>?) -> Bool {
  row = new_row else return true
  if old_row is some(was) and inside(row).record_count() <= inside(was).record_count() {
    return true
  }

  own_films = after.films.all_with_key(it => it.student, row.owner)
  own_films.map(it => inside(it.value()).record_count()).sum() <= max_records_per_student
}
