// How much one student may save.
part of state

// The desk reads everyone's films at once, so one student mustn't be able to swamp it. This leaves
// room for a film that has reached all of its own limits.
const max_records_per_student = 2_000

// A change that adds nothing always fits, so a student who has no room can still cut and withdraw.
fn fits_allowance(after: State, old_row: Private<Film>?, new_row: Private<Film>?) -> Bool {
  row = new_row else return true
  if old_row is some(was) and inside(row).record_count() <= inside(was).record_count() {
    return true
  }

  own_films = after.films.all_with_key(it => it.student, row.owner)
  own_films.map(it => inside(it.value()).record_count()).sum() <= max_records_per_student
}
