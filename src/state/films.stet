// Films and their history, as they're saved.
part of state

// A line of a film's history.
pub data Entry { text: Text, user_id: Text, at: Moment }

// `last_day` is that of a film's last screening, so that the desk can skip earlier years' films.
// `agreement` has the id of each one that has ever been applied in the film.
pub data FilmIndexes {
  student: store.Index<Text>,
  last_day: store.Index<Date>,
  agreement: store.Index<Text>,
}

pub FilmIndexes is store.Indexes<Text, Private<Film>> {
  fn add_keys(edit self, _id: Text, stored: Private<Film>) {
    claim every id: Text { not inside(stored).has_agreement(id) or @agreement.has(id) }

    @student.add(stored.owner)
    days = stored.read_for_index(@last_day).screenings.map(it => it.request.occasion.last_day)
    if days.max() is some(day) { @last_day.add(day) }
    ids = stored.read_for_index(@agreement).agreement_ids()
    for done, id in ids {
      invariant every i in 0..done { @agreement.has(ids[i]) }

      @agreement.add(id)
    }
  }
}

// This is for claims. Code gets a film from access.stet.
pub spec fn State.film(self, id: Str) -> Film? {
  stored = try @films.row(id)
  stored.read(private_rows.read_as(stored.owner))
}

// Tests each film that changed. One counts as empty before it's added and after it's removed.
fn all_film_changes(
  before: State,
  after: State,
  tx: saved_state.Tx,
  rule: fn(Change) -> Bool,
) -> Bool {
  after.films.all_changes(before.films, (_, old_row, new_row) => match (old_row, new_row) {
    (some(was), some(row)) => rule(change(after, tx, was.owner, inside(was), inside(row)))
    (none, some(row)) => rule(change(after, tx, row.owner, emptied(inside(row)), inside(row)))
    (some(was), none) => rule(change(after, tx, was.owner, inside(was), emptied(inside(was))))
    (none, none) => true
  })
}

fn change(
  db: State,
  tx: saved_state.Tx,
  student_id: Str,
  take before: Film,
  take after: Film,
) -> Change {
  Change {
    before,
    after,
    now: tx.now,
    people: People {
      user_id: tx.user_id,
      user_name: db.names.get(tx.user_id) else "",
      student_name: db.names.get(student_id) else "",
    },
    is_by_student: tx.user_id == student_id,
    is_by_adviser: tx.user_id != student_id and tx.role >= Role.adviser.rank(),
  }
}

fn inside(stored: Private<Film>) -> Film {
  stored.read(private_rows.read_as(stored.owner)) else panic("its owner can read it")
}

fn emptied(film: Film) -> Film { Film { ..film, items: [], screenings: [] } }
