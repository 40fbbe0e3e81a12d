// Films and their history, as they're saved.
part of state

// A line of a film's history.
pub data Entry { text: Text, user_id: Text, at: Moment }

// `last_day` is that of a film's last screening, so that the desk can skip earlier years' films.
// `agreement` has the id of each one that has ever been applied in the film.
pub data FilmIndexes {
  student: store.Index<Text>,
  last_day: store.Index<Date>,
  agreement: store.Index<Text>,
}

pub FilmIndexes is store.Indexes<Text, Private<Film>> {
  fn add_keys(edit self, _id: Text, stored: Private<Film>) {
    claim every id: Text { not inside(stored).has_agreement(id) or @agreement.has(id) }

    @student.add(stored.owner)
    days = stored.read_for_index(@last_day).screenings.map(it => it.request.occasion.last_day)
    if days.max() is some(day) { @last_day.add(day) }
    ids = stored.read_for_index(@agreement).agreement_ids()
    for done, id in ids {
      invariant every i in 0..done { @agreement.has(ids[i]) }

      @agreement.add(id)
    }
  }
}

// This is for claims. Code gets a film from access.stet.
pub spec fn State.film(self, id: Str) -> Film? {
  stored = try @films.row(id)
  stored.read(private_rows.read_as(stored.owner))
}

fn inside(stored: Private<Film>) -> Film {
  stored.read(private_rows.read_as(stored.owner)) else panic("its owner can read it")
}

fn keep_history_rules(before: State, after: State, edit tx: saved_state.Tx) {
  history_is_fixed = after.history.all_old_rows(before.history, _ => false)
  kept_history_is_fixed = tx.keeps_rule("a film's history is never rewritten", history_is_fixed)
  proved require kept_history_is_fixed
}

fn keep_owner_rules(before: State, after: State, edit tx: saved_state.Tx) {
  State { films, .. } = after
  is_adviser = tx.role >= Role.adviser.rank()

  in_own_name = films.all_new_values(before.films, row => row.owner, id => id == tx.user_id)
  kept_in_own_name = tx.keeps_rule("nobody puts a film in someone else's name", in_own_name)
  proved require kept_in_own_name

  only_own_films = films.all_old_rows(before.films, row => row.owner == tx.user_id or is_adviser)
  kept_only_own_films = tx.keeps_rule("a student changes only their own films", only_own_films)
  proved require kept_only_own_films

  same_student = films.all_changes(before.films, (_, old_row, new_row) => {
    old_row is not some(was) or was.owner == (new_row?.owner else tx.user_id)
  })

  kept_same_student =
    tx.keeps_rule("a film stays with its student, and nobody else deletes it", same_student)
  proved require kept_same_student
}
