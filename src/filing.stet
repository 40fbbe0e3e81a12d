// Saves a film that a mutation has changed.
import server/private_rows { Private }
import ./access { OpenFilm }
import ./state { State }

pub fn save(edit db: State, open: OpenFilm) {
  db.films.put(open.id, Private(open.student_id, open.film))
}
