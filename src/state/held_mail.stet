// Mail about a screening, as it's saved in the queue, or while its student is disabled.
part of state

// `number` is the screening's, and `revision` is the one at which it got that status.
pub data Notice { student_id: Text, film_id: Text, number: Int, status: Status, revision: Int = 0 }

pub Notice is Json { is_saved = true }

// Only the two methods below know the order of a key's parts. A record would say it better, but
// changing the key's type would stop an earlier release from opening the data.
type HeldMail = store.Table<(StudentId, FilmId, ScreeningNumber, Revision), Status>
type StudentId = Text
type FilmId = Text
type ScreeningNumber = Int
type Revision = Int

pub fn State.hold_mail(edit self, notice: Notice) {
  Notice { student_id, film_id, number, revision, status } = notice
  @held_mail.put((student_id, film_id, number, revision), status)
}

// Removes all that's held for a student, and returns it.
pub fn State.take_held_mail(edit self, student_id: Str) -> List<Notice> {
  var notices = List<Notice>()
  for (key, status) in @held_mail.all().under(student_id).to_list() {
    (_, film_id, number, revision) = key
    notices.push(Notice { student_id, film_id, number, revision, status })
    @held_mail.remove(key)
  }

  notices
}
