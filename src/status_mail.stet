// Mails a student when one of their screenings is cleared, declined or reopened. Without this, they
// might show a film on the strength of a clearance that has since been taken back.
import error
import smtp
import server/backend { Tx }
import server/jobs
import server/mail
import ./access { OpenFilm }
import ./mail_settings { Mailer }
import ./model/screening { Screening }
import ./roles { Role }
import ./state { database, Notice, State }

data Notices {}

Notices is jobs.Queue {
  name = "status_mail"
  Value = Notice
}

// Call this in the change that gives the screening its new status.
pub fn queue(edit tx: Tx, open: OpenFilm, number: Int) {
  Screening { status, revision, .. } = open.film.screenings[number]
  if status is :waiting | :withdrawn { return }  // The student did that themselves.

  notice = Notice { student_id: open.student_id, film_id: open.id, number, status, revision }
  Notices {}.add(edit tx, open.student_id, notice)
}

// Call this in the change that enables someone.
pub fn release_held(edit db: State, edit tx: Tx, student_id: Str) {
  for notice in db.take_held_mail(student_id) { Notices {}.add(edit tx, student_id, notice) }
}

// Runs until the server stops. `account_mail.send_links` logs what's wrong with the settings.
pub fn send_queued() {
  (mailer, site_url) = (mail_settings.mailer(), mail_settings.site_url()) catch _ { return }

  // `send` ends the tries, once the news is out of date.
  options = jobs.Options { give_up: :not_ever }
  Notices {}.run(
    database,
    :one_peer,
    job => send(mailer, site_url, job.value),
    finish,
    options: options,
  )
}

type Outcome = sent | out_of_date | student_disabled

// A student who was disabled at the try may have been enabled since, too soon to release this.
fn finish(edit db: State, edit tx: Tx, notice: Notice, outcome: Outcome) {
  if outcome is not :student_disabled { return }
  db.hold_mail(notice)
  if not access.is_disabled(tx.members, notice.student_id) {
    release_held(edit db, edit tx, notice.student_id)
  }
}

fn send(mailer: Mailer, site_url: Href, notice: Notice) -> Outcome {
  Notice { student_id, film_id, number, status, revision } = notice
  student = database.members().get(student_id) else return :out_of_date
  open = access.read_film(database.state(), student_id, Role.student.rank(), film_id)
    else return :out_of_date
  screening = open.film.screenings.get(number) else return :out_of_date

  // Mail can be held up and tried again in any order, and a late "Cleared" would mislead.
  is_latest = screening.status == status and screening.revision == revision
  if not is_latest or screening.is_over(Clock.now()) { return :out_of_date }
  if student.disabled { return :student_disabled }

  address = smtp.Address.parse_international(student.name)
    else fail jobs.give_up(error.other("a student's address can't be read"))
  link: Href = "{site_url}/films/{film_id}/screenings/{number}"
  subject: Text = "{status.label}: {open.film.details.title} at {screening.request.event}"
  message = smtp.Mail {
    sender: smtp.Mailbox { name: "", address: mailer.sender },
    to: [smtp.Mailbox { name: "", address }],
    subject: subject.words().list().join(" "),  // A header can't have a line break.
    text: "{summary(screening)}\n\nSee where it stands now:\n{link}\n",
  }

  with mail.Transport = mailer.relay { jobs.require_sent(mail.try_send("", message)) }
  :sent
}

fn summary(screening: Screening) -> Text {
  event = screening.request.event
  news: Text = match screening.status {
    :reopened => "Your film is no longer cleared for {event}, and needs a new decision."
    else => "The rights adviser has {screening.status.name} your screening at {event}."
  }

  "{news}\n\n{screening.remark}".trim()
}
