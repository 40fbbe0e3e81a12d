// The advisers' notes on a film.
import calls
import icons { Icon }
import widgets/dialog
import widgets/relative_time { RelativeTime }
import ../../share/text_limits { NoteText }
import ../../src/notes { ListedNote, Subject }

pub view NotesPanel(film_id: Text) {
  live loaded = Server.notes.list(film_id)

  <div class="card stack notes">
    <hgroup>
      <h2><Icon name={icons.lock}/>"Negotiation notes"</h2>
      <p>"Only advisers see these."</p>
    </hgroup>
    if @loaded is some(notebook) {
      <NewNoteForm film_id={film_id} subjects={notebook.subjects}/>
      for note in notebook.notes { <NoteRow film_id={film_id} note={note}/> }
    }
  </div>
}

// An option names the work too, so it's no longer chosen if the student edits it into another.
fn option_for(subject: Subject) -> Text {
  "{subject.number}: {subject.details.title}, {subject.details.holder}"
}

view NewNoteForm(film_id: Text, subjects: List<Subject>) {
  fn add(about: Text?, text: NoteText) {
    subject = subjects.first_where(it => option_for(it) == about)
    if about is not none and subject is none { fail calls.invalid("Choose the item again.") }
    await Server.notes.add(film_id, subject, text)
  }

  <form
    on.submit={
      await add(form)
      form.reset()
    }
  >
    <div>
      <textarea
        name="text"
        aria-label="New note"
        placeholder="Who said what, and when to chase"
      ></textarea>
    </div>
    <div class="note-controls">
      <select name="about" aria-label="What the note is about">
        <option value="">"The whole film"</option>
        for subject in subjects key option_for(subject) {
          <option value={option_for(subject)}>{subject.details.title}</option>
        }
      </select>
      <button>"Add note"</button>
    </div>
  </form>
}

view NoteRow(film_id: Text, note: ListedNote) {
  fn delete() {
    if await dialog.confirm("Delete this note?", accept: "Delete", is_destructive: true) {
      await Server.notes.delete(film_id, note.id)
    }
  }

  <article class="note">
    if note.about is some(title) { <strong>{title}</strong> }
    if note.edited_into is some(title) {
      <small class="danger">"The student has since edited this item. It's now “{title}”."</small>
    }
    <p class="typed">{note.text}</p>
    <div class="row">
      <small class="muted">
        "{note.author}, " <RelativeTime at={note.written_at} is_past={true}/>
      </small>
      if note.may_delete {
        <button class="ghost icon small end" aria-label="Delete note" on.click={await delete()}>
          <Icon name={icons.trash_2}/>
        </button>
      }
    </div>
  </article>
}
