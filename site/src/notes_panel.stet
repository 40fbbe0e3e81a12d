// The advisers' notes on a film.
import icons { Icon }
import widgets/dialog
import widgets/relative_time { RelativeTime }
import ../../src/notes { ListedNote, Subject }

pub view NotesPanel(film_id: Text) {
  live loaded = Server.notes.list(film_id)

  <div class="card stack notes">
    <hgroup>
      <h2><Icon name={icons.lock}/>"Negotiation notes"</h2>
      <p>"Only advisers see these."</p>
    </hgroup>
    if @loaded is some(notebook) {
      <NewNoteForm film_id={film_id} subjects={notebook.subjects}/>
      for note in notebook.notes { <NoteRow film_id={film_id} note={note}/> }
    }
  </div>
}

view NewNoteForm(film_id: Text, subjects: List<Subject>) {
  <form
    on.submit={
      await Server.notes.add(film_id, form)
      form.reset()
    }
  >
    <div>
      <textarea
        name="text"
        aria-label="New note"
        placeholder="Who said what, and when to chase"
      ></textarea>
    </div>
    <div class="note-controls">
      <select name="item_number" aria-label="What the note is about">
        <option value="">"The whole film"</option>
        for subject in subjects { <option value="{subject.number}">{subject.title}</option> }
      </select>
      <button>"Add note"</button>
    </div>
  </form>
}

view NoteRow(film_id: Text, note: ListedNote) {
  fn delete() {
    if await dialog.confirm("Delete this note?", accept: "Delete", is_destructive: true) {
      await Server.notes.delete(film_id, note.id)
    }
  }

  <article class="note">
    if note.about is some(title) { <strong>{title}</strong> }
    <p class="typed">{note.text}</p>
    <div class="row">
      <small class="muted">
        "{note.author}, " <RelativeTime at={note.written_at} is_past={true}/>
      </small>
      if note.may_delete {
        <button class="ghost icon small end" aria-label="Delete note" on.click={await delete()}>
          <Icon name={icons.trash_2}/>
        </button>
      }
    </div>
  </article>
}
