// The advisers' notes, as they're saved.
part of state

// An adviser's note on a film, or on one of its items. The student may edit that into another work,
// so `item_details` is what it said at the time. The first releases didn't save that.
pub data Note {
  item_number: Int?,
  item_details: ItemDetails? = none,
  text: NoteText,
  written_at: Moment,
}

pub type Notes = store.Table<(Text, Text), Private<Note>>

// Even a count of the notes is secret, so this is the only way to read their table, and main.stet
// says who may call it.
pub fn State.secret_notes(self) -> read Notes { @notes }

pub fn State.add_note(edit self, key: (Text, Text), take note: Private<Note>) {
  @notes.insert(key, note)
}

pub fn State.remove_note(edit self, key: (Text, Text)) { @notes.remove(key) }

// This is for the proofs in privacy.stet.
pub fn State.replace_notes(edit self, take notes: Notes) { @notes = notes }
