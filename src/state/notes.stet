// The advisers' notes, as they're saved.
part of state

// An adviser's note on a film, or on one of its items. The student may edit that into another work,
// so `item_details` is what it said at the time. The first releases didn't save that.
pub data Note {
  item_number: Int?,
  item_details: ItemDetails? = none,
  text: NoteText,
  written_at: Moment,
}

pub type Notes = store.Table<(Text, Text), Private<Note>>

// Even a count of the notes is secret, so this is the only way to read their table, and main.stet
// says who may call it.
pub fn State.secret_notes(self) -> read Notes { @notes }

pub fn State.add_note(edit self, key: (Text, Text), take note: Private<Note>) {
  @notes.insert(key, note)
}

pub fn State.remove_note(edit self, key: (Text, Text)) { @notes.remove(key) }

// This is for the proofs in privacy.stet.
pub fn State.replace_notes(edit self, take notes: Notes) { @notes = notes }

fn keep_note_rules(before: State, after: State, edit tx: saved_state.Tx) {
  // A new table won't compile until it's listed here, so that `no_trace` can't miss it.
  State { names, films, notes, history, agreements, held_mail } = after
  is_adviser = tx.role >= Role.adviser.rank()

  own_notes = notes.all_changes(before.notes, ((film_id, _), old_row, new_row) => {
    is_adviser
      and films.get(film_id)?.owner != tx.user_id
      and (old_row is not some(was) or was.owner == tx.user_id)
      and (new_row is not some(is_now) or is_now.owner == tx.user_id)
  })

  kept_own_notes = tx.keeps_rule("a note is changed only by the adviser who wrote it", own_notes)
  proved require kept_own_notes

  same_notes = notes.all_changes(before.notes, (_, was, row) => was is none or row is none)
  kept_same_notes = tx.keeps_rule("a note is never edited", same_notes)
  proved require kept_same_notes

  no_trace = notes.all_changes(before.notes, (_, _, _) => {
    names.all_changes(before.names, (_, _, _) => false)
      and films.all_changes(before.films, (_, _, _) => false)
      and history.all_changes(before.history, (_, _, _) => false)
      and agreements.all_changes(before.agreements, (_, _, _) => false)
      and held_mail.all_changes(before.held_mail, (_, _, _) => false)
  })

  kept_no_trace = tx.keeps_rule("a note leaves no trace in another table", no_trace)
  proved require kept_no_trace
}
