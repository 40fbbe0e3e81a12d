// The advisers' notes on negotiations, which a film's student never sees. Writing one doesn't touch
// the film's row, so it leaves no trace there.
import calls
import server/backend { Tx, User }
import server/private_rows { Private }
import ../share/details { ItemDetails }
import ../share/text_limits { NoteText }
import ./access { OpenNote }
import ./account
import ./model/item { Item }
import ./state { Note, State }

pub data ListedNote {
  key id: Text,
  text: Text,
  about: Text?,        // an item's title, when the note was written
  edited_into: Text?,  // its title now, if it has been edited since
  author: Text,
  written_at: Moment,
  may_delete: Bool,
}

// An item that a new note could be about.
pub data Subject { key number: Int, details: ItemDetails }

pub data Notebook { notes: List<ListedNote>, subjects: List<Subject> }

// The newest note comes first.
export query list(user: User, db: State, film_id: Text) -> Notebook {
  items = access.film(db, user, film_id).film.items
  notes = access.read_notes(db, user, film_id).reversed().map(open => listed(db, user, open, items))
  var subjects = List<Subject>()
  for number, item in items {
    if item.is_in_film() { subjects.push(Subject { number, details: item.details }) }
  }

  Notebook { notes, subjects }
}

fn listed(db: State, user: User, open: OpenNote, items: [Item]) -> ListedNote {
  current = open.note.item_number.map(number => copy items[number].details)
  original = if open.note.item_details is none { current } else { open.note.item_details }
  ListedNote {
    id: open.id,
    text: open.note.text,
    about: original?.title,
    edited_into: if current != original { current?.title } else { none },
    author: account.name_of(db, open.author_id),
    written_at: open.note.written_at,
    may_delete: open.author_id == user.id,
  }
}

// The adviser passes the item that they saw, since its student may be changing it to another work.
export mutation add(edit db: State, edit tx: Tx, film_id: Text, about: Subject?, text: NoteText) {
  film = access.film_to_change(db, tx, film_id, :adviser).film

  // A student may delete an empty film, and that mustn't lose a note or depend on one.
  if film.is_empty() {
    fail calls.invalid("This film has no items or screenings to write about.")
  }

  if about is some(seen) and film.item(seen.number).details != seen.details {
    fail calls.invalid("The student has just edited that item. Look at it, and choose again.")
  }

  note = Note { item_number: about?.number, item_details: about?.details, text, written_at: tx.now }
  db.add_note((film_id, tx.new_id()), Private(tx.user_id, note))
}

// A note never changes, so its id is enough to say which was meant.
export mutation delete(edit db: State, edit tx: Tx, film_id: Text, id: Text) {
  access.check_may_delete_note(db, tx, film_id, id)
  db.remove_note((film_id, id))
}
