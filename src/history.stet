// Who did what to a film, and when. Its student and the advisers see the same history.
import server/backend { User }
import ./access
import ./account
import ./state { State }

pub data ListedEntry { text: Text, name: Text, at: Moment }

// `next` is what to pass as `before` for the following page, if there is one.
pub data HistoryPage { entries: List<ListedEntry>, next: Text? }

const page_size = 50

// The newest entry comes first.
export query list(user: User, db: State, film_id: Text, before: Text?) -> HistoryPage {
  page = access.read_history(db, user, film_id, before else "", page_size)
  entries = page.items.map(entry => ListedEntry {
    text: entry.text,
    name: account.name_of(db, entry.user_id),
    at: entry.at,
  })

  HistoryPage { entries, next: page.next }
}
