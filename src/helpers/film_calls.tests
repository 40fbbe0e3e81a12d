// The calls that a page makes about one film. Each returns the answer, or fails as it would there.
// Those that take a number look at the film afresh, and those that take a shown row send just that.
import calls { Edit, Seen }
import server/scenarios { TestClient }
import ../../share/coverage { Occasion, Scope }
import ../../share/details { FilmDetails, ItemDetails, Request, Terms }
import ../../share/status { Status }
import ../decisions
import ../desk { Desk }
import ../films
import ../history
import ../items { ShownItem, ShownPermission }
import ../notes { Subject }
import ../permissions
import ../screenings { Review, ScreeningReport }

pub fn add_film(student: TestClient, title: Str) -> Text {
  student.send(Server.films.add(FilmDetails { title }))
}

pub fn rename_film(student: TestClient, film_id: Str, title: Str) {
  saved = student.send(Server.films.one(film_id)).details
  _ = student.send(Server.films.update(film_id, Edit.of(saved, FilmDetails { ..saved, title })))
}

// The newest comes first.
pub fn history_lines(user: TestClient, film_id: Str) -> List<Text> {
  user.send(Server.history.list(film_id, none)).entries.map(it => Text(it.text))
}

// ## Items

pub fn add_item(student: TestClient, film_id: Str, title: Str) {
  student.send(Server.items.add(film_id, ItemDetails { title }))
}

pub fn shown_item(user: TestClient, film_id: Str, number: Int) -> ShownItem {
  copy user.send(Server.items.list(film_id))[number].item
}

pub fn retitle(student: TestClient, item: ShownItem, title: Str) {
  change = Edit.of(item.details, ItemDetails { ..item.details, title })
  _ = student.send(Server.items.update(item.film_id, item.number, change))
}

pub fn cut(student: TestClient, film_id: Str, number: Int = 0) {
  cut_as_seen(student, shown_item(student, film_id, number))
}

pub fn cut_as_seen(student: TestClient, item: ShownItem) {
  student.send(Server.items.cut(Seen.of(item)))
}

pub fn subject(shown: ShownItem) -> Subject {
  Subject { number: shown.number, details: shown.details }
}

// ## Permissions

pub fn permit(adviser: TestClient, film_id: Str, item_number: Int, allowed: Scope) {
  seen = Seen.of(shown_item(adviser, film_id, item_number))
  adviser.send(Server.permissions.record(seen, Terms { grantor: "Tern Records", scope: allowed }))
}

pub fn first_permission(user: TestClient, film_id: Str, item_number: Int) -> ShownPermission {
  copy user.send(Server.items.list(film_id))[item_number].permissions[0]
}

pub fn rescope(adviser: TestClient, permission: ShownPermission, allowed: Scope) {
  ShownPermission { film_id, item_number, number, terms, .. } = permission
  change = Edit.of(terms, Terms { ..terms, scope: allowed })
  _ = adviser.send(Server.permissions.correct(film_id, item_number, number, change))
}

// This also takes an agreement off one item.
pub fn withdraw_permission(adviser: TestClient, permission: ShownPermission) {
  adviser.send(Server.permissions.withdraw(Seen.of(permission)))
}

// ## Screenings

// Returns the screening's number.
pub fn request(student: TestClient, film_id: Str, event: Str, occasion: Occasion) -> Int {
  student.send(Server.screenings.ask(film_id, Request { event, occasion }))
}

pub fn withdraw_request(student: TestClient, film_id: Str, number: Int = 0) {
  seen = Seen.of(report(student, film_id, number).review.screening)
  student.send(Server.screenings.withdraw(seen))
}

pub fn ask_again(student: TestClient, film_id: Str) {
  student.send(Server.screenings.ask_again(Seen.of(report(student, film_id).review.screening)))
}

pub fn report(user: TestClient, film_id: Str, number: Int = 0) -> ScreeningReport {
  user.send(Server.screenings.one(film_id, number))
}

pub fn statuses(user: TestClient, film_id: Str) -> List<Status> {
  user.send(Server.screenings.list(film_id)).sorted_by(it => it.number).map(it => it.status)
}

pub fn gaps(user: TestClient, film_id: Str) -> List<Text> {
  found = report(user, film_id).findings.filter(it => it.verdict is :gap(_))
  found.map(it => Text(it.details.title))
}

// ## Decisions

pub fn send_clear(adviser: TestClient, film_id: Str, number: Int = 0) {
  adviser.send(Server.decisions.clear(Seen.of(report(adviser, film_id, number: number).review), ""))
}

pub fn send_decline(adviser: TestClient, film_id: Str, reason: Str) {
  adviser.send(Server.decisions.decline(Seen.of(report(adviser, film_id).review), reason))
}

pub fn desk_of(adviser: TestClient) -> Desk {
  adviser.send(Server.desk.overview()) else panic("an adviser has a desk")
}

// What "Clear all that are ready" would list.
pub fn ready_requests(adviser: TestClient) -> List<Review> {
  desk_of(adviser).entries.filter_map(it => copy it.ready)
}
