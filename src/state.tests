// These tests break each rule in `State.rules` on purpose. The mutations never do, so nothing else
// would notice if a rule were weakened or removed.
import ../share/coverage { Occasion, day, festival }
import ../share/details { FilmDetails, Request }
import ../share/status { Status }
import ./model/findings { permission, song }
import ./model/screening { Decision, Screening }
import ./permissions { scope }

fn screening(status: Status, occasion: Occasion) -> Screening {
  Screening { request: Request { event: "Shorts", occasion }, status, since: Moment.epoch() }
}

const over = 0
const cleared = 1
const covered = 2
const uncovered = 3

// Its one song may play at French festivals in 2027. The constants above name its screenings.
fn low_tide() -> Film {
  Film {
    details: FilmDetails { title: "Low Tide" },
    items: [song("Blue Hour", [scope([:france])])],
    screenings: [
      screening(:cleared, festival(:france, "2027-02-01", "2027-02-01")),
      screening(:cleared, festival(:france, "2027-02-20", "2027-06-01")),
      screening(:waiting, festival(:france, "2027-07-01", "2027-07-01")),
      screening(:waiting, festival(:japan, "2027-07-01", "2027-07-01")),
    ],
  }
}

// Clears a screening without any of `Film.clear`'s checks.
fn force_clear(edit film: Film, number: Int, list_revision: Int = 0) {
  film.screenings[number].status = :cleared
  film.screenings[number].decision = Decision {
    adviser_id: "rita",
    film_title: "Low Tide",
    list_revision,
  }
}

// Returns the name of the rule that refuses this edit, or "". It starts from a State in which Ann
// has Low Tide. Rita and Sam are advisers, and so is Ann, which mustn't help her with her own film.
fn broken_rule(user_id: Str, make_edit: fn(edit State)) -> Text {
  role = if user_id == "bo" { Role.student } else { Role.adviser }
  var before = State {}
  before.films.insert("1", Private("ann", low_tide()))
  before.notes.insert(("1", "a"), note_by("rita"))
  before.history.insert(("1", 0), listing())
  var after = copy before
  var tx = saved_state.fake_tx(user_id, day("2027-03-01").start_of_day(), role.rank())
  make_edit(edit after)
  saved_state.run_rules(before, after, edit tx)
  tx.broken_rule.map(rule => "{rule.text()}") else ""
}

// The same, for an edit of Low Tide, which is counted in its list's revision.
fn rule_against(user_id: Str, make_edit: fn(edit Film)) -> Text {
  var film = low_tide()
  make_edit(edit film)
  if film.items != low_tide().items { film.list_revision += 1 }
  broken_rule(user_id, db => db.films.put("1", Private("ann", film)))
}

test "only an adviser can set someone else's name" {
  expect broken_rule("bo", db => db.names.put("bo", "Bo")) == ""
  expect broken_rule("rita", db => db.names.put("bo", "Bo")) == ""
  expect broken_rule("bo", db => db.names.put("ann", "Ann")).contains("someone else's name")
}

fn note_by(author_id: Str) -> Private<Note> {
  Private(author_id, Note { item_number: none, text: "They want 400.", written_at: Moment.epoch() })
}

test "a note is changed only by the adviser who wrote it" {
  rule = "a note is changed only"
  expect broken_rule("rita", db => db.notes.put(("1", "b"), note_by("rita"))) == ""
  expect broken_rule("rita", db => db.notes.remove(("1", "a"))) == ""
  expect broken_rule("sam", db => db.notes.remove(("1", "a"))).contains(rule)
  expect broken_rule("sam", db => db.notes.put(("1", "b"), note_by("rita"))).contains(rule)
  for student in ["ann", "bo"] {
    expect broken_rule(student, db => db.notes.put(("1", "b"), note_by(student))).contains(rule)
  }
}

fn listing(text: Str = "Listed “Blue Hour”.") -> Private<Entry> {
  Private("ann", Entry { text, user_id: "ann", at: Moment.epoch() })
}

test "a film's history is never rewritten" {
  expect broken_rule("ann", db => db.history.put(("1", 1), listing())) == ""
  expect broken_rule("ann", db => db.history.put(("1", 0), listing(text: ""))).contains("history")
  expect broken_rule("rita", db => db.history.remove(("1", 0))).contains("history")
}

test "nobody puts a film in someone else's name" {
  bos = Private("bo", emptied(low_tide()))
  expect broken_rule("bo", db => db.films.put("2", bos)) == ""
  expect broken_rule("rita", db => db.films.put("2", bos)).contains("someone else's name")
}

test "a student changes only their own films" {
  expect broken_rule("bo", db => db.films.put("1", Private("bo", low_tide()))).contains("own films")
}

test "only its student changes a film's list" {
  expect rule_against("ann", film => film.items[0].cut_on = day("2027-03-01")) == ""
  rule = "only its student"
  expect rule_against("rita", film => film.items[0].cut_on = day("2027-03-01")).contains(rule)
  expect rule_against("rita", film => film.items.push(song("Red Hour"))).contains(rule)
  expect rule_against("rita", film => film.details.title = "High Tide").contains(rule)
  expect rule_against("rita", film => film.screenings.push(copy film.screenings[covered]))
    .contains(rule)
}

test "only an adviser records a permission, and not on their own film" {
  world = permission(scope([:worldwide]))
  expect rule_against("rita", film => film.items[0].permissions.push(world)) == ""
  rule = "only an adviser records"
  expect rule_against("ann", film => film.items[0].permissions.push(world)).contains(rule)
  expect rule_against("ann", film => film.items.push(copy film.items[0])).contains(rule)
  expect broken_rule("bo", db => db.films.put("2", Private("bo", low_tide()))).contains(rule)
  expect broken_rule("ann", db => db.films.remove("1")).contains(rule)
}

test "a permission is never carried over to a different work" {
  expect rule_against("ann", film => film.items[0].details.title = "Hit").contains("different work")
}

test "only an adviser decides, and not on their own film" {
  expect rule_against("rita", film => force_clear(edit film, covered)) == ""
  rule = "only an adviser decides"
  expect rule_against("ann", film => force_clear(edit film, covered)).contains(rule)
  expect rule_against("ann", film => film.screenings[covered].status = :declined).contains(rule)
  expect rule_against("ann", film => film.screenings[cleared].remark = "Anywhere").contains(rule)
}

test "a screening is cleared only if one permission covers each item" {
  expect rule_against("rita", film => force_clear(edit film, uncovered)).contains("cleared only if")
}

test "no screening is cleared from an outdated list" {
  rule = "outdated list"
  expect rule_against("rita", film => force_clear(edit film, covered, list_revision: -1))
    .contains(rule)
  expect rule_against("rita", film => film.list_revision = -1).contains(rule)

  var unannounced = low_tide()
  unannounced.items[0].permissions.push(permission(scope([:spain])))
  expect broken_rule("rita", db => db.films.put("1", Private("ann", unannounced))).contains(rule)
}

test "adding an item reopens the clearances to come" {
  expect rule_against("ann", film => film.items.push(song("Harbor"))).contains("adding an item")
  expect rule_against("ann", film => {
    film.items.push(song("Harbor"))
    film.screenings[cleared].status = :reopened
  }) == ""
}

test "no clearance to come outlives a permission that it needs" {
  expect rule_against("rita", film => film.items[0].permissions.clear()).contains("outlives")
}

test "a screening stays the same event, and is final once it's over" {
  rule = "the same event"
  expect rule_against("ann", film => film.screenings[covered].request.event = "Other")
    .contains(rule)
  expect rule_against("ann", film => film.screenings[over].status = :withdrawn).contains(rule)
  expect rule_against("ann", film => film.screenings.truncate(uncovered)).contains(rule)
}
