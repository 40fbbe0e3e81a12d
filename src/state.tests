// These tests break each rule in `State.rules` on purpose. The mutations never do, so nothing else
// would notice if a rule were weakened or removed.
import ../share/coverage { day }
import ../share/details { FilmDetails }
import ./model/findings { permission, song }
import ./permissions { scope }

// Its one song may play at French festivals in 2027.
fn low_tide() -> Film {
  licensed = song("Blue Hour", [scope([:france])])
  Film { details: FilmDetails { title: "Low Tide" }, items: [licensed] }
}

// Returns the name of the rule that refuses this edit, or "". It starts from a State in which Ann
// has Low Tide. Rita is an adviser, and so is Ann, which mustn't help her with her own film.
fn broken_rule(user_id: Str, make_edit: fn(edit State)) -> Text {
  role = if user_id == "bo" { Role.student } else { Role.adviser }
  var before = State {}
  before.films.insert("1", Private("ann", low_tide()))
  var after = copy before
  var tx = saved_state.fake_tx(user_id, day("2027-03-01").start_of_day(), role.rank())
  make_edit(edit after)
  saved_state.run_rules(before, after, edit tx)
  tx.broken_rule.map(rule => "{rule.text()}") else ""
}

// The same, for an edit of Low Tide, which is counted in its list's revision.
fn rule_against(user_id: Str, make_edit: fn(edit Film)) -> Text {
  var film = low_tide()
  make_edit(edit film)
  if film.items != low_tide().items { film.list_revision += 1 }
  broken_rule(user_id, db => db.films.put("1", Private("ann", film)))
}

test "only an adviser can set someone else's name" {
  expect broken_rule("bo", db => db.names.put("bo", "Bo")) == ""
  expect broken_rule("rita", db => db.names.put("bo", "Bo")) == ""
  expect broken_rule("bo", db => db.names.put("ann", "Ann")).contains("someone else's name")
}

test "nobody puts a film in someone else's name" {
  bos = Private("bo", emptied(low_tide()))
  expect broken_rule("bo", db => db.films.put("2", bos)) == ""
  expect broken_rule("rita", db => db.films.put("2", bos)).contains("someone else's name")
}

test "a student changes only their own films" {
  expect broken_rule("bo", db => db.films.put("1", Private("bo", low_tide()))).contains("own films")
}

test "only its student changes a film's list" {
  expect rule_against("ann", film => film.items[0].cut_on = day("2027-03-01")) == ""
  rule = "only its student"
  expect rule_against("rita", film => film.items[0].cut_on = day("2027-03-01")).contains(rule)
  expect rule_against("rita", film => film.items.push(song("Red Hour"))).contains(rule)
  expect rule_against("rita", film => film.details.title = "High Tide").contains(rule)
}

test "only an adviser records a permission, and not on their own film" {
  world = permission(scope([:worldwide]))
  expect rule_against("rita", film => film.items[0].permissions.push(world)) == ""
  rule = "only an adviser records"
  expect rule_against("ann", film => film.items[0].permissions.push(world)).contains(rule)
  expect rule_against("ann", film => film.items.push(copy film.items[0])).contains(rule)
  expect broken_rule("bo", db => db.films.put("2", Private("bo", low_tide()))).contains(rule)
  expect broken_rule("ann", db => db.films.remove("1")).contains(rule)
}

test "a permission is never carried over to a different work" {
  expect rule_against("ann", film => film.items[0].details.title = "Hit").contains("different work")
}
