// These tests break each rule in `State.rules` on purpose. The mutations never do, so nothing else
// would notice if a rule were weakened or removed.
import ../share/details { FilmDetails }

fn new_film(title: Str) -> Film { Film { details: FilmDetails { title } } }

// Returns the name of the rule that refuses this edit, starting from a State in which Ann has a
// film. Rita is the adviser.
fn broken_rule(user_id: Str, make_edit: fn(edit State)) -> Text? {
  role = if user_id == "rita" { Role.adviser } else { Role.student }
  var before = State {}
  before.films.insert("1", Private("ann", new_film("Low Tide")))
  var after = copy before, tx = saved_state.fake_tx(user_id, Moment.epoch(), role.rank())
  make_edit(edit after)
  saved_state.run_rules(before, after, edit tx)
  tx.broken_rule.map(rule => "{rule.text()}")
}

test "only an adviser can set someone else's name" {
  expect broken_rule(each("ann", "rita"), db => db.names.put("ann", "Ann")) is none
  expect broken_rule("bo", db => db.names.put("ann", "Ann")) is not none
}

test "nobody puts a film in someone else's name" {
  anns = Private("ann", new_film("Salt"))
  expect broken_rule("ann", db => db.films.put("2", anns)) is none
  expect broken_rule(each("bo", "rita"), db => db.films.put("2", anns)) is not none
}

test "a student changes only their own films" {
  expect broken_rule("ann", db => db.films.put("1", Private("ann", new_film("Salt")))) is none
  taken = Private(each("ann", "bo"), new_film("Salt"))
  expect broken_rule("bo", db => db.films.put("1", taken)) is not none
}
