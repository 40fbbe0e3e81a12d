// These tests break each rule in `State.rules` on purpose. The mutations never do, so nothing else
// would notice if a rule were weakened or removed.
import ../share/coverage { Occasion }
import ../share/details { FilmDetails, ItemDetails, Request, Terms }
import ../share/status { Status }
import ./helpers/samples { day, festival, permission, scope, song, tern_terms }
import ./model/agreement { Amendment }
import ./model/calendar { Stamp }
import ./model/item { AgreementTag, EarlierDetails, EarlierTerms, Item, Permission }
import ./model/screening { Decision, Screening }

fn screening(status: Status, occasion: Occasion) -> Screening {
  Screening { request: Request { event: "Shorts", occasion }, status, since: Moment.epoch() }
}

// It's the evening of 1 March in France, and already 2 March in Japan.
const evening = day("2027-03-01").start_of_day() + 20h

const now = Stamp.at(evening)
const just_before = Stamp.at(evening - 1s)
const just_after = Stamp.at(evening + 1s)

const over = 0
const cleared = 1
const covered = 2
const uncovered = 3

// Its one song may play at French festivals in 2027. The constants above name its screenings.
fn low_tide() -> Film {
  Film {
    details: FilmDetails { title: "Low Tide" },
    items: [song("Blue Hour", [scope([:france])])],
    screenings: [
      screening(:cleared, festival(:france, "2027-02-01", "2027-02-01")),
      screening(:cleared, festival(:france, "2027-02-20", "2027-06-01")),
      screening(:waiting, festival(:france, "2027-07-01", "2027-07-01")),
      screening(:waiting, festival(:japan, "2027-07-01", "2027-07-01")),
    ],
  }
}

fn tern() -> Agreement { Agreement { name: "Tern 2027", terms: tern_terms() } }

const tern_tag = AgreementTag { id: "tern", name: "Tern 2027" }

// Clears a screening without any of `Film.clear`'s checks.
fn force_clear(edit film: Film, number: Int, list_revision: Int = 0) {
  film.screenings[number].status = :cleared
  film.screenings[number].decision = Decision("rita", "Low Tide", list_revision, "Rita", "Ann")
}

// Returns the name of the rule that refuses this edit, or "". It starts from a State in which Ann
// has the film. Rita and Sam are advisers, and so is Ann, which mustn't help her with her own film.
fn broken_rule(user_id: Str, make_edit: fn(edit State), start: Film = low_tide()) -> Text {
  var before = State {}
  before.names.insert("ann", "Ann")
  before.names.insert("rita", "Rita")
  before.films.insert("1", Private("ann", start))
  before.notes.insert(("1", "a"), note_by("rita"))
  before.history.insert(("1", 0), listing())
  before.agreements.insert("tern", tern())
  before.agreements.insert("gull", Agreement { ..tern(), name: "Gull", withdrawn_at: evening - 1h })
  rule_broken_from(before, user_id, make_edit)
}

fn rule_broken_from(before: State, user_id: Str, make_edit: fn(edit State)) -> Text {
  role = if user_id == "bo" { Role.student } else { Role.adviser }
  var after = copy before
  var tx = saved_state.fake_tx(user_id, evening, role.rank())
  make_edit(edit after)
  saved_state.run_rules(before, after, edit tx)
  tx.broken_rule.map(rule => "{rule.text()}") else ""
}

// As `broken_rule`, for an edit of the film, which is counted in its list's revision.
fn rule_against(user_id: Str, make_edit: fn(edit Film), start: Film = low_tide()) -> Text {
  var film = copy start
  make_edit(edit film)
  if film.items != start.items { film.list_revision += 1 }
  broken_rule(user_id, db => db.films.put("1", Private("ann", film)), start: start)
}

fn new_song(title: Str) -> Item { Item { ..song(title), listed_on: now } }

fn new_permission() -> Permission {
  Permission { ..permission(scope([:worldwide])), recorded_on: now }
}

test "only an adviser can set someone else's name" {
  expect broken_rule("bo", db => db.names.put("bo", "Bo")) == ""
  expect broken_rule("rita", db => db.names.put("bo", "Bo")) == ""
  expect broken_rule("bo", db => db.names.put("ann", "Amy")).contains("someone else's name")
}

fn note_by(author_id: Str, text: NoteText = "They want 400.") -> Private<Note> {
  Private(author_id, Note { item_number: none, text, written_at: Moment.epoch() })
}

test "a note is changed only by the adviser who wrote it" {
  rule = "a note is changed only"
  expect broken_rule("rita", db => db.notes.put(("1", "b"), note_by("rita"))) == ""
  expect broken_rule("rita", db => db.notes.remove(("1", "a"))) == ""
  expect broken_rule("sam", db => db.notes.remove(("1", "a"))).contains(rule)
  expect broken_rule("sam", db => db.notes.put(("1", "b"), note_by("rita"))).contains(rule)
  for student in ["ann", "bo"] {
    expect broken_rule(student, db => db.notes.put(("1", "b"), note_by(student))).contains(rule)
  }
}

test "a note is never edited, even by its author" {
  rewritten = note_by("rita", text: "They want 40.")
  expect broken_rule("rita", db => db.notes.put(("1", "a"), rewritten)).contains("never edited")
}

test "a note leaves no trace in another table" {
  expect broken_rule("rita", db => {
    each(db.notes.put(("1", "b"), note_by("rita")), db.notes.remove(("1", "a")))
    each(
      db.history.put(("1", 1), listing(text: "Wrote a note.")),
      db.films.put("1", Private("ann", Film { ..low_tide(), list_revision: 1 })),
      db.names.put("rita", "Rita (1 note)"),
      db.hold_mail(Notice { student_id: "ann", film_id: "1", number: 0, status: :cleared }),
      db.agreements.put("tern", Agreement { ..tern(), revision: 1 }),
    )
  }).contains("no trace")
}

fn listing(text: Str = "Listed “Blue Hour”.") -> Private<Entry> {
  Private("ann", Entry { text, user_id: "ann", at: Moment.epoch() })
}

test "a film's history is never rewritten" {
  expect broken_rule("ann", db => db.history.put(("1", 1), listing())) == ""
  expect broken_rule("ann", db => db.history.put(("1", 0), listing(text: ""))).contains("history")
  expect broken_rule("rita", db => db.history.remove(("1", 0))).contains("history")
}

test "nobody puts a film in someone else's name" {
  bos = Private("bo", emptied(low_tide()))
  expect broken_rule("bo", db => db.films.put("2", bos)) == ""
  expect broken_rule("rita", db => db.films.put("2", bos)).contains("someone else's name")
}

test "a student changes only their own films" {
  expect broken_rule("bo", db => db.films.put("1", Private("bo", low_tide()))).contains("own films")
}

test "a film stays with its student, and nobody else deletes it" {
  (rule, empty) = ("stays with its student", emptied(low_tide()))
  expect broken_rule("rita", db => db.films.put("1", Private("rita", low_tide()))).contains(rule)
  expect broken_rule("ann", db => db.films.remove("1"), start: empty) == ""
  expect broken_rule("rita", db => db.films.remove("1"), start: empty).contains(rule)
}

test "only its student changes a film's list" {
  expect rule_against("ann", film => film.items[0].cut_on = now) == ""
  rule = "only its student"
  expect rule_against("rita", film => film.items[0].cut_on = now).contains(rule)
  expect rule_against("rita", film => film.items.push(song("Red Hour"))).contains(rule)
  expect rule_against("rita", film => film.details.title = "High Tide").contains(rule)
  expect rule_against("rita", film => film.screenings.push(copy film.screenings[covered]))
    .contains(rule)
}

test "only an adviser records a permission, and not on their own film" {
  world = new_permission()
  expect rule_against("rita", film => film.items[0].permissions.push(world)) == ""
  rule = "only an adviser records"
  expect rule_against("ann", film => film.items[0].permissions.push(world)).contains(rule)
  expect rule_against("ann", film => film.items.push(copy film.items[0])).contains(rule)
  expect broken_rule("bo", db => db.films.put("2", Private("bo", low_tide()))).contains(rule)
  expect broken_rule("ann", db => db.films.remove("1")).contains(rule)
}

test "a permission is never carried over to a different work" {
  expect rule_against("ann", film => film.items[0].details.title = "Hit").contains("different work")
}

test "only an adviser decides, and not on their own film" {
  expect rule_against("rita", film => force_clear(edit film, covered)) == ""
  rule = "only an adviser decides"
  expect rule_against("ann", film => force_clear(edit film, covered)).contains(rule)
  expect rule_against("ann", film => film.screenings[covered].status = :declined).contains(rule)
  expect rule_against("ann", film => film.screenings[cleared].remark = "Anywhere").contains(rule)
}

test "a screening is cleared only if one permission covers each item" {
  expect rule_against("rita", film => force_clear(edit film, uncovered)).contains("cleared only if")

  // The run began on 20 February, and Harbor never had a permission.
  for (cut_on, has_played) in [("2027-02-20", false), ("2027-02-21", true)] {
    var start = low_tide()
    start.screenings[cleared].status = :waiting
    start.items.push(Item { ..song("Harbor"), cut_on: :on(day(cut_on)) })
    rule = rule_against("rita", film => force_clear(edit film, cleared), start: start)
    expect if has_played { rule.contains("cleared only if") } else { rule == "" }
  }
}

test "no screening is cleared from an outdated list" {
  rule = "outdated list"
  expect rule_against("rita", film => force_clear(edit film, covered, list_revision: -1))
    .contains(rule)
  expect rule_against("rita", film => film.list_revision = -1).contains(rule)

  var unannounced = low_tide()
  unannounced.items[0].permissions.push(permission(scope([:spain])))
  expect broken_rule("rita", db => db.films.put("1", Private("ann", unannounced))).contains(rule)
}

test "adding an item reopens the clearances to come" {
  expect rule_against("ann", film => film.items.push(song("Harbor"))).contains("adding an item")
  expect rule_against("ann", film => {
    film.items.push(new_song("Harbor"))
    film.screenings[cleared].status = :reopened
  }) == ""
}

test "an item that comes back, or becomes another work, counts as added" {
  // Its permission covers the clearance, so no other rule about clearances would object.
  var start = low_tide()
  start.items[0].cut_on = just_before
  expect rule_against("ann", film => film.items[0].cut_on = none, start: start)
    .contains("adding an item")

  start.items.push(new_song("Harbor"))
  expect rule_against("ann", film => film.items[1].details.title = "Docks", start: start)
    .contains("adding an item")
}

test "a clearance is reopened only by a new item or a gap" {
  rule = "reopened only by"
  expect rule_against("rita", film => {
    film.items[0].permissions[0].withdrawn_on = now
    film.screenings[cleared].status = :reopened
  }) == ""

  expect rule_against("ann", film => {
    film.items[0].cut_on = now
    film.screenings[cleared].status = :reopened
  }).contains(rule)

  expect rule_against("rita", film => film.screenings[uncovered].status = :reopened).contains(rule)
}

test "no clearance to come outlives a permission that it needs" {
  expect rule_against("rita", film => film.items[0].permissions.clear()).contains("outlives")
}

test "a screening stays the same event, and is final once it's over" {
  rule = "the same event"
  expect rule_against("ann", film => film.screenings[covered].request.event = "Other")
    .contains(rule)
  expect rule_against("ann", film => film.screenings[over].status = :withdrawn).contains(rule)
  expect rule_against("ann", film => film.screenings.truncate(uncovered)).contains(rule)

  var start = low_tide()
  start.screenings[covered].request.occasion = festival(:france, "2027-03-01", "2027-03-01")
  start.screenings[uncovered].request.occasion = festival(:japan, "2027-03-01", "2027-03-01")
  expect rule_against("ann", film => film.screenings[covered].status = :withdrawn, start: start)
    == ""
  expect rule_against("ann", film => film.screenings[uncovered].status = :withdrawn, start: start)
    .contains(rule)
}

// Low Tide with nothing cleared that's still to come. It also lists Harbor, which has no
// permission, and Dropped, which was cut and has a permission that was corrected and withdrawn.
fn lived_in() -> Film {
  var film = low_tide(), cut = song("Dropped", [scope([:japan])])
  film.screenings[cleared].status = :withdrawn
  cut.cut_on = :on(day("2027-01-20"))
  cut.permissions[0].withdrawn_on = :on(day("2027-01-15"))
  cut.permissions[0].earlier = [
    EarlierTerms { terms: new_permission().terms, corrected_on: :on(day("2027-01-10")) },
  ]

  film.items.append([song("Harbor"), cut])
  film
}

const blue_hour = 0
const harbor = 1
const dropped = 2

fn is_rewriting(user_id: Str, make_edit: fn(edit Film)) -> Bool {
  rule = rule_against(user_id, make_edit, start: lived_in())
  expect rule == "" or rule.contains("backdated or rewritten")
  rule != ""
}

test "whatever happens to a list is dated when it happens" {
  date = each(just_before, now, just_after, Stamp.on(day("2027-03-01")))
  is_wrong = date != now
  expect is_rewriting("ann", film => film.items.push(Item { ..song("New"), listed_on: date }))
    == is_wrong
  expect is_rewriting("ann", film => film.items[harbor].cut_on = date) == is_wrong
  expect is_rewriting("rita", film => {
    film.items[harbor].permissions.push(Permission { ..new_permission(), recorded_on: date })
  }) == is_wrong

  expect is_rewriting("rita", film => film.items[blue_hour].permissions[0].withdrawn_on = date)
    == is_wrong
  expect is_rewriting("rita", film => {
    edit corrected = film.items[blue_hour].permissions[0]
    corrected.earlier.push(EarlierTerms { terms: corrected.terms, corrected_on: date })
    corrected.terms.grantor = "Gull Music"
  }) == is_wrong
}

test "no correction makes a film too large to use, but a full one can be licensed afresh" {
  var large = lived_in()
  wordy = Terms { ..new_permission().terms, conditions: "🎬".repeat(2_000) }
  is_full = each(false, true)
  large.items[dropped].permissions[0].earlier = List.filled(
    if is_full { 3_900 } else { 3_800 },
    EarlierTerms { terms: wordy, corrected_on: just_before },
  )

  rule = rule_against("rita", film => {
    film.items[blue_hour].permissions[0] =
      film.items[blue_hour].permissions[0].amended(:correct(wordy), evening)
  }, start: large)

  expect rule == if is_full { "no correction makes a film too large to use" } else { "" }
  expect rule_against("rita", film => {
    film.items[blue_hour].permissions[0].withdrawn_on = now
    film.items[harbor].permissions.push(new_permission())
  }, start: large) == ""
}

test "an item's record is never rewritten" {
  expect is_rewriting(each("ann", "rita"), film => film.items[harbor].listed_on = now)
  expect is_rewriting("ann", film => film.items[dropped].cut_on = now)
  expect is_rewriting("ann", film => film.items[dropped].cut_on = none)
  expect is_rewriting("ann", film => film.items.push(Item {
    ..new_song("New"),
    cut_on: just_before,
  }))

  expect is_rewriting("ann", film => {
    made_up = EarlierDetails { details: ItemDetails { title: "Old" }, edited_on: just_after }
    film.items.push(Item { ..new_song("New"), earlier: [made_up] })
  })
}

test "a permission's record is never rewritten" {
  expect is_rewriting("rita", film => film.items[blue_hour].permissions[0].recorded_on = now)
  expect is_rewriting("rita", film => film.items[blue_hour].permissions[0].terms.grantor = "Gull")
  expect is_rewriting("rita", film => film.items[blue_hour].permissions.clear())
  expect is_rewriting("rita", film => film.items[dropped].permissions[0].agreement = tern_tag)
  expect is_rewriting("rita", film => film.items[dropped].permissions[0].withdrawn_on = none)
  expect is_rewriting("rita", film => film.items[dropped].permissions[0].earlier.clear())
  expect is_rewriting("rita", film => {
    edit corrected = film.items[dropped].permissions[0]
    corrected.earlier.push(EarlierTerms { terms: corrected.terms, corrected_on: now })
    corrected.earlier[each(0, 1)].terms.grantor = "Gull Music"
  })

  expect is_rewriting("rita", film => {
    film.items[harbor].permissions.push(Permission {
      ..new_permission(),
      withdrawn_on: just_before,
    })
  })

  expect is_rewriting("rita", film => {
    earlier = copy film.items[dropped].permissions[0].earlier
    film.items[harbor].permissions.push(Permission { ..new_permission(), earlier })
  })
}

// Renames Harbor, and keeps an earlier title if it's given one.
fn rule_against_renaming(start: Film, kept: Text? = none, edited_on: Stamp = now) -> Text {
  rule_against("ann", start: start, make_edit: film => {
    film.items[harbor].details.title = "Docks"
    if kept is some(title) {
      film.items[harbor].earlier.push(EarlierDetails { details: ItemDetails { title }, edited_on })
    }
  })
}

test "a past screening keeps its items' wording" {
  rule = "its items' wording"
  expect rule_against_renaming(lived_in(), kept: "Harbor") == ""
  expect rule_against_renaming(lived_in()).contains(rule)
  expect rule_against_renaming(lived_in(), kept: "Pier").contains(rule)
  expect rule_against_renaming(lived_in(), kept: "Harbor", edited_on: just_before).contains(rule)

  // The screening that's over was on the 1st of February, in France.
  midnight = day("2027-02-01").start_of_day() + 23h
  for (date, is_shown) in [
    (Stamp.on(day("2027-02-01")), true),
    (Stamp.on(day("2027-02-02")), false),
    (Stamp.at(midnight - 1s), true),
    (Stamp.at(midnight), false),
  ] {
    var listed = lived_in(), edited = lived_in()
    listed.items[harbor].listed_on = date
    edited.items[harbor].earlier = [
      EarlierDetails { details: ItemDetails { title: "Pier" }, edited_on: date },
    ]

    expect rule_against_renaming(listed).contains(rule) == is_shown
    expect rule_against_renaming(edited).contains(rule) == is_shown
    expect rule_against("ann", film => film.items[harbor].earlier.clear(), start: edited)
      .contains(rule)
  }
}

test "an item that has played isn't edited during the run" {
  // The run began on 20 February.
  for status in [Status.waiting, :reopened, :declined, :withdrawn] {
    for (listed_on, has_played) in [("2027-02-28", true), ("2027-03-01", false)] {
      var start = lived_in()
      start.screenings[cleared].status = status
      start.items[harbor].listed_on = :on(day(listed_on))
      rule = rule_against_renaming(start, kept: "Harbor")
      expect if has_played and status is not :withdrawn {
        rule.contains("has played")
      } else {
        rule == ""
      }
    }
  }
}

test "no screening is asked for after its first day" {
  (late, prompt) =
    (festival(:france, "2027-02-28", "2027-03-05"), festival(:france, "2027-03-01", "2027-03-05"))
  expect rule_against("ann", film => film.screenings.push(screening(:waiting, prompt))) == ""
  expect rule_against("ann", film => film.screenings.push(screening(:waiting, late)))
    .contains("after its first day")
  in_japan = Occasion { ..prompt, territory: :japan }
  expect rule_against("ann", film => film.screenings.push(screening(:waiting, in_japan)))
    .contains("after its first day")
}

test "nor is one asked about again after its first day" {
  var start = low_tide()
  start.screenings[cleared].status = each(Status.withdrawn, Status.declined)
  expect rule_against("ann", film => film.screenings[cleared].status = :waiting, start: start)
    .contains("after its first day")
}

test "only its student withdraws or renews a request" {
  rule = "withdraws or renews"
  for (from, to) in [
    (Status.waiting, Status.withdrawn),
    (Status.cleared, Status.withdrawn),
    (Status.withdrawn, Status.waiting),
    (Status.declined, Status.waiting),
  ] {
    var start = low_tide()
    start.screenings[covered].status = from
    expect rule_against("ann", film => film.screenings[covered].status = to, start: start) == ""
    expect rule_against("rita", film => film.screenings[covered].status = to, start: start)
      .contains(rule)
  }

  var withdrawn = low_tide()
  withdrawn.screenings[covered].status = :withdrawn
  expect rule_against("rita", film => force_clear(edit film, covered), start: withdrawn)
    .contains(rule)
}

test "a decision names its own adviser, the student and the film's title" {
  rule = "names its own adviser"
  expect rule_against("sam", film => force_clear(edit film, covered)).contains(rule)
  expect rule_against("rita", film => film.screenings[covered].status = :declined).contains(rule)
  for (adviser_name, student_name) in [("Sam", "Ann"), ("Rita", "Someone Else")] {
    expect rule_against("rita", film => {
      force_clear(edit film, covered)
      film.screenings[covered].decision =
        Decision("rita", "Low Tide", 0, adviser_name, student_name)
    }).contains(rule)
  }

  renamed = Film { ..low_tide(), details: FilmDetails { title: "Ebb" } }
  expect rule_against("rita", film => force_clear(edit film, covered), start: renamed)
    .contains(rule)
}

test "only an adviser records or changes an agreement" {
  (id, row) = each(
    ("auk", Agreement { ..tern(), name: "Auk" }),
    ("tern", Agreement { ..tern(), revision: 1 }),
  )
  expect broken_rule("rita", db => db.agreements.put(id, row)) == ""
  expect broken_rule("bo", db => db.agreements.put(id, row)).contains("changes an agreement")
}

test "an agreement keeps its name, counts its changes, and is final once withdrawn" {
  expect broken_rule(
    "rita",
    db => each(
      db.agreements.put("tern", Agreement { ..tern(), name: "Auk", revision: 1 }),
      db.agreements.put("tern", Agreement { ..tern(), terms: tern_terms(last_day: "") }),
      db.agreements.put("gull", Agreement { ..tern(), name: "Gull", revision: 1 }),
      db.agreements.remove("tern"),
      db.agreements.remove("gull"),
    ),
  ).contains("keeps its name")
}

test "every item that has an agreement has its present terms" {
  rule = "has its present terms"
  applied = Permission { terms: tern_terms(), recorded_on: now, agreement: tern_tag }
  expect rule_against("rita", film => film.items[0].permissions.push(applied)) == ""
  for wrong in [
    Permission { ..applied, terms: tern_terms(last_day: "") },
    Permission { ..applied, agreement: AgreementTag { id: "tern", name: "Auk" } },
    Permission { ..applied, agreement: AgreementTag { id: "gull", name: "Gull" } },
    Permission { ..applied, agreement: AgreementTag { id: "auk", name: "Auk" } },
  ] {
    expect rule_against("rita", film => film.items[0].permissions.push(wrong)).contains(rule)
  }

  // A film that's left behind, even if its item is cut.
  var start = lived_in()
  start.items[each(harbor, dropped)].permissions.push(applied)
  changed = tern().amended(each(Amendment.withdraw, :correct(tern_terms(last_day: ""))), evening)
  expect broken_rule("rita", db => db.agreements.put("tern", changed), start: start).contains(rule)
}

// Ann's film has 8 records. This gives her a second, so that she has `total` in all.
fn rule_against_growth(total: Int, user_id: Str, make_edit: fn(edit State)) -> Text {
  var start = State {}
  start.films.insert("1", Private("ann", lived_in()))
  filler = Film { ..emptied(low_tide()), items: List.filled(total - 9, song("Filler")) }
  start.films.insert("2", Private("ann", filler))
  rule_broken_from(start, user_id, make_edit)
}

fn revise(edit db: State, make_edit: fn(edit Film)) {
  var film = lived_in()
  make_edit(edit film)
  film.list_revision += 1
  db.films.put("1", Private("ann", film))
}

test "a student's films hold up to 2,000 records, however those are added" {
  total = each(1_999, 2_000)
  rule = rule_against_growth(total, "ann", db => match each(0..4) {
    0 => db.films.put("3", Private("ann", emptied(low_tide())))
    1 => revise(edit db, film => film.items.push(new_song("New")))
    2 => revise(edit db, film => film.screenings.push(copy film.screenings[covered]))
    else => revise(edit db, film => {
      edit edited = film.items[harbor]
      edited.earlier.push(EarlierDetails { details: edited.details, edited_on: now })
      edited.details.title = "Docks"
    })
  })

  expect if total < 2_000 { rule == "" } else { rule.contains("allowance") }
}

test "a student who has no room holds up nobody else, and can still cut and withdraw" {
  total = each(2_000, 2_500)
  expect rule_against_growth(total, "bo", db => {
    db.films.put("3", Private("bo", emptied(low_tide())))
  }) == ""

  expect rule_against_growth(total, "rita", db => {
    revise(edit db, film => film.items[harbor].permissions.push(new_permission()))
  }) == ""

  expect rule_against_growth(total, "ann", db => revise(edit db, film => {
    film.items[harbor].cut_on = now
    film.screenings[covered].status = :withdrawn
  })) == ""
}
