// Takes a film through random steps beside a plain model, which copies the list whenever it's
// midnight somewhere.
import time { Date }
import ../../share/coverage { Scope }
import ../../share/territory { Territory }
import ../helpers/samples { day }

// With so few places, days and positions, the steps often run into each other.
type Few = Int where 0 <= it <= 2

// A place's clock is `ahead` of UTC by that many hours.
table Place | territory: Territory | ahead: Int {
  home      | :france              | 1
  east      | :japan               | 9
  west      | :united_states       | -10
}

// It runs from `start` days after today in its place, for `extra_days` more.
data Span { place: Place, start: Few, extra_days: Few }

type Step =
  | add_item
  | edit_item(Few)
  | cut_item(Few)
  | permit(Few, Span)
  | correct(Few, Few, Span)
  | withdraw(Few, Few)
  | apply(List<Few>)
  | correct_agreement(Span)
  | withdraw_agreement  // and records another in its place
  | ask(Span)
  | clear(Few)
  | decline(Few)
  | call_off(Few)
  | ask_again(Few)
  | next_day
  | next_hour
  | last_hour(Place)  // waits until it's 23:00 there

// A place, and a first and a last day, which count from the start of the test.
type Run = (Place, Int, Int)

// The model keeps an agreement's terms in one place, and not on its items.
type PlainPermission = own(Run) | under(agreement: Int) | withdrawn

data PlainItem { title: Text, permissions: List<PlainPermission> = [], is_cut: Bool = false }
type PlainList = List<PlainItem>

// An item's position and title, the latest permission that covers it with its agreement's name, and
// whether it's cut.
type Line = (Int, Text, (Terms, Text?)?, Bool)

// Only the latest agreement is in force.
data Deal { number: Int = 0, run: Run = (:home, 0, 4) }

fn Deal.tag(self) -> AgreementTag { AgreementTag { id: "{@number}", name: "Deal {@number}" } }

data Model {
  hour: Int = 12,  // in UTC, from the start of the test's first day
  steps_taken: Int = 0,
  wordings_kept: Int = 0,
  list: PlainList = [],
  at_midnight: Map<(Place, Int), PlainList> = Map(),  // by the day that ended there
  deal: Deal = Deal {},
  deal_at_midnight: Map<(Place, Int), Deal> = Map(),
  screenings: List<(Run, Status)> = [],
  reopened_on: Map<Int, Int> = Map(),  // by screening
}

fn Model.today(self, place: Place) -> Int { (@hour + place.ahead) / 24 }
fn Model.is_over(self, run: Run) -> Bool { @at_midnight.has((run.0, run.2)) }

fn Model.run(self, span: Span) -> Run {
  first = @today(span.place) + span.start
  (span.place, first, first + span.extra_days)
}

fn Model.pass_hours(edit self, count: Int) {
  for _ in 0..count {
    @hour += 1
    for place in Place.all.filter(it => (@hour + it.ahead) % 24 == 0) {
      @at_midnight[(place, @today(place) - 1)] = copy @list
      @deal_at_midnight[(place, @today(place) - 1)] = copy @deal
    }
  }
}

fn Model.new_title(self) -> Text { "Song {@steps_taken}" }

// The position and title of each item that was in the film at the end of one of the run's days.
fn Model.played(self, run: Run) -> List<(Int, Text)> {
  var found = List<(Int, Text)>()
  for day_number in run.1..=run.2 {
    list = @at_midnight.get((run.0, day_number)) else continue
    for number, listed in list {
      if not listed.is_cut { found.push((number, listed.title)) }
    }
  }

  found
}

fn Model.lines(self, wanted: Run) -> List<Line> {
  list = copy (@at_midnight.get((wanted.0, wanted.2)) else @list)
  deal = copy (@deal_at_midnight.get((wanted.0, wanted.2)) else @deal)
  played = @played(wanted)
  var found = List<Line>()
  for number, listed in list {
    if listed.is_cut and not played.any(it => it.0 == number) { continue }
    var covering: (Terms, Text?)? = none
    for permission in listed.permissions {
      (run, under): (Run, Text?) = match permission {
        :own(own) => (own, none)
        :under(agreement) if agreement == deal.number => (deal.run, deal.tag().name)
        else => continue
      }

      if run.0 == wanted.0 and run.1 <= wanted.1 and wanted.2 <= run.2 {
        covering = (terms(run), under)
      }
    }

    found.push((number, listed.title, covering, listed.is_cut))
  }

  found
}

fn Model.has_gap(self, wanted: Run) -> Bool { @lines(wanted).any(line => line.2 is none) }

fn Model.is_ready(self, i: Int) -> Bool {
  (run, status) = @screenings[i]
  is_to_decide = status is :waiting | :reopened and not @is_over(run)
  is_to_decide and not @has_gap(run) and not @lines(run).is_empty()
}

// A step that makes no sense does nothing.
fn Model.take_step(edit self, step: Step) {
  title = @new_title()
  @steps_taken += 1
  match step {
    :add_item if @list.size == 500 => return
    :add_item => @list.push(PlainItem { title })
    :edit_item(i) => @retitle(i, title)
    :cut_item(i) => if i < @list.size { @list[i].is_cut = true }
    :permit(i, span) => {
      var changed = @item_to_license(i) else return
      changed.permissions.push(:own(@run(span)))
      @list[i] = changed
    }
    :correct(i, j, span) => @replace_permission(i, j, :own(@run(span)))
    :withdraw(i, j) => @replace_permission(i, j, :withdrawn)
    :apply(numbers) => if numbers.all(i => @item_to_license(i) is not none) {
      applied = PlainPermission.under(@deal.number)
      for i in numbers {
        if not @list[i].permissions.has(applied) { @list[i].permissions.push(applied) }
      }
    }
    :correct_agreement(span) => @deal.run = @run(span)
    :withdraw_agreement => @deal.number += 1
    :ask(_) if @screenings.size == 500 => return
    :ask(span) => @screenings.push((@run(span), :waiting))
    :clear(i) => if i < @screenings.size and not @has_gap(@screenings[i].0) {
      @move(i, [:waiting, :reopened, :declined], :cleared)
    }
    :decline(i) => @move(i, [:waiting, :reopened, :cleared], :declined)
    :call_off(i) => @move(i, [:waiting, :reopened, :cleared], :withdrawn)
    :ask_again(i) => if @screenings.get(i) is some((run, _)) and @today(run.0) <= run.1 {
      @move(i, [:declined, :withdrawn], :waiting)
    }
    :next_day => @pass_hours(24)
    :next_hour => @pass_hours(1)
    :last_hour(place) => @pass_hours(23 - (@hour + place.ahead) % 24)
  }

  for i in 0..@screenings.size {
    (run, status) = copy @screenings[i]
    is_unsafe = step is :add_item or @has_gap(run)
    if status is :cleared and not @is_over(run) and is_unsafe {
      @screenings[i].1 = :reopened
      @reopened_on[i] = @today(run.0)
    }
  }
}

fn Model.cleared_through(self, i: Int) -> Date? {
  (run, status) = @screenings[i]
  reopened_on = try @reopened_on.get(i)
  if status is :reopened and @is_over(run) and run.1 < reopened_on {
    date(reopened_on - 1)
  } else {
    none
  }
}

fn Model.is_playing(self, i: Int) -> Bool {
  @screenings.any(((run, status)) => {
    not @is_over(run) and status is not :withdrawn and @played(run).any(it => it.0 == i)
  })
}

fn Model.retitle(edit self, i: Int, title: Text) {
  listed = @item(i) else return
  if not listed.permissions.is_empty() { return }
  if @is_playing(i) { return }
  is_shown_in_past = @screenings.any(((run, _)) => {
    @is_over(run) and @lines(run).any(line => line.1 == listed.title)
  })

  if is_shown_in_past {
    if @wordings_kept == 500 { return }
    @wordings_kept += 1
  }

  @list[i] = PlainItem { title }
}

fn Model.move(edit self, i: Int, from: [Status], to: Status) {
  (run, status) = copy (@screenings.get(i) else return)
  if not @is_over(run) and from.has(status) { @screenings[i].1 = to }
}

fn Model.item(self, i: Int) -> PlainItem? {
  if i < @list.size and not @list[i].is_cut { @list[i] } else { none }
}

fn Model.item_to_license(self, i: Int) -> PlainItem? {
  if @is_playing(i) { @list[i] } else { @item(i) }
}

fn Model.replace_permission(edit self, i: Int, j: Int, next: PlainPermission) {
  var changed = @item_to_license(i) else return
  match (changed.permissions.get(j) else return) {
    :own(_) => {}
    :under(agreement) if agreement == @deal.number and next is :withdrawn => {}
    else => return
  }

  changed.permissions[j] = next
  @list[i] = changed
}

fn date(number: Int) -> Date {
  day("2027-03-01").plus_days(number) else panic("that's too far")
}

fn occasion(run: Run) -> Occasion {
  territory = run.0.territory
  Occasion { territory, showing: :festival, first_day: date(run.1), last_day: date(run.2) }
}

fn terms(run: Run) -> Terms {
  Occasion { territory, showing, first_day, last_day } = occasion(run)
  scope = Scope { territories: [territory], showings: [showing], first_day, last_day }
  Terms { grantor: "Tern Records", scope }
}

fn Model.now(self) -> Moment { date(0).start_of_day() + 1h * @hour }

fn take_step(edit film: Film, model: Model, step: Step, ahead: Duration = 0s) {
  now = model.now() + ahead
  decision = Decision("rita", "", film.list_revision, "Rita", "Ann")
  match step {
    :add_item => film.add_item(ItemDetails { title: model.new_title() }, now)
    :edit_item(i) => film.edit_item(i, ItemDetails { title: model.new_title() }, now)
    :cut_item(i) => film.cut_item(i, now)
    :permit(i, span) => film.record_permission(i, terms(model.run(span)), now)
    :correct(i, j, span) => film.correct_permission(i, j, terms(model.run(span)), now)
    :withdraw(i, j) => film.withdraw_permission(i, j, now)
    :apply(numbers) => {
      _ = film.apply_agreement(
        numbers.map(i => Int(i)),
        model.deal.tag(),
        terms(model.deal.run),
        now,
      )
    }
    :correct_agreement(span) =>
      film.amend_agreement(model.deal.tag(), :correct(terms(model.run(span))), now)
    :withdraw_agreement => film.amend_agreement(model.deal.tag(), :withdraw, now)
    :ask(span) => {
      event: Text = "Event {film.screenings.size}"
      _ = film.ask(Request { event, occasion: occasion(model.run(span)) }, now)
    }
    :clear(i) => film.clear(i, decision, "", now)
    :decline(i) => film.decline(i, decision, "Too soon.", now)
    :call_off(i) => film.withdraw_screening(i, now)
    :ask_again(i) => film.ask_again(i, now)
    :next_day | :next_hour | :last_hour(_) => {}
  }
}

fn line(finding: Finding) -> Line {
  covering = if finding.verdict is :covered(named, under) {
    some((copy named, copy under))
  } else {
    none
  }

  (finding.number, finding.details.title, covering, finding.is_cut)
}

const tonight = Span { place: :home, start: 0, extra_days: 0 }

// This leaves tomorrow's screening cleared.
const opening: List<Step> = [
  :add_item,
  :permit(0, Span { place: :home, start: 0, extra_days: 2 }),
  :ask(Span { place: :home, start: 1, extra_days: 0 }),
  :clear(0),
]

// This leaves a past screening that had an item with no permission.
const later_opening: List<Step> = [:add_item, :ask(tonight), :next_day]

// This doesn't go by the rules for cutting and editing, only by what the model saw each midnight.
fn expect_nothing_hidden(film: Film, model: Model) {
  for i, screening in film.screenings {
    if screening.status is :withdrawn { continue }
    reported = film.findings_for(screening, model.now()).map(it => Text(it.details.title))
    for (_, title) in model.played(model.screenings[i].0) { expect reported.has(title) }
  }
}

fn compare_with_model(steps: [Step]) {
  var film = Film { details: FilmDetails { title: "Low Tide" } }, model = Model {}
  for step in steps {
    take_step(edit film, model, step) catch _ {}
    model.take_step(step)
    expect_nothing_hidden(film, model)
    expect film.screenings.map(it => it.status) == model.screenings.map(it => it.1)
    for i, screening in film.screenings {
      lines = film.findings_for(screening, model.now()).map(line)
      expect lines == model.lines(model.screenings[i].0)
      expect screening.cleared_through(model.now()) == model.cleared_through(i)
      expect film.is_ready(screening, model.now()) == model.is_ready(i)

      // Its letter would otherwise leave an item out.
      expect screening.status is not :cleared or lines.all(it => it.2 is not none)
    }
  }
}

test "each screening's status and findings agree with a plain model, before and after it's over" (
  steps: List<Step>,
) {
  compare_with_model(opening + steps)
  compare_with_model(opening + later_opening + steps)
}

test "a film that's full agrees with the model" {
  compare_with_model(opening + later_opening + List.filled(499, Step.add_item))
}

test "every order of edits, screenings and days agrees with the model" {
  moves: List<Step> = [:edit_item(0), :ask(tonight), :next_day]
  for order in 0..3.pow(7) {
    steps = List.filled_by(7, i => copy moves[order / 3.pow(i) % 3])
    compare_with_model([Step.add_item] + steps)
  }
}

test "whatever is done on either side of a place's midnight agrees with the model" {
  for place in Place.all {
    run = Span { place, start: 0, extra_days: 1 }
    cleared: List<Step> = [:add_item, :permit(0, run), :ask(run), :clear(0), :last_hour(place)]
    moves: List<Step> = [
      :add_item, :edit_item(1), :cut_item(0), :withdraw(0, 0), :call_off(0), :ask_again(0),
      :ask(run), :next_hour, :next_day,
    ]
    for order in 0..9.pow(4) {
      compare_with_model(cleared + List.filled_by(4, i => copy moves[order / 9.pow(i) % 9]))
    }
  }
}

test "no order of steps during a run hides a work that played" {
  run = Span { place: :home, start: 0, extra_days: 2 }
  moves: List<Step> = [
    :edit_item(0),
    :cut_item(0),
    :permit(0, run),
    :clear(0),
    :call_off(0),
    :ask_again(0),
    :next_day,
  ]
  for order in 0..7.pow(5) {
    steps = List.filled_by(5, i => copy moves[order / 7.pow(i) % 7])
    compare_with_model([Step.add_item, :ask(run)] + steps + List.filled(3, Step.next_day))
  }
}

test "every order of changes to an agreement, during a run and after it, agrees with the model" {
  run = Span { place: :home, start: 0, extra_days: 1 }
  cleared: List<Step> = [:add_item, :add_item, :apply([0, 1]), :ask(run), :clear(0), :next_day]
  moves: List<Step> = [
    :apply([0, 1]),
    :correct_agreement(tonight),
    :correct_agreement(Span { ..run, place: :east }),
    :withdraw_agreement,
    :withdraw(0, 0),
    :correct(1, 0, run),
    :cut_item(0),
    :clear(0),
    :next_day,
  ]
  for order in 0..9.pow(4) {
    compare_with_model(cleared + List.filled_by(4, i => copy moves[order / 9.pow(i) % 9]))
  }
}

test "every order of decisions, withdrawals and list changes agrees with the model" {
  moves: List<Step> = [
    :clear(0), :decline(0), :call_off(0), :ask_again(0), :add_item, :cut_item(1), :next_day,
  ]
  for order in 0..7.pow(4) {
    compare_with_model(opening + List.filled_by(4, i => copy moves[order / 7.pow(i) % 7]))
  }
}

// The positions of the items that fall short.
fn gaps_in(film: Film, screening: Screening, now: Moment) -> List<Int> {
  film.findings_for(screening, now).filter(it => it.verdict is :gap(_)).map(it => it.number)
}

// A step that's paired with true is taken while the clock is fast, which can leave a gap unnoticed.
fn check_reasons(steps: [(Step, Bool)]) {
  var film = Film { details: FilmDetails { title: "Low Tide" } }, model = Model {}
  for (step, is_fast) in steps {
    (was, now) = (copy film, model.now())
    take_step(edit film, model, step, ahead: if is_fast { 300h } else { 0s }) catch _ {}
    for i, screening in film.screenings {
      if screening.status is not :reopened or was.screenings[i].status is :reopened { continue }
      (gaps, older) = (gaps_in(film, screening, now), gaps_in(was, screening, now))
      for number, listed in film.items {
        is_named = screening.remark.contains("“{listed.details.title}”")
        if not gaps.has(number) {
          expect not is_named
        } else if older.has(number) {
          expect is_named
        }
      }

      is_behind_gap = gaps.any(it => {
        not older.has(it) and was.items.get(it)?.has_agreement(model.deal.tag().id) == true
      })

      is_amended = step is :correct_agreement(_) | :withdraw_agreement
      expect screening.remark.contains("Deal") == (is_amended and is_behind_gap)
    }

    model.take_step(step)
  }
}

// Tomorrow's screening is cleared, with one item that has its own permission and one under a deal.
fn cleared_both_ways() -> List<(Step, Bool)> {
  (opening + [Step.add_item, :apply([1]), :clear(0)]).map(it => (copy it, false))
}

test "a reason names each older gap, and no item or agreement that isn't behind a gap" (
  steps: List<(Step, Bool)>,
) {
  check_reasons(cleared_both_ways() + steps)
  check_reasons(cleared_both_ways() + [(Step.add_item, true)] + steps)
}

test "every change that follows any two under a fast clock gives a true reason" {
  wide = Span { place: :home, start: 0, extra_days: 2 }
  moves: List<Step> = [
    :add_item, :edit_item(2), :cut_item(0), :cut_item(2), :permit(0, wide), :permit(2, tonight),
    :correct(0, 0, wide), :correct(0, 0, tonight), :withdraw(0, 0), :withdraw(1, 0), :apply([0]),
    :correct_agreement(wide), :correct_agreement(tonight), :withdraw_agreement,
  ]
  for order in 0..moves.size.pow(3) {
    steps = List.filled_by(3, i => (copy moves[order / moves.size.pow(i) % moves.size], i < 2))
    check_reasons(cleared_both_ways() + steps)
  }
}

test "a reason names as many gaps as fit in a message, and counts the rest" {
  var film = Film { details: FilmDetails { title: "Low Tide" } }, model = Model {}
  for step in opening { take_step(edit film, model, step) }
  for _ in 0..12 {
    film.add_item(ItemDetails { title: "x".repeat(200) }, model.now() + 300h)
  }

  take_step(edit film, model, :permit(0, tonight))
  names = List.filled(9, Text("“{"x".repeat(200)}”")).join(" or ")
  expect film.screenings[0].remark == "No permission covers {names} or 3 more for it."
}

test "an item's earlier wording is kept only for a past screening, and a film keeps up to 500" {
  var film = Film { details: FilmDetails { title: "Low Tide" } }, model = Model {}
  for _ in 0..251 { take_step(edit film, model, :add_item) }
  for days_past in 1..=2 {
    take_step(edit film, model, :ask(tonight))
    model.pass_hours(24)
    for number in 0..250 {
      for title in ["First try", "Second try"] {
        film.edit_item(number, ItemDetails { title }, model.now())
      }
    }

    expect film.items.sum(it => it.earlier.size) == 250 * days_past
  }

  hit = ItemDetails { title: "Hit" }
  expect film.edit_item(250, hit, model.now()) fails e and e.message.contains("Cut the item")
  expect film.edit_item(0, hit, model.now()) succeeds
}

test "a film has room for 500 items and 500 screenings" {
  (model, span) = (Model {}, Span { place: :home, start: 0, extra_days: 0 })
  var film = Film { details: FilmDetails { title: "Low Tide" } }
  for step in [Step.add_item, :ask(span)] {
    for _ in 0..500 { take_step(edit film, model, step) }
    expect take_step(edit film, model, step) fails e and e.message.contains("up to 500")
  }
}

test "a permission of an item's own is corrected only while its film has room" {
  var film = Film { details: FilmDetails { title: "Low Tide" } }, model = Model {}
  for step in opening { take_step(edit film, model, step) }

  // This counts as 8,000 bytes, so 4,000 of them just fit.
  wordy = Terms { ..terms(model.run(tonight)), conditions: "🎬".repeat(1_921) }
  permission = Permission { terms: wordy, recorded_on: :at(model.now()) }
  film.items[0].permissions = List.filled(3_999, permission)
  expect film.correct_permission(0, 0, wordy, model.now()) succeeds
  expect film.correct_permission(0, 0, wordy, model.now()) fails e
    and e.message.starts_with("“Low Tide” has no room")
}
