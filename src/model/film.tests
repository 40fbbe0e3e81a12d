// Takes a film through random steps beside a plain model, which keeps a copy of each day's list.
import time { Date }
import ../../share/coverage { Scope, day }
import ../../share/territory { Territory }

// With so few places, days and positions, the steps often run into each other.
type Few = Int where 0 <= it <= 2
type Place = home | abroad

// It runs from `start` days after today, for `extra_days` more.
data Span { place: Place, start: Few, extra_days: Few }

type Step =
  | add_item
  | cut_item(Few)
  | permit(Few, Span)
  | correct(Few, Span)
  | withdraw(Few)
  | ask(Span)
  | clear(Few)
  | next_day

// A place, and a first and a last day, which count from the start of the test.
type Run = (Place, Int, Int)

// An item is none once it's cut, and so is a permission once it's withdrawn.
type PlainList = List<List<Run?>?>

data Model {
  today: Int = 0,
  list: PlainList = [],
  earlier_lists: List<PlainList> = [],
  screenings: List<(Run, Status)> = [],
}

fn Model.run(self, span: Span) -> Run {
  (span.place, @today + span.start, @today + span.start + span.extra_days)
}

// The positions of the items that fall short.
fn Model.gaps(self, wanted: Run) -> List<Int> {
  list = copy (@earlier_lists.get(wanted.2) else @list)
  var found = List<Int>()
  for number, entry in list {
    permissions = entry else continue
    is_covered = permissions.any(it => {
      it is some(run) and run.0 == wanted.0 and run.1 <= wanted.1 and wanted.2 <= run.2
    })

    if not is_covered { found.push(number) }
  }

  found
}

// A step that makes no sense does nothing. Only an item's first permission is ever changed.
fn Model.take_step(edit self, step: Step) {
  match step {
    :add_item => @list.push(some([]))
    :cut_item(i) => if i < @list.size { @list[i] = none }
    :permit(i, span) => @edit_permissions(i, some(@run(span)), is_new: true)
    :correct(i, span) => @edit_permissions(i, some(@run(span)))
    :withdraw(i) => @edit_permissions(i, none)
    :ask(span) => @screenings.push((@run(span), :waiting))
    :clear(i) => {
      (run, _) = copy (@screenings.get(i) else return)
      if run.2 >= @today and @gaps(run).is_empty() { @screenings[i].1 = :cleared }
    }
    :next_day => {
      @earlier_lists.push(copy @list)
      @today += 1
    }
  }

  for i in 0..@screenings.size {
    (run, status) = copy @screenings[i]
    is_unsafe = step is :add_item or not @gaps(run).is_empty()
    if status is :cleared and run.2 >= @today and is_unsafe { @screenings[i].1 = :reopened }
  }
}

fn Model.edit_permissions(edit self, i: Int, run: Run?, is_new: Bool = false) {
  if i >= @list.size { return }
  if edit @list[i] is some(permissions) {
    if is_new {
      permissions.push(run)
    } else if not permissions.is_empty() and permissions[0] is not none {
      permissions[0] = run
    }
  }
}

fn date(number: Int) -> Date {
  day("2027-03-01").plus_days(number) else panic("that's too far")
}

fn occasion(run: Run) -> Occasion {
  territory = if run.0 is :home { Territory.france } else { :japan }
  Occasion { territory, showing: :festival, first_day: date(run.1), last_day: date(run.2) }
}

fn terms(run: Run) -> Terms {
  Occasion { territory, showing, first_day, last_day } = occasion(run)
  scope = Scope { territories: [territory], showings: [showing], first_day, last_day }
  Terms { grantor: "Tern Records", scope }
}

fn evening(model: Model) -> Moment { date(model.today).start_of_day() + 20h }

fn take_step(edit film: Film, model: Model, step: Step) {
  now = evening(model)
  match step {
    :add_item => film.add_item(ItemDetails { title: "Song" }, now)
    :cut_item(i) => film.cut_item(i, now)
    :permit(i, span) => film.record_permission(i, terms(model.run(span)), now)
    :correct(i, span) => film.correct_permission(i, 0, terms(model.run(span)), now)
    :withdraw(i) => film.withdraw_permission(i, 0, now)
    :ask(span) => {
      event: Text = "Event {film.screenings.size}"
      _ = film.ask(Request { event, occasion: occasion(model.run(span)) }, now)
    }
    :clear(i) => {
      decision = Decision { adviser_id: "rita", film_title: "", list_revision: film.list_revision }
      film.clear(i, decision, "", now)
    }
    :next_day => {}
  }
}

test "each screening's status and gaps agree with a plain model, before and after it's over" (
  steps: List<Step>,
) {
  tomorrow = Span { place: :home, start: 1, extra_days: 0 }
  three_days = Span { place: :home, start: 0, extra_days: 2 }
  opening: List<Step> = [:add_item, :permit(0, three_days), :ask(tomorrow), :clear(0)]

  var film = Film { details: FilmDetails { title: "Low Tide" } }, model = Model {}
  for step in opening + steps {
    take_step(edit film, model, step) catch _ {}
    model.take_step(step)
    expect film.screenings.map(it => it.status) == model.screenings.map(it => it.1)
    for i, screening in film.screenings {
      gaps = film.findings_for(screening, evening(model)).filter(it => it.verdict is :gap(_))
      expect gaps.map(it => it.number) == model.gaps(model.screenings[i].0)
    }
  }
}

test "a film has room for 500 items and 500 screenings" {
  (model, span) = (Model {}, Span { place: :home, start: 0, extra_days: 0 })
  var film = Film { details: FilmDetails { title: "Low Tide" } }
  for step in [Step.add_item, :ask(span)] {
    for _ in 0..500 { take_step(edit film, model, step) }
    expect take_step(edit film, model, step) fails e and e.message.contains("up to 500")
  }
}
