// The app's own question. As an event's details are filled in, it shows what would fall short.
import calls
import editing { Draft }
import icons { Icon }
import router
import time { Date }
import unicode
import widgets/combobox
import ../../share/coverage { Occasion, Showing }
import ../../share/details { Request }
import ../../share/territory { Territory }
import ../../share/text_limits { Name, Remark }
import ../../src/films
import ../../src/screenings
import ./findings_list { FindingsList }
import ./layout { BackLink, Field, LongField, Shell }
import ./territory_options
import ./wording

// With no last day, the screening is on its first day alone.
data RequestForm {
  territory: Text?,
  showing: Showing = :festival,
  first_day: Date,
  last_day: Date?,
  event: Name,
  message: Remark = "",
}

// `typed` is what has been typed in the field since a country was chosen, if anything. The draft
// keeps that country until another is chosen, whatever the field says.
fn territory_in(draft: Draft<RequestForm>, typed: Str) -> Territory? {
  chosen = try Territory.from_name(try draft.territory.value())
  if typed == "" or unicode.name_key(typed) == unicode.name_key(chosen.label) {
    chosen
  } else {
    none
  }
}

// Returns none until the form says where and when, whatever the rest of it holds.
fn occasion_in(draft: Draft<RequestForm>, typed: Str) -> Occasion? {
  territory = try territory_in(draft, typed)
  first_day = try draft.first_day.value()
  last_day = if draft.last_day.text().is_blank() { first_day } else { try draft.last_day.value() }
  if last_day < first_day { return none }
  Occasion { territory, showing: try draft.showing.value(), first_day, last_day }
}

view CheckScreen(id: Text) at "/films/{id}/check" in Shell {
  live film = await Server.films.one(id)
  var draft = Draft<RequestForm>.blank()
  var typed = ""

  fn ask(filled: RequestForm) {
    occasion =
      occasion_in(@draft, @typed) else fail calls.invalid("Check the country and the dates.")
    request = Request { event: filled.event, occasion, message: filled.message }
    number = await Server.screenings.ask(id, request)
    router.replace("/films/{id}/screenings/{number}")
  }

  <title>"Can I screen it there?"</title>
  <header>
    <hgroup>
      <BackLink to="/films/{id}" label={@film.details.title}/>
      <h1>"Can I screen it there?"</h1>
    </hgroup>
  </header>
  <div class="with-aside aside-first">
    <form class="card" edits={edit @draft} key={id} on.submit={await ask(form)}>
      <OccasionFields occasion={edit @draft} typed={edit @typed}/>
      if @film.side is :student {
        <hr/>
        <Field label="Event" value={edit @draft.event} required autocomplete="off"/>
        <LongField label="Message to the adviser (optional)" value={edit @draft.message}/>
        <button class="primary">"Ask for clearance"</button>
        <small class="muted">"You can ask even if something falls short."</small>
      }
    </form>
    <div class="stack">
      if occasion_in(@draft, @typed) is some(occasion) {
        <Answer film_id={id} occasion={occasion}/>
      } else {
        <div class="empty">
          <Icon name={icons.scan_search}/>
          <strong>"Say where and when"</strong>
          <p>"Each borrowed item is checked as you go, without troubling anyone."</p>
        </div>
      }
    </div>
  </div>
}

const not_a_country = "Choose a country from the list."

view OccasionFields(edit occasion: Draft<RequestForm>, edit typed: Text) {
  var has_left_country = false
  live is_unlisted = @has_left_country and @typed != "" and territory_in(@occasion, @typed) is none
  live is_backward = @occasion.first_day.value() is some(first)
    and @occasion.last_day.value() is some(last)
    and last < first

  <div class="labeled">
    <label for="territory">"Country"</label>
    <combobox.SelectField
      id="territory"
      required
      mode={:auto_highlight}
      not_an_option={not_a_country}
      value={edit @occasion.territory}
      options={territory_options.matching(@typed)}
      on.search={(@typed, @has_left_country) = (value, false)}
      on.blur={@has_left_country = true}
    />
    if @is_unlisted {
      <small class="danger unlisted" role="alert">{not_a_country}</small>
    }
    <small class="muted">"For a stream that's open to everyone, choose Worldwide."</small>
  </div>
  <label>
    "Kind of showing"
    <select value={edit @occasion.showing}>
      for showing in Showing.all { <option value={showing.name}>{showing.label}</option> }
    </select>
  </label>
  <div class="field-pair">
    <Field label="First day" type="date" value={edit @occasion.first_day} required/>
    <Field label="Last day, if later" type="date" value={edit @occasion.last_day}/>
  </div>
  if @is_backward {
    <small class="danger">"The last day can't be before the first."</small>
  }
}

view Answer(film_id: Text, occasion: Occasion) {
  live found = Server.screenings.try_out(film_id, occasion)

  // A date that's half typed reads as blank, so this says which days the answer is for.
  <p class="muted">{wording.occasion(occasion)}</p>
  if @found is some(findings) {
    <FindingsList findings={findings} occasion={occasion}/>
  } else {
    <p class="muted">"Checking…"</p>
  }
}
