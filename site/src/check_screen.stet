// The app's own question. As an event's details are filled in, it shows what would fall short.
import calls
import editing { Draft }
import icons { Icon }
import router
import time { Date }
import ../../share/coverage { Occasion, Showing }
import ../../share/details { Request }
import ../../share/territory { Territory }
import ../../share/text_limits { Name, Remark }
import ../../src/films
import ../../src/screenings
import ./country_field { CountryField, country_entry }
import ./findings_list { FindingsList }
import ./layout { BackLink, Field, LongField, Shell }
import ./wording

// With no last day, the screening is on its first day alone.
data RequestForm {
  territory: Text?,
  showing: Showing = :festival,
  first_day: Date,
  last_day: Date?,
  event: Name,
  message: Remark = "",
}

// Returns none until the form says where and when, whatever the rest of it holds.
fn occasion_in(draft: Draft<RequestForm>, country: Territory?) -> Occasion? {
  territory = try country
  first_day = try draft.first_day.value()
  last_day = if draft.last_day.text().is_blank() { first_day } else { try draft.last_day.value() }
  if last_day < first_day { return none }
  Occasion { territory, showing: try draft.showing.value(), first_day, last_day }
}

view CheckScreen(id: Text) at "/films/{id}/check" in Shell {
  live film = await Server.films.one(id)
  var draft = Draft<RequestForm>.blank()
  live country = country_entry(@draft.territory.value())

  fn ask(filled: RequestForm) {
    occasion = occasion_in(@draft, @country.shown)
      else fail calls.invalid("Check the country and the dates.")
    request = Request { event: filled.event, occasion, message: filled.message }
    number = await Server.screenings.ask(id, request)
    router.replace("/films/{id}/screenings/{number}")
  }

  <title>"Can I screen it there?"</title>
  <header>
    <hgroup>
      <BackLink to="/films/{id}" label={@film.details.title}/>
      <h1>"Can I screen it there?"</h1>
    </hgroup>
  </header>
  <div class="with-aside aside-first">
    <form
      class="card"
      edits={edit @draft}
      key={id}
      on.submit={
        @country.send()
        await ask(form)
      }
    >
      <CountryField chosen={edit @draft.territory} entry={@country}/>
      <KindAndDays occasion={edit @draft}/>
      if @film.side is :student {
        <hr/>
        <Field label="Event" value={edit @draft.event} required autocomplete="off"/>
        <LongField label="Message to the adviser (optional)" value={edit @draft.message}/>
        <button class="primary">"Ask for clearance"</button>
        <small class="muted">"You can ask even if something falls short."</small>
      }
    </form>
    <div class="stack">
      if occasion_in(@draft, @country.shown) is some(occasion) {
        <Answer film_id={id} occasion={occasion}/>
      } else {
        <div class="empty">
          <Icon name={icons.scan_search}/>
          <strong>"Say where and when"</strong>
          <p>"Each borrowed item is checked as you go, without troubling anyone."</p>
        </div>
      }
    </div>
  </div>
}

view KindAndDays(edit occasion: Draft<RequestForm>) {
  live is_backward = @occasion.first_day.value() is some(first)
    and @occasion.last_day.value() is some(last)
    and last < first

  <label>
    "Kind of showing"
    <select value={edit @occasion.showing}>
      for showing in Showing.all { <option value={showing.name}>{showing.label}</option> }
    </select>
  </label>
  <div class="field-pair">
    <Field label="First day" type="date" value={edit @occasion.first_day} required/>
    <Field label="Last day, if later" type="date" value={edit @occasion.last_day}/>
  </div>
  if @is_backward {
    <small class="danger">"The last day can't be before the first."</small>
  }
}

view Answer(film_id: Text, occasion: Occasion) {
  live found = Server.screenings.try_out(film_id, occasion)

  // A date that's half typed reads as blank, so this says which days the answer is for.
  <p class="muted">{wording.occasion(occasion)}</p>
  if @found is some(findings) {
    <FindingsList findings={findings} occasion={occasion}/>
  } else {
    <p class="muted">"Checking…"</p>
  }
}
