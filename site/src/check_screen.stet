// The app's own question. As an event's details are filled in, it shows what would fall short.
import editing { Draft }
import icons { Icon }
import time { Date }
import widgets/combobox
import ../../share/coverage { Occasion, Showing }
import ../../share/territory { Territory }
import ../../src/films
import ../../src/screenings
import ./findings_list { FindingsList }
import ./layout { BackLink, Field, Shell }
import ./territory_options

// With no last day, the screening is on its first day alone.
data OccasionForm {
  territory: Text?,
  showing: Showing = :festival,
  first_day: Date,
  last_day: Date?,
}

fn OccasionForm.occasion(self) -> Occasion? {
  territory = try Territory.from_name(try @territory)
  last_day = @last_day else @first_day
  if last_day < @first_day { return none }
  Occasion { territory, showing: @showing, first_day: @first_day, last_day }
}

view CheckScreen(id: Text) at "/films/{id}/check" in Shell {
  live film = await Server.films.one(id)
  var draft = Draft<OccasionForm>.blank()

  <title>"Can I screen it there?"</title>
  <header>
    <hgroup>
      <BackLink to="/films/{id}" label={@film.details.title}/>
      <h1>"Can I screen it there?"</h1>
    </hgroup>
  </header>
  <div class="with-aside aside-first">
    <form class="card" edits={edit @draft} key={id} on.submit={}>
      <OccasionFields occasion={edit @draft}/>
    </form>
    <div class="stack">
      if @draft.value()?.occasion() is some(occasion) {
        <Answer film_id={id} occasion={occasion}/>
      } else {
        <div class="empty">
          <Icon name={icons.scan_search}/>
          <strong>"Say where and when"</strong>
          <p>"Each borrowed item is checked as you go, and nothing is sent."</p>
        </div>
      }
    </div>
  </div>
}

view OccasionFields(edit occasion: Draft<OccasionForm>) {
  var typed = ""
  live is_backward = @occasion.first_day.value() is some(first)
    and @occasion.last_day.value() is some(last)
    and last < first

  <div class="labeled">
    <label for="territory">"Country"</label>
    <combobox.SelectField
      id="territory"
      required
      mode={:auto_highlight}
      value={edit @occasion.territory}
      options={territory_options.matching(@typed)}
      on.search={@typed = value}
    />
    <small class="muted">"For a stream that's open to everyone, choose Worldwide."</small>
  </div>
  <label>
    "Kind of showing"
    <select value={edit @occasion.showing}>
      for showing in Showing.all { <option value={showing.name}>{showing.label}</option> }
    </select>
  </label>
  <div class="field-pair">
    <Field label="First day" type="date" value={edit @occasion.first_day} required/>
    <Field label="Last day, if later" type="date" value={edit @occasion.last_day}/>
  </div>
  if @is_backward {
    <small class="danger">"The last day can't be before the first."</small>
  }
}

view Answer(film_id: Text, occasion: Occasion) {
  live found = Server.screenings.try_out(film_id, occasion)

  if @found is some(findings) {
    <FindingsList findings={findings} occasion={occasion}/>
  } else {
    <p class="muted">"Checking…"</p>
  }
}
