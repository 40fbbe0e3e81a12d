// The check's Country field. A draft keeps the last country that was chosen, whatever is typed over
// it, so ask `country_entry` which one the field shows.
import editing { Draft }
import unicode
import widgets/combobox
import ../../share/territory { Territory }
import ./territory_options

// How far the person has gone with the field's present text.
type Stage = typing | left | sent

// `chosen` is the name of the draft's country.
pub helper country_entry(chosen: Text?) {
  // What has been typed since a country was chosen, if anything.
  var typed = ""
  var stage = Stage.typing

  pub live shown = shown_country(chosen, @typed)
  pub live options = territory_options.matching(@typed)

  // Once it's sent, the form itself says so.
  pub live needs_warning = @stage is :left and @typed != "" and @shown is none

  pub fn enter(text: Str) { (@typed, @stage) = (text, :typing) }

  pub fn leave() {
    if @stage is :typing { @stage = :left }
  }

  pub fn send() { @stage = :sent }
}

fn shown_country(chosen: Text?, typed: Str) -> Territory? {
  country = try Territory.from_name(try chosen)
  is_shown = typed == "" or unicode.name_key(typed) == unicode.name_key(country.label)
  if is_shown { country } else { none }
}

const not_a_country = "Choose a country from the list."

pub view CountryField(edit chosen: Draft<Text?>, entry: country_entry) {
  <div class="labeled">
    <label for="territory">"Country"</label>
    <combobox.SelectField
      id="territory"
      required
      mode={:auto_highlight}
      not_an_option={not_a_country}
      value={edit @chosen}
      options={entry.options}
      on.search={entry.enter(value)}
      on.blur={entry.leave()}
    />
    if entry.needs_warning { <small class="danger" role="alert">{not_a_country}</small> }
    <small class="muted">"For a stream that's open to everyone, choose Worldwide."</small>
  </div>
}
