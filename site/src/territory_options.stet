// Countries as the options of a field that's searched by typing.
import text_search
import widgets/combobox { Option }
import ../../share/territory { Territory }

pub fn option(territory: Territory) -> Option {
  Option { value: territory.name, label: territory.label }
}

// Names that begin with what was typed come first, so that "in" offers India before Argentina.
pub fn matching(typed: Str) -> List<Option> {
  start = text_search.fold(typed.trim())
  Territory.all
    .filter(it => text_search.contains(it.label, start))
    .sorted_by(it => not text_search.fold(it.label).starts_with(start))
    .map(option)
}

expect matching("in")[0].label == "India"
expect matching(" cote").map(it => Text(it.label)) == ["Côte d'Ivoire"]
