// Countries as the options of a field that's searched by typing.
import text_search
import widgets/combobox { Option }
import ../../share/territory { Territory }

pub fn option(territory: Territory) -> Option {
  Option { value: territory.name, label: territory.label }
}

// Names that begin with what was typed come first, so that "in" offers India before Argentina.
pub fn matching(typed: Str) -> List<Option> {
  start = text_search.fold(typed.trim())
  meant = nickname(start)
  Territory.all
    .filter(it => it == meant or text_search.contains(it.label, start))
    .sorted_by(it => (it != meant, not text_search.fold(it.label).starts_with(start)))
    .map(option)
}

table nickname(typed: Str) -> Territory? {
  "uk" or "britain" or "england" or "scotland" or "wales" => :united_kingdom
  "us" or "usa" => :united_states
  "uae"         => :united_arab_emirates
  "holland"     => :netherlands
  "turkey"      => :turkiye
  else          => none
}

// A permission often names the European Union. Choosing it adds each of its members, so that what's
// on record doesn't change when they do.
const union = Option { value: "european_union", label: "European Union" }

const union_members: List<Territory> = [
  :austria, :belgium, :bulgaria, :croatia, :cyprus, :czechia, :denmark, :estonia, :finland, :france,
  :germany, :greece, :hungary, :ireland, :italy, :latvia, :lithuania, :luxembourg, :malta,
  :netherlands, :poland, :portugal, :romania, :slovakia, :slovenia, :spain, :sweden,
]

pub fn matching_with_union(typed: Str) -> List<Option> {
  is_meant = not typed.is_blank() and "european union".starts_with(text_search.fold(typed.trim()))
  if is_meant { [union] + matching(typed) } else { matching(typed) }
}

// Lists each territory that the options stand for, once.
pub fn territories(chosen: [Option]) -> List<Territory> {
  has_union = chosen.has(union)
  Territory.all.filter(it => chosen.has(option(it)) or (has_union and union_members.has(it)))
}

expect matching("in")[0].label == "India"
expect matching("UK")[0].label == "United Kingdom"
expect matching(" cote").map(it => Text(it.label)) == ["Côte d'Ivoire"]
expect territories([option(:france), matching_with_union("EU")[0], option(:norway)]).size == 28
