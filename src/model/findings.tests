import ../../share/coverage { Scope, Shortfall }
import ../helpers/samples { day, festival, scope, song }

// Returns how each permission falls short of a French festival, or none if the item is covered.
fn misses(item: Item) -> List<List<Shortfall>>? {
  match check([item], festival(:france, "2027-06-10", "2027-06-20"))[0].verdict {
    :covered(_, _) => none
    :gap(found) => found.map(miss => copy miss.shortfalls)
  }
}

test "an item with no permission is a gap" { expect misses(song("Blue Hour")) == some([]) }

test "one good permission is enough, whatever the others say" {
  expect misses(song("Blue Hour", [scope([:spain]), scope([:france]), scope([:japan])])) is none
}

test "the country from one permission and the kind from another don't add up" {
  halves = [scope([:france], showings: [:online]), scope([:spain], showings: [:festival])]
  expect misses(song("Blue Hour", halves)) == some([[:showing], [:territory]])
}

test "two permissions that meet in the middle of the dates don't add up" {
  until = Scope { ..scope([:france]), last_day: day("2027-06-15") }
  from = Scope { ..scope([:france]), first_day: day("2027-06-15") }
  expect misses(song("Blue Hour", [until, from])) == some([[:ends_early], [:starts_late]])
}

test "a withdrawn permission and a cut item don't count" {
  var withdrawn = song("Blue Hour", [scope([:france])])
  withdrawn.permissions[0].withdrawn_on = :on(day("2027-02-01"))
  expect misses(withdrawn) == some([])

  cut = Item { ..song("Red Hour"), cut_on: :on(day("2027-02-01")) }
  found = check([cut, withdrawn], festival(:france, "2027-06-10", "2027-06-20"))
  expect found.map(it => it.number) == [1]
}

test "a covered item names the latest permission that's in force and covers it" {
  scopes = [scope([:france]), scope([:france, :spain]), scope([:worldwide]), scope([:japan])]
  var item = song("Blue Hour", scopes)
  item.permissions[2].withdrawn_on = :on(day("2027-02-01"))
  found = check([item], festival(:france, "2027-06-10", "2027-06-20"))
  expect found[0].verdict is :covered(terms, none) and terms.scope == scopes[1]
}
