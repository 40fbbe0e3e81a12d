import ../src/helpers/samples { day, festival }

// Festivals in France and Spain, through June.
fn june() -> Scope {
  Scope {
    territories: [:france, :spain],
    showings: [:festival],
    first_day: day("2027-06-01"),
    last_day: day("2027-06-30"),
  }
}

test "a permission's first and last days both count" {
  expect june().covers(festival(:spain, "2027-06-01", "2027-06-30"))
  expect june().shortfalls(festival(:spain, "2027-05-31", "2027-06-30")) == [:starts_late]
  expect june().shortfalls(festival(:spain, "2027-06-30", "2027-07-01")) == [:ends_early]
}

test "every way of falling short is named" {
  stream = Occasion { ..festival(:japan, "2027-01-01", "2027-12-31"), showing: :online }
  expect june().shortfalls(stream) == [:territory, :showing, :starts_late, :ends_early]
}

test "a permission with no last day never ends" {
  expect Scope { ..june(), last_day: none }.covers(festival(:france, "2027-06-01", "9999-12-31"))
}

test "worldwide includes every country, but no list of countries is worldwide" {
  everywhere = festival(:worldwide, "2027-06-10", "2027-06-10")
  world = Scope { ..june(), territories: [:worldwide] }
  expect Territory.all.all(territory => world.covers(Occasion { ..everywhere, territory }))

  countries = Scope { ..june(), territories: Territory.all.filter(it => it is not :worldwide) }
  expect countries.shortfalls(everywhere) == [:territory]
}

test "a screening is covered just when each of its days is, over a new year" {
  days = day("2027-12-29").through(day("2028-01-03"))
  spans = days.flat_map(first => days.filter(last => first <= last).map(last => (first, last)))
  for (from, until) in spans {
    scope = Scope { ..june(), first_day: from, last_day: until }
    for (first_day, last_day) in spans {
      occasion = Occasion { territory: :france, showing: :festival, first_day, last_day }
      is_licensed = first_day.through(last_day).all(it => from.through(until).has(it))
      expect scope.covers(occasion) == is_licensed
    }
  }
}
