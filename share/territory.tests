import time
import tzdata

// No day ends later than Worldwide's, which the desk relies on to find what's still to come.
test "every offset is one that a clock on Earth could have" {
  expect Territory.worldwide.utc_offset == -12h
  expect Territory.all.all(it => -12h <= it.utc_offset <= 14h)
}

test "a country goes by the zone that's furthest behind, at the time of year when it is" {
  new_year = time.parse("2027-01-01T00:00:00Z") else never
  zones: List<(Territory, Text)> = [
    (:japan, "Asia/Tokyo"),
    (:france, "Europe/Paris"),
    (:united_states, "Pacific/Honolulu"),
    (:australia, "Australia/Perth"),
    (:chile, "Pacific/Easter"),
    (:french_polynesia, "Pacific/Tahiti"),
    (:guam, "Pacific/Guam"),
    (:kiribati, "Pacific/Tarawa"),
    (:nepal, "Asia/Kathmandu"),
    (:portugal, "Atlantic/Azores"),
    (:russia, "Europe/Kaliningrad"),
    (:spain, "Atlantic/Canary"),
  ]

  for (territory, name) in zones {
    zone = tzdata.load(name) else panic("there's no such zone")
    offsets = List.filled_by(365, days => 1s * zone.offset_at(new_year + 24h * days).seconds)
    expect territory.utc_offset == offsets.min()
  }
}
