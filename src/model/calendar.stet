// A screening's days go by its own country's clock, so there's no "today" without a place.
import time { Date }
import ../../share/territory { Territory }

pub fn today(now: Moment, territory: Territory) -> Date { time.date(now + territory.utc_offset) }

expect "{today(time.parse("2027-03-02T14:59:59Z") else never, :japan)}" == "2027-03-02"
expect "{today(time.parse("2027-03-02T15:00:00Z") else never, :japan)}" == "2027-03-03"
expect "{today(time.parse("2027-03-02T11:59:59Z") else never, :worldwide)}" == "2027-03-01"
expect "{today(time.parse("2027-03-02T12:00:00Z") else never, :worldwide)}" == "2027-03-02"

// When something happened to a film's list. The first releases saved just the day, which counts as
// that day in every country.
pub type Stamp = at(Moment) | on(Date)

pub fn Stamp.day_in(self, territory: Territory) -> Date {
  match self {
    :at(moment) => today(moment, territory)
    :on(day) => day
  }
}
