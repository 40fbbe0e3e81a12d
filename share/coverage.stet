// Whether one permission covers one screening, and if not, how it falls short.
import time { Date }
import ./territory { Territory }

pub table Showing | label: Str {
  festival        | "Festival"
  online          | "Online"
  cinema          | "Cinema release"
  broadcast       | "Television"
  educational     | "Educational"
  gallery         | "Gallery"
}

// Where, how and when a film would be shown. Both days count.
pub data Occasion { territory: Territory, showing: Showing, first_day: Date, last_day: Date }
  where first_day <= last_day, "The last day can't be before the first."

pub type Territories = List<Territory>
  where 1 <= it.size <= 300, "Choose at least one country, or Worldwide."

pub type Showings = List<Showing> where 1 <= it.size <= 20, "Tick at least one kind of showing."

// What a permission allows. Both days count, and with no last day it never ends.
pub data Scope { territories: Territories, showings: Showings, first_day: Date, last_day: Date? }
  where last_day is not some(last) or first_day <= last, "The last day can't be before the first."

pub type Shortfall = territory | showing | starts_late | ends_early

// Lists each way in which this falls short of the occasion.
pub fn Scope.shortfalls(self, occasion: Occasion) -> List<Shortfall> {
  claim result.has(:territory) == not @includes(occasion.territory)
  claim result.has(:showing) == not @showings.has(occasion.showing)
  claim result.has(:starts_late) == (occasion.first_day < @first_day)
  claim result.has(:ends_early) == (@last_day is some(last) and last < occasion.last_day)
  claim result.is_empty() == @covers(occasion)

  var found = List<Shortfall>()
  if not @includes(occasion.territory) { found.push(:territory) }
  if not @showings.has(occasion.showing) { found.push(:showing) }
  if occasion.first_day < @first_day { found.push(:starts_late) }
  if not @lasts_until(occasion.last_day) { found.push(:ends_early) }
  found
}

pub fn Scope.covers(self, occasion: Occasion) -> Bool {
  claim result
    == ((@territories.has(occasion.territory) or @territories.has(:worldwide))
      and @showings.has(occasion.showing)
      and @first_day <= occasion.first_day
      and (@last_day is not some(last) or occasion.last_day <= last))

  @includes(occasion.territory)
    and @showings.has(occasion.showing)
    and @first_day <= occasion.first_day
    and @lasts_until(occasion.last_day)
}

// No list of countries includes the whole world.
fn Scope.includes(self, territory: Territory) -> Bool {
  claim result == (@territories.has(territory) or @territories.has(:worldwide))

  @territories.any(listed => listed == territory or listed is :worldwide)
}

fn Scope.lasts_until(self, day: Date) -> Bool { @last_day is not some(last) or day <= last }

// A covered screening has no day on which the permission hasn't begun, or has run out.
pub proof fn no_day_is_unlicensed(scope: Scope, occasion: Occasion, day: Date) {
  claim if scope.covers(occasion) and occasion.first_day <= day <= occasion.last_day {
    not (day < scope.first_day) and not (scope.last_day is some(last) and last < day)
  }
}
