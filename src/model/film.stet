// A student's film, with all that a clearance depends on. It's saved as one row, so a rule can
// judge a change by comparing the film before and after.
part listing
part requests
part clearing

import calls
import unicode
import ../../share/coverage { Occasion }
import ../../share/details { FilmDetails, ItemDetails, Request, Terms }
import ../../share/status { Status }
import ../../share/verdicts { Finding, gap_titles }
import ./agreement { Amendment }
import ./calendar { today }
import ./film_rules
import ./findings
import ./item { AgreementTag, EarlierDetails, Item, Permission }
import ./room
import ./screening { Decision, Screening }

// Nothing is ever taken out of a film's lists, so a position in one serves as an id.
pub data Film {
  details: FilmDetails,
  items: List<Item> = [],
  list_revision: Int = 0,  // This goes up with each change to an item or a permission.
  screenings: List<Screening> = [],
}

// Each change rewrites the film's whole row, so one student mustn't be able to make it huge.
const max_items = 500
const max_screenings = 500
const max_earlier_details = 500

pub fn Film.is_empty(self) -> Bool { @items.is_empty() and @screenings.is_empty() }

pub fn Film.has_agreement(self, id: Str) -> Bool { @items.any(it => it.has_agreement(id)) }

// The id of each agreement that has ever been applied in the film.
pub fn Film.agreement_ids(self) -> List<Text> {
  claim every id: Text { not @has_agreement(id) or result.has(id) }

  @items.flat_map(it => it.permissions.filter_map(permission => permission.agreement?.id))
}

// Counts the film itself, and each piece of bounded text that its student has added to it.
pub fn Film.record_count(self) -> Int {
  1 + @items.size + @screenings.size + @items.sum(it => it.earlier.size)
}

// A screening that's over is judged by the record as of its last day, whatever has changed since.
pub fn Film.findings_for(self, screening: Screening, now: Moment) -> List<Finding> {
  occasion = screening.request.occasion
  if not screening.is_over(now) { return findings.check(@items, occasion) }
  findings.check(item.as_on(@items, occasion.last_day, occasion.territory), occasion)
}
