// Lays a screening against each of a film's items, and says what falls short.
import ../../share/coverage { Occasion, Shortfall }
import ../../share/details { ItemDetails, Terms }
import ./item { Item }

// A permission that doesn't cover the screening, and why not.
pub data Miss { terms: Terms, shortfalls: List<Shortfall> }

// A gap has each of the item's permissions that's in force, so it's empty if there are none.
pub type Verdict = covered(Terms) | gap(List<Miss>)

pub data Finding { key number: Int, details: ItemDetails, verdict: Verdict }

// Gives a finding for each item that's in the film.
pub fn check(items: [Item], occasion: Occasion) -> List<Finding> {
  // No item is left out, and each is a gap just when none of its permissions covers the screening.
  claim every i in 0..items.size {
    items[i].cut_on is not none or result.any(found => found.number == i)
  }

  claim every found in result { is_true_of(found, items, occasion) }

  var findings = List<Finding>()
  for number, item in items {
    if item.is_in_film() {
      findings.push(Finding { number, details: item.details, verdict: judge(item, occasion) })
    }
  }

  findings
}

spec fn is_true_of(found: Finding, items: [Item], occasion: Occasion) -> Bool {
  items.get(found.number) is some(item)
    and item.cut_on is none
    and found.details == item.details
    and (found.verdict is :gap(_)) == every permission in item.permissions {
      permission.withdrawn_on is not none or not permission.terms.scope.covers(occasion)
    }
}

fn judge(item: Item, occasion: Occasion) -> Verdict {
  in_force = item.permissions.filter(permission => permission.is_in_force())
  if in_force.last_where(it => it.terms.scope.covers(occasion)) is some(covering) {
    return :covered(covering.terms)
  }

  :gap(in_force.map(it => Miss {
    terms: it.terms,
    shortfalls: it.terms.scope.shortfalls(occasion),
  }))
}
