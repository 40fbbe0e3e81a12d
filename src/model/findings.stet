// Lays a screening against each of a film's items, and says what falls short.
import ../../share/coverage { Occasion }
import ../../share/verdicts { Finding, Miss, Verdict }
import ./film_rules
import ./item { Item, Permission }

// Gives a finding for each item that counts for the occasion.
pub fn check(items: [Item], occasion: Occasion) -> List<Finding> {
  claim is_check_of(result, items, occasion)

  var findings = List<Finding>()
  for number, item in items {
    if item.counts_for(occasion) {
      findings.push(Finding {
        number,
        details: item.details,
        is_cut: not item.is_in_film(),
        verdict: judge(item, occasion),
      })
    }
  }

  findings
}

// No item is left out or given twice, and all that's said of each is true.
pub spec fn is_check_of(findings: [Finding], items: [Item], occasion: Occasion) -> Bool {
  (every i in 0..items.size {
    not film_rules.is_judged(items[i], occasion) or findings.any(found => found.number == i)
  })
    and (every i in 1..findings.size { findings[i - 1].number < findings[i].number })
    and every found in findings { is_true_of(found, items, occasion) }
}

// An item is a gap just when none of its permissions covers the screening.
spec fn is_true_of(found: Finding, items: [Item], occasion: Occasion) -> Bool {
  items.get(found.number) is some(item)
    and film_rules.is_judged(item, occasion)
    and found.is_cut == (item.cut_on is not none)
    and found.details == item.details
    and (found.verdict is :gap(_)) == every permission in item.permissions {
      permission.withdrawn_on is not none or not permission.terms.scope.covers(occasion)
    }
    and names_right_permissions(found.verdict, item.permissions, occasion)
}

// A covered item names the latest permission that's in force and covers it, which a letter of
// clearance prints. A gap names each one that's in force, with just the ways that it falls short.
spec fn names_right_permissions(
  verdict: Verdict,
  permissions: [Permission],
  occasion: Occasion,
) -> Bool {
  in_force = permissions.filter(it => it.withdrawn_on is none)
  match verdict {
    :covered(terms, under) => in_force.last_where(it => it.terms.scope.covers(occasion))
        is some(latest)
      and latest.terms == terms
      and latest.agreement?.name == under
    :gap(misses) => misses.size == in_force.size and every i in 0..misses.size {
      misses[i].terms == in_force[i].terms
        and misses[i].under == in_force[i].agreement?.name
        and misses[i].shortfalls == misses[i].terms.scope.shortfalls(occasion)
    }
  }
}

fn judge(item: Item, occasion: Occasion) -> Verdict {
  claim names_right_permissions(result, item.permissions, occasion)

  // A plain `filter` would copy each permission's earlier terms too, for every screening.
  if item.permissions.last_where(it => it.is_in_force() and it.terms.scope.covers(occasion))
      is some(covering) {
    return :covered(covering.terms, covering.under())
  }

  var misses = List<Miss>()
  for permission in item.permissions {
    if not permission.is_in_force() { continue }
    shortfalls = permission.terms.scope.shortfalls(occasion)
    misses.push(Miss { terms: permission.terms, under: permission.under(), shortfalls })
  }

  :gap(misses)
}

// Two lists in which the same items count, in the same positions, get the same findings.
pub proof fn checks_agree(
  a: [Item],
  b: [Item],
  of_a: [Finding],
  of_b: [Finding],
  occasion: Occasion,
) {
  require is_check_of(of_a, a, occasion) and is_check_of(of_b, b, occasion)
  require a.size <= b.size
    and every i in a.size..b.size { not film_rules.is_judged(b[i], occasion) }
  require every i in 0..a.size { looks_same(a[i], b[i], occasion) }

  claim of_a == of_b

  prove every x in of_a {
    every y in of_b { x.number != y.number or identical(x, y) }
  }

  same_members_sorted(of_a, of_b, (x, y) => x.number < y.number)
}

pub spec fn looks_same(a: Item, b: Item, occasion: Occasion) -> Bool {
  if not film_rules.is_judged(a, occasion) { return not film_rules.is_judged(b, occasion) }
  film_rules.is_judged(b, occasion)
    and a.cut_on == b.cut_on
    and a.details == b.details
    and identical(a.permissions, b.permissions)
}
