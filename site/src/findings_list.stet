// What a screening's check found: the items that fall short, and then the ones that are covered.
import icons { Icon }
import locale
import ../../share/coverage { Occasion, Scope, Shortfall }
import ../../share/details { Terms }
import ../../share/verdicts { Finding, Miss, gap_count }
import ./item_list { ItemHeading }
import ./terms_facts { Conditions }
import ./wording

// `actions` draws what can be done about an item.
pub view FindingsList(findings: List<Finding>, occasion: Occasion, actions: view(Finding)) {
  <Tally gaps={gap_count(findings)} total={findings.size}/>
  for finding in findings.sorted_by(it => it.verdict is :covered(_, _)) {
    <article class="card item" class.gap={finding.is_gap()}>
      <ItemHeading details={finding.details}>
        if finding.is_cut { <span class="badge">"Cut"</span> }
        match finding.verdict {
          :covered(_, _) => <span class="badge success">"Covered"</span>
          :gap(_) => <span class="badge danger">"Falls short"</span>
        }
      </ItemHeading>
      match finding.verdict {
        :covered(terms, under) => <Comparison
          terms={terms}
          under={under}
          shortfalls={[]}
          occasion={occasion}
        />
        :gap(misses) => <Misses misses={misses} occasion={occasion}/>
      }
      actions(finding)
    </article>
  }
}

view Tally(gaps: Int, total: Int) {
  <div class="tally" role="status">
    <h2>
      if total == 0 {
        "This film lists nothing borrowed"
      } else if gaps == 0 {
        if total == 1 { "Its one item is covered" } else { "All {total} items are covered" }
      } else {
        "{gaps} of {total.with_noun("item", "items")} {if gaps == 1 { "falls" } else { "fall" }} short"
      }
    </h2>
    <div class="frames" aria-hidden="true">
      for i in 0..total { <span class.gap={i < gaps}></span> }
    </div>
  </div>
}

view Misses(misses: List<Miss>, occasion: Occasion) {
  if misses.is_empty() {
    <p class="permission"><Mark is_met={false}>"No permission on record"</Mark></p>
  }
  for i, miss in misses key i {
    <Comparison
      terms={miss.terms}
      under={miss.under}
      shortfalls={miss.shortfalls}
      occasion={occasion}
    />
  }
  if misses.size > 1 {
    <p class="permission muted">"Permissions don't add up. One of them has to cover it all."</p>
  }
}

// One permission, with a tick or a cross for its countries, its kinds of showing and its dates.
view Comparison(terms: Terms, under: Text?, shortfalls: List<Shortfall>, occasion: Occasion) {
  live scope = terms.scope

  <div class="permission">
    <h4>"Permission from {wording.source(terms, under)}"</h4>
    <ul class="facts">
      <li>
        <Mark is_met={not shortfalls.has(:territory)}>
          if shortfalls.has(:territory) {
            "Only {wording.territories(@scope.territories)}"
          } else if @scope.territories.has(:worldwide) {
            "Worldwide"
          } else {
            {occasion.territory.label}
          }
        </Mark>
      </li>
      <li>
        <Mark is_met={not shortfalls.has(:showing)}>
          if shortfalls.has(:showing) {
            "Only {wording.showings(@scope.showings)}"
          } else {
            {occasion.showing.label}
          }
        </Mark>
      </li>
      <li>
        <Mark is_met={not shortfalls.has(:starts_late) and not shortfalls.has(:ends_early)}>
          {dates(@scope, shortfalls)}
        </Mark>
      </li>
    </ul>
    <Conditions text={terms.conditions}/>
  </div>
}

fn dates(scope: Scope, shortfalls: [Shortfall]) -> Text {
  match (shortfalls.has(:starts_late), shortfalls.has(:ends_early), scope.last_day) {
    (true, true, _) => "Only {wording.period(scope)}"
    (true, false, _) => "Not before {locale.date(scope.first_day)}"
    (false, true, some(last)) => "Not after {locale.date(last)}"
    else => wording.period(scope)
  }
}

view Mark(is_met: Bool, children: view()) {
  <span class="mark" class.unmet={not is_met}>
    if is_met { <Icon name={icons.check}/> } else { <Icon name={icons.x}/> }
    <span>children()</span>
  </span>
}
