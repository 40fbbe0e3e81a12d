// What a screening's check says of each item. src/model/findings.stet works it out.
import ./coverage { Shortfall }
import ./details { ItemDetails, Terms }

// A permission that doesn't cover the screening, and why not. `under` is its agreement's name.
pub data Miss { terms: Terms, under: Text?, shortfalls: List<Shortfall> }

// A gap has each of the item's permissions that's in force, so it's empty if there are none.
pub type Verdict = covered(terms: Terms, under: Text?) | gap(List<Miss>)

pub data Finding { key number: Int, details: ItemDetails, is_cut: Bool, verdict: Verdict }

pub fn Finding.is_gap(self) -> Bool { @verdict is :gap(_) }

pub fn gap_count(findings: [Finding]) -> Int { findings.count(it => it.is_gap()) }

pub fn gap_titles(findings: [Finding]) -> List<Text> {
  findings.filter_map(it => if it.is_gap() { some(Text(it.details.title)) } else { none })
}
