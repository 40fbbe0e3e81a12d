import test_tabs { css, role }
import server/scenarios { TestClient }
import ../share/coverage { Scope, day }
import ./account { joined, signed_in }
import ./main { play }
import ./permissions { scope }

with scenarios

// Worldwide, at festivals, from 1 January 2027. With "", it has no last day.
pub fn tern_terms(last_day: Str = "2027-12-31") -> Terms {
  last = if last_day == "" { none } else { some(day(last_day)) }
  Terms { grantor: "Tern Library", scope: Scope { ..scope([:worldwide]), last_day: last } }
}

// Returns its id.
pub fn record_agreement(adviser: TestClient, name: Str, terms: Terms = tern_terms()) -> Text {
  adviser.send(Server.agreements.record(name, terms))
}

pub fn agreement_names(adviser: TestClient) -> List<Text> {
  adviser.send(Server.agreements.list()).map(it => Text(it.name))
}

test "an adviser records an agreement, under a name that no other has" with test_tabs {
  play(() => {
    adviser = signed_in("admin")
    tab = adviser.open_tab("/")
    tab.click("Agreements")
    expect tab.is_visible("No agreement has been recorded yet.")
    _ = record_agreement(adviser, "Gull", terms: tern_terms(last_day: ""))

    tab.click("Record an agreement")
    tab.type("Name, which can't be changed later", "gull")
    tab.type("Granted by", "Tern Library")
    tab.type("Countries", "France")
    tab.click(role(:option, "France"))
    tab.click("Online")
    tab.type("First day", "2027-02-01")
    tab.type("Last day, if it ends", "2027-12-31")
    tab.click("Record agreement")
    expect tab.is_visible("An agreement that's in force already has that name.")
    tab.type("Name, which can't be changed later", "Tern 2027")
    tab.click("Record agreement")
    expect tab.texts(css("td")) == [
      "Tern 2027", "Tern Library", "France Online", "Feb 1 – Dec 31, 2027", "In force",
      "Gull", "Tern Library", "Worldwide Festival", "From Jan 1, 2027, with no end", "In force",
    ]
  })
}

test "a name is taken whatever its capitals or the spaces around it" {
  play(() => {
    adviser = signed_in("admin")
    for name in ["Tern 2027", "Été", "🎬".repeat(200)] { _ = record_agreement(adviser, name) }
    for name in [" TERN 2027", "tern 2027\u{a0}", "ÉTÉ"] {
      expect record_agreement(adviser, name) fails e and e.field == "name"
    }
  })
}

test "agreements go by their last day, with the endless last, and then by name" {
  play(() => {
    adviser = signed_in("admin")
    for (name, last_day) in [
      ("Wren", ""), ("Zebra", "2027-06-01"), ("Far", "9999-12-31"), ("auk", ""),
      (" tern", "2027-06-01"), ("Gull", "2027-06-01"), ("Yesterday", "2027-02-28"),
    ] {
      _ = record_agreement(adviser, name, terms: tern_terms(last_day: last_day))
    }

    expect agreement_names(adviser) == ["Yesterday", "Gull", " tern", "Zebra", "Far", "auk", "Wren"]
  })
}

test "a student can't list or record agreements, or tell that a name is taken" {
  play(() => {
    ann = joined("ann")
    _ = record_agreement(signed_in("admin"), "Tern 2027")
    expect agreement_names(ann) fails e and e.kind is :forbidden
    expect record_agreement(ann, each("Tern 2027", "Gull")) fails e and e.kind is :forbidden
  })
}
