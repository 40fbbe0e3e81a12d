// Rita corrects an agreement on its page, while Sam corrects it too.
import test_tabs { BrowserTab, css, role }
import server/scenarios { wait }
import ../share/coverage { Scope }
import ../share/details { Terms }
import ./helpers/agreement_calls { amend, record_agreement, shown_agreement }
import ./helpers/casts { School, both_cleared }
import ./helpers/film_calls { gaps, ready_requests }
import ./helpers/samples { day, ending, tern_terms }
import ./main { play }

with scenarios

fn School.begin_correcting(self) -> BrowserTab {
  tab = @rita.open_tab("/agreements/{@tern}")
  tab.click("Correct terms")
  tab
}

fn is_told(tab: BrowserTab) -> Bool { tab.has_text(css("body"), "has changed since you") }

test "a new grantor doesn't bring back a last day that was just shortened" with test_tabs {
  play(() => {
    school = both_cleared()
    School { rita, sam, kiln, tern, .. } = school
    tab = school.begin_correcting()
    tab.type("Granted by", "Tern Music")
    theirs = Terms {
      ..tern_terms(last_day: "2027-04-30"),
      grantor: each("Tern Library", "Tern Ltd"),
    }

    is_after_review = each(false, true)
    if is_after_review { tab.click("Review") }
    amend(sam, tern, :correct(theirs))
    tab.click(if is_after_review { "Correct it" } else { "Review" })
    expect is_told(tab) and shown_agreement(rita, tern).terms == theirs
    expect tab.texts(css("dialog .terms h4"))
      == ["Permission from {theirs.grantor}", "Permission from Tern Music"]
    expect tab.texts(css("dialog .terms li:last-child"))
      == ["Jan 1 – Apr 30, 2027", "Jan 1 – Apr 30, 2027"]

    tab.click("Correct it")
    expect shown_agreement(rita, tern).terms == Terms { ..theirs, grantor: "Tern Music" }
    expect gaps(rita, kiln) == ["Ember"] and ready_requests(rita) == []
  })
}

type Field = grantor | countries | kinds | first_day | last_day | conditions

fn change_on_page(tab: BrowserTab, field: Field) {
  match field {
    :grantor => tab.type("Granted by", "Tern Music")
    :countries => {
      tab.type("Countries", "Peru")
      tab.click(role(:option, "Peru"))
    }
    :kinds => tab.click("Online")
    :first_day => tab.type("First day", "2027-02-01")
    :last_day => tab.type("Last day, if it ends", "")
    :conditions => tab.type("Conditions, which the student sees", "Credit Tern.")
  }
}

// What `change_on_page` makes of each of Tern 2027's fields.
const ritas = Terms {
  grantor: "Tern Music",
  scope: Scope {
    territories: [:worldwide, :peru],
    showings: [:festival, :online],
    first_day: day("2027-02-01"),
    last_day: none,
  },
  conditions: "Credit Tern.",
}

const sams = Terms {
  grantor: "Tern Ltd",
  scope: Scope {
    territories: [:japan],
    showings: [:cinema],
    first_day: day("2027-01-15"),
    last_day: day("2027-04-30"),
  },
  conditions: "No tickets.",
}

fn with_field(terms: Terms, field: Field, source: Terms) -> Terms {
  (own, other) = (terms.scope, source.scope)
  match field {
    :grantor => Terms { ..terms, grantor: source.grantor }
    :countries => Terms { ..terms, scope: Scope { ..own, territories: other.territories } }
    :kinds => Terms { ..terms, scope: Scope { ..own, showings: other.showings } }
    :first_day => Terms { ..terms, scope: Scope { ..own, first_day: other.first_day } }
    :last_day => Terms { ..terms, scope: Scope { ..own, last_day: other.last_day } }
    :conditions => Terms { ..terms, conditions: source.conditions }
  }
}

// When Sam's correction is saved.
type Timing = before_review | after_review | before_going_back

// Presses whatever takes Rita on, and says whether she was told of a change along the way.
fn carry_on(tab: BrowserTab) -> Bool {
  var was_told = false
  for _ in 0..6 {
    was_told = was_told or is_told(tab)
    next = ["Correct it", "Keep mine", "Review"].first_where(it => tab.is_visible(it))
    tab.click(next else break)
  }

  was_told
}

test "whenever Sam corrects an agreement, Rita is told, and saves just the field that she changed"
    with test_tabs {
  set_time_limit(10m)
  play(() => {
    (school, timing, page_catches_up) = (School(), each(Timing.all), each(false, true))
    School { rita, sam, .. } = school
    for field in Field.all {
      // Sam changes every other field, and then hers too.
      for theirs in [with_field(sams, field, tern_terms()), sams] {
        tern = record_agreement(rita, "{field.name} {theirs == sams}")
        tab = School { ..school, tern }.begin_correcting()
        change_on_page(tab, field)
        if timing is not :before_review { tab.click("Review") }
        amend(sam, tern, :correct(theirs))
        if page_catches_up { wait(5s) }
        if timing is :before_going_back { tab.click("Go back") }
        expect carry_on(tab)
        expect shown_agreement(rita, tern).terms == with_field(theirs, field, ritas)
        tab.close()
      }
    }
  })
}

test "dates that would run backward together are refused, and can then be put right"
    with test_tabs {
  play(() => {
    school = School()
    School { rita, sam, tern, .. } = school
    tab = school.begin_correcting()
    tab.type("First day", "2027-06-01")
    is_after_review = each(false, true)
    if is_after_review { tab.click("Review") }
    amend(sam, tern, ending("2027-04-30"))
    tab.click(if is_after_review { "Correct it" } else { "Review" })
    expect tab.has_text(css("body"), "its last day would now be before its first")
    expect shown_agreement(rita, tern).terms == tern_terms(last_day: "2027-04-30")

    if is_after_review { tab.click("Go back") }
    wait(5s)
    tab.type("First day", "2027-02-01")
    expect carry_on(tab)
    expect shown_agreement(rita, tern).terms
      == with_field(tern_terms(last_day: "2027-04-30"), :first_day, ritas)
  })
}

test "ticking a kind off and on again doesn't undo someone else's kinds" with test_tabs {
  play(() => {
    school = School()
    School { rita, sam, tern, .. } = school
    amend(sam, tern, :correct(ritas))
    tab = school.begin_correcting()
    for _ in 0..2 { tab.click("Festival") }
    tab.type("Granted by", "Gull")
    amend(sam, tern, :correct(sams))
    expect carry_on(tab)
    expect shown_agreement(rita, tern).terms == Terms { ..sams, grantor: "Gull" }
  })
}

test "an adviser is told of a change that came before they typed, and of none otherwise"
    with test_tabs {
  play(() => {
    (school, is_changed) = (School(), each(false, true))
    tab = school.begin_correcting()
    if is_changed { amend(school.sam, school.tern, ending("")) }
    wait(5s)
    tab.type("Granted by", "Tern Music")
    expect carry_on(tab) == is_changed
  })
}

type Pause = reload | cancel | save

test "typing that's left on the device doesn't undo a later correction" with test_tabs {
  play(() => {
    school = School()
    School { rita, sam, tern, .. } = school
    tab = school.begin_correcting()
    change_on_page(tab, :grantor)
    pause = each(Pause.all)
    match pause {
      :reload => {}
      :cancel => tab.click("Cancel")
      :save => _ = carry_on(tab)
    }

    theirs = with_field(sams, :grantor, shown_agreement(rita, tern).terms)
    amend(sam, tern, :correct(theirs))
    if pause is :reload { tab.reload() } else { wait(5s) }
    tab.click("Correct terms")
    change_on_page(tab, :grantor)
    _ = carry_on(tab)
    expect shown_agreement(rita, tern).terms == with_field(sams, :grantor, ritas)
  })
}
