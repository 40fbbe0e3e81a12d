// Rita corrects an agreement on its page, while Sam corrects it too.
import test_tabs { BrowserTab, css }
import server/scenarios { wait }
import ../share/details { Terms }
import ./agreements { School, both_cleared, shown_agreement, tern_terms }
import ./amendments { amend }
import ./main { play }
import ./ready { ready_requests }
import ./runs { gaps }

with scenarios

fn School.begin_correcting(self) -> BrowserTab {
  tab = @rita.open_tab("/agreements/{@tern}")
  tab.click("Correct terms")
  tab
}

fn is_told(tab: BrowserTab) -> Bool { tab.has_text(css("body"), "has changed since you") }

test "a new grantor doesn't bring back a last day that was just shortened" with test_tabs {
  play(() => {
    school = both_cleared()
    School { rita, sam, kiln, tern, .. } = school
    tab = school.begin_correcting()
    tab.type("Granted by", "Tern Music")
    sams = Terms { ..tern_terms(last_day: "2027-04-30"), grantor: each("Tern Library", "Tern Ltd") }
    is_after_review = each(false, true)
    if is_after_review { tab.click("Review") }
    amend(sam, tern, :correct(sams))
    tab.click(if is_after_review { "Correct it" } else { "Review" })
    expect is_told(tab) and shown_agreement(rita, tern).terms == sams
    expect tab.texts(css("dialog .terms h4"))
      == ["Permission from {sams.grantor}", "Permission from Tern Music"]
    expect tab.texts(css("dialog .terms li:last-child"))
      == ["Jan 1 – Apr 30, 2027", "Jan 1 – Apr 30, 2027"]

    tab.click("Correct it")
    expect shown_agreement(rita, tern).terms == Terms { ..sams, grantor: "Tern Music" }
    expect gaps(rita, kiln) == ["Ember"] and ready_requests(rita) == []
  })
}
