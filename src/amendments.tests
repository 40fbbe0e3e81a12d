// Times are UTC. `School` has the cast.
import calls { Seen }
import tasks
import test_tabs { css }
import server/scenarios { TestClient, kill, start, wait }
import ../share/coverage { Scope }
import ../share/details { Terms }
import ./agreements
import ./decisions
import ./helpers/accounts { disable, give_role, signed_in }
import ./helpers/agreement_calls {
  agreement_names, amend, apply_to, confirming, previewed, record_agreement, shown_agreement,
}
import ./helpers/casts { School, both_cleared, settled }
import ./helpers/clock { wait_until }
import ./helpers/film_calls {
  add_item, cut, desk_of, first_permission, gaps, history_lines, permit, rename_film, report,
  rescope, retitle, send_clear, shown_item, withdraw_permission,
}
import ./helpers/mailbox { mail_counts }
import ./helpers/samples { day, ending, scope, tern_terms }
import ./items
import ./main { play }
import ./screenings { ScreeningReport }

with scenarios

fn Preview.events(self) -> List<Text> { @reopenings.map(it => Text(it.event)) }

// All that a report shows. The page never draws the list's revision.
fn drawn(user: TestClient, film_id: Str) -> ScreeningReport {
  var shown = report(user, film_id)
  shown.review.list_revision = 0
  shown
}

test "a correction reopens what it leaves with a gap, and better terms clear nothing" {
  play(() => {
    (school, since) = settled()
    School { rita, sam, tide, kiln, tern, .. } = school
    shorter = previewed(rita, tern, ending("2027-06-11"))
    expect shorter.events() == ["Kyoto"] and school.statuses() == [:cleared, :cleared]
    rita.send(confirming(shorter))
    expect school.statuses() == [:cleared, :reopened] and gaps(rita, kiln) == ["Ember"]
    expect report(rita, kiln).remark.contains("“Tern 2027” was corrected")
    expect mail_counts(since) == (0, 1)
    expect history_lines(rita, tide)[..2]
      == ["Corrected the agreement “Tern 2027”.", "Cleared Nuit Courte."]
    expect history_lines(rita, kiln)[..3] == [
      "That reopened the clearance for Kyoto.",
      "Corrected the agreement “Tern 2027”.",
      "Cleared Kyoto.",
    ]

    (seen, longer) =
      (Seen.of(report(sam, kiln).review), previewed(rita, tern, ending("2027-06-12")))
    expect longer.events() == []
    rita.send(confirming(longer))
    expect school.statuses() == [:cleared, :reopened] and gaps(rita, kiln) == []
    expect sam.send(Server.decisions.clear(seen, "")) fails e
      and e.message.contains("list has changed")
    send_clear(sam, kiln)
  })
}

test "a withdrawal is refused if it would now reopen more, and is final once it's made" {
  play(() => {
    (school, since) = settled()
    School { rita, sam, kiln, tern, .. } = school
    permit(rita, kiln, 0, Scope {
      ..scope([:japan]),
      first_day: day("2027-06-01"),
      last_day: day("2027-06-30"),
    })

    first = previewed(rita, tern, :withdraw)
    expect first.events() == ["Nuit Courte"]
    withdraw_permission(sam, sam.send(Server.items.list(kiln))[0].permissions[1])
    expect rita.send(confirming(first)) fails e and e.message.contains("would reopen have changed")
    expect school.statuses() == [:cleared, :cleared]

    second = previewed(rita, tern, :withdraw)
    expect second.events() == ["Nuit Courte", "Kyoto"]
    rita.send(confirming(second))
    expect school.statuses() == [:reopened, :reopened] and mail_counts(since) == (1, 1)
    expect report(rita, kiln).remark.contains("“Tern 2027” was withdrawn")

    revision = shown_agreement(rita, tern).revision
    expect apply_to(rita, tern, school.all_three()) fails e and e.message.contains("withdrawn")
    for amendment in [ending(""), :withdraw] {
      expect rita.send(Server.amendments.confirm(tern, revision, amendment, [])) fails e
        and e.message.contains("withdrawn")
    }

    _ = record_agreement(rita, "Tern 2027", terms: tern_terms(last_day: ""))
    expect rita.send(Server.agreements.list()).map(it => it.is_withdrawn) == [false, true]
  })
}

test "a confirmation is refused if it would now reopen fewer, but not if a film was only renamed" {
  play(() => {
    school = both_cleared()
    School { ann, rita, tide, kiln, tern, .. } = school
    first = previewed(rita, tern, :withdraw)
    permit(rita, kiln, 0, scope([:japan]))
    expect rita.send(confirming(first)) fails e and e.code == "changed_elsewhere"

    second = previewed(rita, tern, :withdraw)
    rename_film(ann, tide, "Ebb")
    rita.send(confirming(second))
    expect school.statuses() == [:reopened, :cleared]
  })
}

test "an agreement that has changed, even back again, isn't applied or amended unseen" {
  play(() => {
    school = School()
    School { rita, sam, tern, .. } = school
    seen = previewed(rita, tern, each(Amendment.withdraw, ending("")))
    for last_day in ["2027-11-30", "2027-12-31"] {
      amend(sam, tern, ending(last_day))
      for call in [
        Server.agreements.apply(tern, seen.agreement.revision, school.all_three()),
        confirming(seen),
      ] {
        expect rita.send(call) fails e and e.message.starts_with("The agreement has changed")
      }
    }

    expect school.permission_counts() == [0, 0, 0]
  })
}

test "the same terms change nothing, and new ones change just the films that have the agreement" {
  play(() => {
    school = both_cleared()
    School { rita, tide, kiln, tern, .. } = school
    withdraw_permission(rita, first_permission(rita, kiln, 0))
    in_kiln = (report(rita, kiln), history_lines(rita, kiln))
    wide = Terms { ..tern_terms(), scope: scope([:france, :japan], showings: [:festival, :online]) }
    amend(rita, tern, :correct(wide))
    expect (report(rita, kiln), history_lines(rita, kiln)) == in_kiln

    in_tide = (report(rita, tide), history_lines(rita, tide), shown_agreement(rita, tern))
    amend(rita, tern, :correct(wide))
    amend(rita, tern, :correct(Terms {
      ..wide,
      scope: scope([:japan, :france], showings: [:online, :festival]),
    }))

    expect (report(rita, tide), history_lines(rita, tide), shown_agreement(rita, tern)) == in_tide

    amend(rita, tern, :correct(Terms { ..wide, conditions: "Credit Tern." }))
    expect first_permission(rita, tide, 1).terms.conditions == "Credit Tern."
  })
}

test "a change reaches a disabled student's film, but not a screening that's over" {
  play(() => {
    (school, admin) = (both_cleared(), signed_in("admin"))
    School { ann, rita, tide, tern, .. } = school
    disable(admin, "bo")
    amendment = each(Amendment.withdraw, ending("2027-03-03"))
    wait_until("2027-03-04 22:59")
    expect previewed(rita, tern, amendment).events() == ["Nuit Courte", "Kyoto"]

    wait_until("2027-03-04 23:00")
    letter = drawn(ann, tide)
    amend(rita, tern, amendment)
    expect school.statuses() == [:cleared, :reopened] and drawn(ann, tide) == letter
    expect letter.findings.all(it => it.verdict == :covered(tern_terms(), "Tern 2027"))
  })
}

test "a withdrawal reaches items that were cut in a run, which can then be licensed until it's over" {
  play(() => {
    school = both_cleared()
    School { ann, rita, tide, tern, .. } = school
    wait_until("2027-03-03 09:00")
    for number in 0..2 { cut(ann, tide, number) }
    amend(rita, tern, :withdraw)
    expect school.statuses() == [:reopened, :reopened]
    expect report(ann, tide).findings.count(it => it.is_cut and it.verdict is :gap(_)) == 2
    chases = desk_of(rita).chases
    expect chases.map(it => Text(it.item.details.title)) == ["Blue Hour", "Slack Water", "Ember"]

    march = Scope { ..scope([:france]), first_day: day("2027-03-01"), last_day: day("2027-03-31") }
    for number in 0..2 { permit(rita, tide, number, march) }
    send_clear(rita, tide)

    wait_until("2027-03-05 09:00")
    permission = first_permission(rita, tide, each(0, 1))
    expect rescope(rita, permission, scope([:spain])) fails e and e.message.contains("been cut")
    expect withdraw_permission(rita, permission) fails e and e.message.contains("been cut")
  })
}

test "an adviser can't change an agreement while it's on their own film" {
  play(() => {
    (school, admin) = (both_cleared(), signed_in("admin"))
    School { ann, bo, rita, tide, kiln, tern, .. } = school
    give_role(admin, "bo", :adviser)
    for amendment in [ending(""), :correct(tern_terms()), :withdraw] {
      expect previewed(bo, tern, amendment) fails e and e.message.contains("another adviser has to")
      expect bo.send(confirming(previewed(rita, tern, amendment))) fails e and e.kind is :forbidden
    }

    on_own_film = first_permission(bo, kiln, 0)
    expect withdraw_permission(bo, on_own_film) fails e and e.kind is :forbidden
    add_item(ann, tide, "Harbor")
    apply_to(bo, tern, [shown_item(bo, tide, 2)])

    in_tide = (report(ann, tide), history_lines(ann, tide))
    withdraw_permission(rita, on_own_film)
    expect school.statuses()[1] is :reopened
      and (report(ann, tide), history_lines(ann, tide)) == in_tide
    amend(bo, tern, ending(""))
    expect apply_to(bo, tern, [shown_item(bo, kiln, 0)]) fails e and e.kind is :forbidden
  })
}

test "the withdrawn come after the endless, by name" {
  play(() => {
    adviser = signed_in("admin")
    for (name, last_day) in [("Gull", "2027-02-01"), ("auk", "")] {
      amend(
        adviser,
        record_agreement(adviser, name, terms: tern_terms(last_day: last_day)),
        :withdraw,
      )
    }

    _ = record_agreement(adviser, "Wren", terms: tern_terms(last_day: ""))
    expect agreement_names(adviser) == ["Wren", "auk", "Gull"]
  })
}

test "when a withdrawal races an application and a Clear, nothing is left under the agreement" {
  play(() => {
    simulate(only: [], () => {
      school = School()
      School { rita, sam, tide, tern, .. } = school
      chosen = school.all_three()
      apply_to(rita, tern, chosen[..2])
      racing = [
        rita.new_call(confirming(previewed(rita, tern, :withdraw))),
        sam.new_call(Server.agreements.apply(tern, 0, chosen[2..])),
        sam.new_call(Server.decisions.clear(Seen.of(report(sam, tide).review), "")),
      ]

      worked = tasks.map_index(3, i => racing[i].send().status() == 200)

      // Each of those two puts the other's screen out of date.
      expect worked[0] != worked[2]
      if worked[0] {
        expect school.permission_counts() == [0, 0, 0] and school.statuses() == [:waiting, :waiting]
      } else {
        expect school.permission_counts() == [1, 1, 1] and school.statuses() == [:cleared, :waiting]
      }
    })
  })
}

test "a withdrawal reaches every film or none, whatever fails" {
  set_time_limit(2m)
  play(() => {
    school = both_cleared()
    withdrawing = confirming(previewed(school.rita, school.tern, :withdraw))
    _ = simulate(() => school.rita.post_call(withdrawing))
    kill()
    start([])
    if shown_agreement(school.rita, school.tern).is_withdrawn {
      expect school.permission_counts() == [0, 0, 0] and school.statuses() == [:reopened, :reopened]
    } else {
      expect school.permission_counts() == [1, 1, 1] and school.statuses() == [:cleared, :cleared]
    }
  })
}

test "a withdrawn agreement shows the items that had it until then" {
  play(() => {
    School { rita, kiln, tern, .. } = both_cleared()
    withdraw_permission(rita, first_permission(rita, kiln, 0))
    films = rita.send(Server.agreements.one(tern)).films
    expect films.map(it => (Text(it.title), Int(it.items.size))) == [("Low Tide", 2)]
    wait(1s)
    amend(rita, tern, :withdraw)
    expect rita.send(Server.agreements.one(tern)).films == films
  })
}

const anns_line = "Low Tide, by ann Nuit Courte · France · Festival · Mar 2 – Mar 4, 2027"
const bos_line = "Kiln, by bo Kyoto · Japan · Festival · Jun 10 – Jun 12, 2027"

test "the page shows what a correction would reopen, and afresh if the agreement changes"
    with test_tabs {
  play(() => {
    school = both_cleared()
    tab = school.rita.open_tab("/agreements/{school.tern}")
    tab.click("Correct terms")
    tab.click("Review")
    expect tab.is_visible("No screening would be reopened.")
    tab.click("Go back")
    tab.type("Last day, if it ends", "2027-06-11")
    tab.click("Review")
    expect tab.texts(css(".dialog-list li")) == [bos_line]

    amend(school.sam, school.tern, ending("2027-11-30"))
    wait(10s)
    tab.click("Correct it")
    expect tab.has_text(css("body"), "The agreement has changed since you saw it.")
    expect tab.texts(css("dialog .terms li:last-child"))
      == ["Jan 1 – Nov 30, 2027", "Jan 1 – Jun 11, 2027"]
    expect school.statuses() == [:cleared, :cleared]

    tab.click("Correct it")
    expect school.statuses() == [:cleared, :reopened] and tab.count(css("dialog")) == 0
    expect tab.texts(css(".terms li:last-child")) == ["Jan 1 – Jun 11, 2027"]
  })
}

test "the page shows what a withdrawal would reopen, and afresh if that changes" with test_tabs {
  play(() => {
    school = both_cleared()
    School { rita, sam, kiln, tern, .. } = school
    permit(rita, kiln, 0, scope([:japan]))
    tab = rita.open_tab("/agreements/{tern}")
    tab.click("Withdraw agreement")
    expect tab.texts(css(".dialog-list li")) == [anns_line]

    withdraw_permission(sam, sam.send(Server.items.list(kiln))[0].permissions[1])
    wait(10s)
    tab.click("Withdraw it")
    expect tab.is_visible("The screenings that this would reopen have changed since you saw them.")
    expect tab.texts(css(".dialog-list li")) == [anns_line, bos_line]
    tab.click("Withdraw it")
    expect school.statuses() == [:reopened, :reopened]
    expect tab.texts(css(".badge")) == ["Withdrawn"]
      and tab.count(css("main > header button, .candidates")) == 0
  })
}

test "the page doesn't offer a change to an adviser whose own film has the agreement"
    with test_tabs {
  play(() => {
    (School { bo, kiln, tern, .. }, admin) = (both_cleared(), signed_in("admin"))
    give_role(admin, "bo", :adviser)
    cut(bo, kiln)
    tab = bo.open_tab("/agreements/{tern}")
    expect tab.count(css("main > header button")) == 0
      and tab.has_text(css("main"), "another adviser has to")
    expect previewed(bo, tern, :withdraw) fails e and e.kind is :forbidden
  })
}

test "an adviser who searched before a correction is told so, and can then apply it"
    with test_tabs {
  play(() => {
    school = School()
    tab = school.rita.open_tab("/agreements/{school.tern}")
    tab.click("Find items")
    tab.click(css("thead input"))
    amend(school.sam, school.tern, ending(""))
    wait(10s)
    tab.click("Apply to 3 items")
    expect tab.has_text(css(".candidates"), "The agreement has changed since you saw it.")
    expect school.permission_counts() == [0, 0, 0]
    tab.click("Apply to 3 items")
    expect school.permission_counts() == [1, 1, 1]
  })
}

test "a correction that's being typed doesn't undo someone else's" with test_tabs {
  play(() => {
    School { rita, sam, tern, .. } = School()
    tab = rita.open_tab("/agreements/{tern}")
    tab.click("Correct terms")
    tab.type("Granted by", "Tern Music")
    amend(sam, tern, ending("2027-11-30"))
    wait(10s)
    tab.click("Review")
    expect not tab.is_visible("Correct it")
    tab.click("Review")
    tab.click("Correct it")
    expect shown_agreement(rita, tern).terms
      == Terms { ..tern_terms(last_day: "2027-11-30"), grantor: "Tern Music" }
  })
}

test "an agreement that's chosen for one item is refused once if either has changed"
    with test_tabs {
  play(() => {
    school = School()
    School { bo, rita, sam, kiln, tern, .. } = school
    amend(rita, record_agreement(rita, "Gull"), :withdraw)
    tab = rita.open_tab("/films/{kiln}")
    tab.click("Record a permission for Ember")
    expect tab.texts(css("dialog option")) == ["No, it has its own terms", "Tern 2027"]
    tab.type("Under an agreement", tern)

    is_item = each(true, false)
    if is_item { retitle(bo, shown_item(bo, kiln, 0), "Ash") } else { amend(sam, tern, ending("")) }
    wait(10s)
    tab.click("Apply agreement")
    expect tab.has_text(
      css("dialog"),
      if is_item { "has been edited" } else { "agreement has changed" },
    )
    expect tab.has_text(css("dialog"), if is_item { "Permission for Ash" } else { "with no end" })
    expect school.permission_counts() == [0, 0, 0]
    tab.click("Apply agreement")
    expect school.permission_counts() == [0, 0, 1]
  })
}
