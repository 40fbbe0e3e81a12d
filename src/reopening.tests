// Which clearances a change to the list reopens, and the reason that it gives.
import test_tabs { css }
import server/scenarios { kill, start }
import ../share/coverage { Occasion }
import ../share/details { ItemDetails, Terms }
import ../share/territory { Territory }
import ./helpers/agreement_calls { amend }
import ./helpers/casts { School, both_cleared, film_with_song, ready_to_clear, settled }
import ./helpers/clock { wait_until, with_fast_clock }
import ./helpers/film_calls {
  add_item, cut, first_permission, permit, report, request, rescope, send_clear, send_decline,
  statuses, withdraw_permission,
}
import ./helpers/mailbox { mail_to, wait_for_mail }
import ./helpers/samples { festival, scope, spring_festival, tern_terms }
import ./items
import ./main { play }

with scenarios

test "adding an item reopens the clearances to come, and the student is warned" with test_tabs {
  play(() => {
    (ann, adviser, film) = ready_to_clear()
    for event in ["Second", "Third"] {
      _ = request(ann, film, event, festival(:france, "2027-12-31", "2027-12-31"))
    }

    for number in [0, 1] { send_clear(adviser, film, number: number) }
    tab = ann.open_tab("/films/{film}")
    tab.click("List an item")
    expect tab.is_visible("This will reopen 2 cleared screenings.")
    tab.type("Title", "Harbor")
    tab.click("Add to the list")
    expect tab.texts(css(".screenings .badge")) == ["Reopened", "Reopened", "Waiting"]
    tab.click("Nuit Courte")
    expect tab.texts(css(".remark")) == ["“Harbor” was added to the film."]

    // Covering the new item isn't enough, since only an adviser clears.
    permit(adviser, film, 1, scope([:france]))
    expect statuses(ann, film) == [:reopened, :reopened, :waiting]
    send_clear(adviser, film)
    expect statuses(ann, film) == [:cleared, :reopened, :waiting]
  })
}

test "losing a permission reopens just the clearances that nothing else covers" {
  play(() => {
    (ann, adviser, film) = film_with_song()
    permit(adviser, film, 0, scope([:france, :spain, :italy]))
    permit(adviser, film, 0, scope([:italy]))
    for number, territory in [Territory.france, :spain, :italy] {
      _ = request(ann, film, "Shorts", Occasion { ..spring_festival(), territory })
      send_clear(adviser, film, number: number)
    }

    rescope(adviser, first_permission(adviser, film, 0), scope([:spain, :italy]))
    expect statuses(ann, film) == [:reopened, :cleared, :cleared]
    withdraw_permission(adviser, first_permission(adviser, film, 0))
    expect statuses(ann, film) == [:reopened, :reopened, :cleared]
    cut(ann, film)
    expect statuses(ann, film) == [:reopened, :reopened, :cleared]
    for number in [0, 1] {
      expect report(ann, film, number).remark == "No permission covers “Blue Hour” for it any more."
    }
  })
}

test "a run is reopened until its last day is over in its country, and is then final" {
  play(() => {
    (ann, adviser, film) = film_with_song()
    permit(adviser, film, 0, scope([:worldwide]))
    for number, last_day in ["2027-03-01", "2027-03-02"] {
      _ = request(ann, film, "Shorts", festival(:american_samoa, "2027-03-01", last_day))
      send_clear(adviser, film, number: number)
    }

    wait_until("2027-03-03 09:00")  // That's the evening of the 2nd there.
    add_item(ann, film, "Harbor")
    expect statuses(ann, film) == [:cleared, :reopened]
    expect send_decline(adviser, film, "Too late") fails e
      and e.message == "That screening's dates have passed."

    permit(adviser, film, 1, scope([:worldwide]))
    wait_until("2027-03-03 13:00")
    expect send_clear(adviser, film, number: 1) fails e
      and e.message == "That screening's dates have passed."
  })
}

test "a crash or a failing disk never saves a new item without its reopening" {
  play(() => {
    (ann, adviser, film) = ready_to_clear()
    send_clear(adviser, film)
    _ = simulate(() => ann.post_call(Server.items.add(film, ItemDetails { title: "Harbor" })))
    kill()
    start([])
    is_saved = ann.send(Server.items.list(film)).size == 2
    expect statuses(ann, film) == [if is_saved { :reopened } else { :cleared }]
  })
}

// ## Reasons

test "a reopening that finds an older gap names that, and not what was changed" {
  play(() => {
    (school, since) = settled()
    School { ann, rita, tide, tern, .. } = school
    with_fast_clock(() => add_item(ann, tide, "Harbor"))
    expect school.statuses() == [:cleared, :cleared]
    each(
      permit(rita, tide, 0, scope([:france])),
      amend(rita, tern, :correct(Terms { ..tern_terms(), grantor: "Tern Music" })),
    )

    reason = "No permission covers “Harbor” for it."
    expect school.statuses() == [:reopened, :cleared] and report(ann, tide).remark == reason
    wait_for_mail()
    expect mail_to("ann", since).map(it => Text(it.body.lines()[2])) == [reason]
  })
}

test "a change that makes a gap and finds an older one gives both" {
  play(() => {
    School { ann, bo, rita, tide, kiln, tern, .. } = both_cleared()
    with_fast_clock(() => add_item(ann, tide, "Harbor"))
    amend(rita, tern, :withdraw)
    cause = "The agreement “Tern 2027” was withdrawn, and an item now falls short."
    expect report(bo, kiln).remark == cause
    expect report(ann, tide).remark == "{cause} No permission covers “Harbor” for it."
  })
}
