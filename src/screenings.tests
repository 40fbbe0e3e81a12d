import test_tabs { BrowserTab, css, role }
import server/scenarios { wait }
import ../share/coverage { Scope }
import ../share/territory { Territory }
import ./helpers/casts { School, both_cleared, film_with_song }
import ./helpers/clock { wait_until }
import ./helpers/film_calls {
  add_item, history_lines, permit, report, request, statuses, withdraw_request,
}
import ./helpers/samples { day, festival, scope, spring_festival }
import ./main { play }

with scenarios

fn fill_in(tab: BrowserTab, country: Str, first_day: Str, last_day: Str) {
  tab.type("Country", country)
  tab.click(role(:option, country))
  tab.type("First day", first_day)
  tab.type("Last day, if later", last_day)
}

test "the check names each item that falls short, and how" with test_tabs {
  play(() => {
    (ann, adviser, film) = film_with_song()
    for title in ["Harbor", "Poster", "Jingle"] { add_item(ann, film, title) }
    permit(adviser, film, 0, scope([:worldwide]))
    permit(adviser, film, 1, scope([:spain, :italy], showings: [:online]))
    permit(adviser, film, 1, Scope { ..scope([:france]), last_day: day("2027-06-11") })
    permit(adviser, film, 2, Scope { ..scope([:france]), first_day: day("2027-06-11") })

    tab = ann.open_tab("/films/{film}")
    tab.click("Can I screen it there?")
    fill_in(tab, "France", "2027-06-10", "2027-06-12")
    expect tab.texts(css(".tally h2")) == ["3 of 4 items fall short"]
    expect (tab.count(css(".frames span")), tab.count(css(".frames .gap"))) == (4, 3)
    expect tab.texts(css(".item h3")) == ["Harbor", "Poster", "Jingle", "Blue Hour"]
    expect tab.texts(css(".item .badge"))
      == ["Falls short", "Falls short", "Falls short", "Covered"]
    expect tab.texts(css(".unmet")) == [
      "Only Italy, Spain",
      "Only Online",
      "Not after Jun 11, 2027",
      "Not before Jun 11, 2027",
      "No permission on record",
    ]

    // With no last day, it's just the 11th.
    fill_in(tab, "France", "2027-06-11", "")
    expect tab.is_visible("France · Festival · Jun 11, 2027")
    expect tab.texts(css(".tally h2")) == ["1 of 4 items falls short"]
    expect tab.texts(css(".gap h3")) == ["Jingle"]

    fill_in(tab, "Spain", "2026-12-31", "2028-01-01")
    expect tab.texts(css(".unmet"))[0] == "Only Jan 1 – Dec 31, 2027"
  })
}

test "an adviser can check an event, but not ask about it" with test_tabs {
  play(() => {
    School { rita, tide, .. } = both_cleared()
    (tab, earlier) = (rita.open_tab("/films/{tide}"), history_lines(rita, tide))
    tab.click("Check an event")
    fill_in(tab, "Japan", "2027-06-01", "")
    tab.type("Kind of showing", "online")
    expect tab.texts(css(".tally h2")) == ["2 of 2 items fall short"]
    expect tab.texts(css(".unmet")) == ["Only Festival", "Only Festival"]
    expect not tab.is_visible("Event") and not tab.is_visible("Ask for clearance")
    expect history_lines(rita, tide) == earlier
  })
}

test "dates that run backward get no answer" with test_tabs {
  play(() => {
    (ann, _, film) = film_with_song()
    tab = ann.open_tab("/films/{film}/check")
    fill_in(tab, "France", "2027-06-12", "2027-06-10")
    expect tab.is_visible("The last day can't be before the first.")
    expect tab.count(css(".tally")) == 0
  })
}

test "a last day with a slip in its year isn't taken for a one-day screening" with test_tabs {
  play(() => {
    (ann, adviser, film) = film_with_song()
    permit(adviser, film, 0, scope([:france]))
    tab = ann.open_tab("/films/{film}/check")
    fill_in(tab, "France", "2027-06-01", "20288-01-01")
    expect tab.texts(css(".tally h2")) == []
  })
}

test "whatever dates are typed, the check answers for just those that would be asked about"
    with test_tabs {
  set_time_limit(10m)
  play(() => {
    (ann, adviser, film) = film_with_song()
    permit(adviser, film, 0, scope([:france]))
    dates: List<Text> = ["", "2027-06-01", "2027-12-31", "2028-01-01", "20277-06-01"]
    for first_day in dates {
      for last_day in dates {
        tab = ann.open_tab("/films/{film}/check", browser: "{first_day} {last_day}")
        fill_in(tab, "France", first_day, last_day)
        tab.type("Event", "From {first_day} to {last_day}")
        foretold = tab.texts(css(".tally h2"))
        tab.click("Ask for clearance")
        is_asked = tab.address().contains("/screenings/")
        expect foretold == if is_asked { tab.texts(css(".tally h2")) } else { [] }
        tab.close()
      }
    }
  })
}

const choose_from_list = "Choose a country from the list."

test "a country that's typed over takes its answer with it" with test_tabs {
  play(() => {
    school = both_cleared()
    tab = school.ann.open_tab("/films/{school.tide}/check")
    fill_in(tab, "France", "2027-06-01", "")
    expect tab.is_visible("All 2 items are covered")
    tab.type("Country", "Czech Republic")
    expect tab.count(css(".tally")) == 0 and not tab.is_visible(choose_from_list)
    tab.click("Event")
    expect tab.count(css(".tally")) == 0 and tab.is_visible(choose_from_list)
    if each(false, true) {
      tab.type("Event", "Febiofest")
      tab.click("Ask for clearance")
      expect tab.count(css("small", text: choose_from_list)) == 1
      tab.click("Event")
      expect tab.count(css("small", text: choose_from_list)) == 1
    }

    tab.type("Country", "Czech")
    tab.click(role(:option, "Czechia"))
    expect tab.is_visible("Czechia · Festival · Jun 1, 2027")
      and not tab.is_visible(choose_from_list)
    expect tab.is_visible("All 2 items are covered")
  })
}

// What's typed in the Country field, and what's done next.
table Words  | text: Str {
  whole_name | "Spain"
  lowercase  | "france"
  part       | "Fra"
  unknown    | "Czech Republic"
  nothing    | ""
}

type Then = stay | enter | escape | leave | reload

test "whatever is done to the Country field, the check answers for just the country that it shows"
    with test_tabs {
  set_time_limit(10m)
  play(() => {
    (ann, _, film) = film_with_song()
    tab = ann.open_tab("/films/{film}/check")
    for words in Words.all {
      for then in Then.all {
        tab.type("First day", "2027-06-01")
        tab.type("Country", "Fr")
        tab.press("enter")
        expect tab.is_visible("France · Festival · Jun 1, 2027")
        tab.type("Country", words.text)
        match then {
          :stay => {}
          :enter => tab.press("enter")
          :escape => for _ in 0..2 { tab.press("escape") }
          :leave => tab.press("tab")
          :reload => tab.reload()
        }

        shown = tab.value("Country").lower_ascii()
        named = Territory.all.filter(it => it.label.lower_ascii() == shown)
        expect tab.texts(css(".stack > p.muted"))
          == named.map(it => Text("{it.label} · Festival · Jun 1, 2027"))
        if then is :leave {
          expect tab.is_visible(choose_from_list) == (named.is_empty() and shown != "")
        }
      }
    }
  })
}

test "a student asks, withdraws the request, and asks again" with test_tabs {
  play(() => {
    (ann, _, film) = film_with_song()
    tab = ann.open_tab("/films/{film}/check")
    fill_in(tab, "France", "2027-02-20", "2027-06-12")
    tab.type("Kind of showing", "gallery")
    tab.type("Event", "Nuit Courte")
    tab.click("Ask for clearance")
    expect tab.is_visible("That day has already passed.")

    tab.type("First day", "2027-06-10")
    tab.click("Ask for clearance")
    expect tab.address() == "/films/{film}/screenings/0"
    expect tab.is_visible("France · Gallery · Jun 10 – Jun 12, 2027")
    expect tab.texts(css(".standing .badge")) == ["Waiting"]

    tab.click("Withdraw request")
    tab.click("Withdraw it")
    expect tab.texts(css(".standing .badge")) == ["Withdrawn"]
    tab.click("Ask again")
    expect statuses(ann, film) == [:waiting]
  })
}

test "a film lists its screenings by date, with their gaps, and sets past ones aside"
    with test_tabs {
  play(() => {
    (ann, adviser, film) = film_with_song()
    permit(adviser, film, 0, scope([:france]))
    _ = request(ann, film, "Kyoto Shorts", festival(:japan, "2027-09-01", "2027-09-01"))
    _ = request(ann, film, "Nuit Courte", spring_festival())
    _ = request(ann, film, "Tonight", festival(:france, "2027-03-01", "2027-03-01"))
    wait_until("2027-03-03 09:00")
    tab = ann.open_tab("/films/{film}")
    expect tab.texts(css("section > .screenings a")) == ["Nuit Courte", "Kyoto Shorts"]
    expect tab.texts(css("section > .screenings .status")) == ["No gaps", "1 gap"]
    tab.click("Past screenings (1)")
    expect tab.texts(css("details .badge")) == ["Not cleared in time"]
    expect withdraw_request(ann, film, 2) fails e
      and e.message == "That screening's dates have passed."
  })
}

test "a screening is asked about once, whatever the network does" with test_tabs {
  play(() => {
    (ann, _, film) = film_with_song()
    tab = ann.open_tab("/films/{film}/check")
    fill_in(tab, "France", "2027-03-08", "2027-03-10")
    tab.type("Event", "Nuit Courte")
    tab.set_network(each(:lost_request(1), :lost_reply(1)))
    tab.click("Ask for clearance")
    wait(45s)
    expect tab.address() == "/films/{film}/screenings/0"
    expect request(ann, film, "Nuit Courte", spring_festival()) fails e
      and e.message.contains("already asked")
    expect statuses(ann, film) == [:waiting]
  })
}

test "an event is the same whatever its capitals, outer spaces or way of typing an accent" {
  play(() => {
    (ann, _, film) = film_with_song()
    _ = request(ann, film, "Côté Court", spring_festival())
    for event in ["Côté Court ", "CÔTÉ COURT", "Co\u{302}te\u{301} Court"] {
      expect request(ann, film, event, spring_festival()) fails e
        and e.message.contains("already asked")
    }

    expect request(ann, film, "Côté Court 2", spring_festival()) == 1
    expect request(ann, film, "Côté Court", festival(:france, "2027-03-08", "2027-03-11")) == 2
  })
}

test "an adviser doesn't ask or withdraw for a student, and nothing is asked twice over" {
  play(() => {
    (ann, adviser, film) = film_with_song()
    _ = request(ann, film, "Nuit Courte", spring_festival())
    seen = Seen.of(report(ann, film).review.screening)
    expect request(adviser, film, "Other", spring_festival()) fails e and e.kind is :forbidden
    expect adviser.send(Server.screenings.withdraw(seen)) fails e and e.kind is :forbidden
    expect ann.send(Server.screenings.ask_again(seen)) fails e and e.kind is :invalid

    ann.send(Server.screenings.withdraw(seen))
    withdrawn = Seen.of(report(ann, film).review.screening)
    expect adviser.send(Server.screenings.ask_again(withdrawn)) fails e and e.kind is :forbidden
    ann.send(Server.screenings.ask_again(withdrawn))
    expect ann.send(Server.screenings.withdraw(seen)) fails e and e.code == "changed_elsewhere"
  })
}
