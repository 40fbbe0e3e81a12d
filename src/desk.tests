import test_tabs { css }
import server/scenarios { TestClient, becomes_true }
import ../share/coverage { Occasion }
import ./films
import ./helpers/accounts { disable, enable, give_role, joined, set_disabled, signed_in }
import ./helpers/casts { School, both_cleared, film_with_run, ready_to_clear }
import ./helpers/clock { wait_until }
import ./helpers/film_calls {
  add_film, add_item, cut, desk_of, first_permission, permit, report, request, send_clear,
  send_decline, withdraw_permission,
}
import ./helpers/samples { festival, scope }
import ./main { play }

with scenarios

// Returns Ann, Bo and an adviser, two days on, when "Gone" is over.
fn busy_school() -> (TestClient, TestClient, TestClient) {
  (ann, adviser, tide) = ready_to_clear()
  _ = request(ann, tide, "Kyoto", festival(:japan, "2027-09-01", "2027-09-03"))
  _ = request(ann, tide, "Lyon", festival(:france, "2027-05-01", "2027-05-01"))
  _ = request(ann, tide, "Gone", festival(:peru, "2027-03-01", "2027-03-01"))
  send_clear(adviser, tide, number: 2)

  bo = joined("bo")
  salt = add_film(bo, "Salt")
  for title in ["Mural", "Newsreel", "Dropped", "Jingle"] { add_item(bo, salt, title) }
  cut(bo, salt, 2)
  permit(adviser, salt, 0, scope([:spain]))
  permit(adviser, salt, 1, scope([:worldwide]))
  withdraw_permission(adviser, first_permission(adviser, salt, 1))
  permit(adviser, salt, 3, scope([:worldwide]))
  _ = request(bo, salt, "Oslo", festival(:norway, "2027-04-01", "2027-04-01"))
  _ = request(bo, salt, "Rome", festival(:italy, "2027-08-01", "2027-08-01"))
  _ = request(bo, salt, "Bilbao", festival(:spain, "2027-06-01", "2027-06-01"))
  send_decline(adviser, salt, "Too soon")
  wait_until("2027-03-03 09:00")
  (ann, bo, adviser)
}

test "the desk counts and lists what's to come, soonest first" with test_tabs {
  play(() => {
    tab = busy_school().2.open_tab("/")
    expect tab.texts(css(".stats dd")) == ["1", "3", "3", "1"]
    expect tab.texts(css(".row-link")) == ["Nuit Courte", "Bilbao", "Rome", "Kyoto"]
    expect tab.texts(css("td .status")) == ["No gaps", "1 gap", "2 gaps", "1 gap"]
    expect tab.texts(css("td small"))[..4] == ["ann", "Festival", "bo", "Festival"]
    expect tab.texts(css("td"))[1..4] == ["Low Tide ann", "France Festival", "Mar 8 – Mar 10, 2027"]

    tab.click("Settled")
    expect tab.texts(css(".row-link")) == ["Oslo", "Lyon"]
    expect tab.texts(css("td .badge")) == ["Declined", "Cleared"]
  })
}

test "a request is ready if it needs a decision, has no gaps, and has an item to judge" {
  play(() => {
    (_, bo, adviser) = busy_school()
    (blank, all_cut) = (add_film(bo, "Blank"), add_film(bo, "All Cut"))
    add_item(bo, all_cut, "Dropped")
    cut(bo, all_cut)
    for film in [blank, all_cut] {
      _ = request(bo, film, "Osaka", festival(:japan, "2027-05-01", "2027-05-01"))
    }

    entries = desk_of(adviser).entries
    expect entries.filter(it => it.ready is not none).map(it => copy it.screening.event)
      == ["Nuit Courte"]
    expect entries[0].ready == report(adviser, entries[0].screening.film_id).review
  })
}

test "a request with no items to judge is counted as neither ready nor held up" with test_tabs {
  play(() => {
    School { ann, bo, rita, tide, .. } = both_cleared()
    _ = request(ann, tide, "Cortos", festival(:spain, "2027-04-05", "2027-04-05"))
    _ = request(ann, tide, "Stream", Occasion {
      ..festival(:france, "2027-04-01", "2027-04-01"),
      showing: :online,
    })

    _ = request(bo, add_film(bo, "Blank"), "Osaka", festival(:japan, "2027-05-01", "2027-05-01"))
    tab = rita.open_tab("/")
    expect tab.texts(css(".row-link")) == ["Stream", "Cortos", "Osaka"]
    expect tab.texts(css(".stats dd"))[..2] == ["1", "1"]
    tab.click("Clear all that are ready")
    expect tab.texts(css(".dialog-list li"))
      == ["Cortos Low Tide, by ann · Spain · Festival · Apr 5, 2027"]
  })
}

test "each item to chase says which requests wait for it" with test_tabs {
  play(() => {
    tab = busy_school().2.open_tab("/")
    tab.click("To chase")
    expect tab.texts(css(".item h3")) == ["Newsreel", "Mural", "Blue Hour"]
    expect tab.texts(css(".need a")) == ["Bilbao", "Rome", "Rome", "Kyoto"]
  })
}

test "an item to chase lists the three soonest requests, and counts the rest" with test_tabs {
  play(() => {
    (ann, adviser, film) = ready_to_clear()
    for month in [9, 5, 8, 6, 7] {
      _ = request(ann, film, "{month}", festival(:peru, "2027-0{month}-01", "2027-0{month}-01"))
    }

    tab = adviser.open_tab("/?tray=to_chase")
    expect tab.texts(css(".need a")) == ["5", "6", "7"] and tab.is_visible("And 2 later requests")
  })
}

test "the table of films and a student's cards count what's still in each film" with test_tabs {
  play(() => {
    (ann, bo, adviser) = busy_school()
    expect adviser.open_tab("/films").texts(css("td"))
      == ["Salt", "bo", "3", "1", "2", "Low Tide", "ann", "1", "0", "3"]
    expect bo.open_tab("/").texts(css(".borrowed")) == ["3 borrowed items, 1 with no permission"]
    expect ann.open_tab("/").texts(css(".screenings a")) == ["Nuit Courte", "Lyon", "Kyoto"]
  })
}

test "a student has no desk, and an adviser's own film isn't on theirs" {
  play(() => {
    (ann, _, admin) = busy_school()
    expect ann.send(Server.desk.overview()) is none
    give_role(admin, "ann", :adviser)
    entries = desk_of(ann).entries
    expect entries.map(it => copy it.screening.event) == ["Oslo", "Bilbao", "Rome"]
  })
}

test "a screening stays on the desk until its last day is over in its country" {
  play(() => {
    (_, adviser, _) = ready_to_clear()
    wait_until("2027-03-10 22:00")
    expect desk_of(adviser).entries.size == 1
    wait_until("2027-03-10 23:00")
    expect desk_of(adviser).entries.size == 0
  })
}

test "a student's screenings and items are off the desk while they're disabled" with test_tabs {
  play(() => {
    (_, adviser, film) = film_with_run()
    desk = adviser.open_tab("/")
    expect desk.texts(css(".stats dd")) == ["0", "1", "1", "0"]
    disable(adviser, "ann")
    expect becomes_true(5s, () => desk.texts(css(".stats dd")) == ["0", "0", "0", "0"])
    expect adviser.open_tab("/films/{film}").texts(css(".screenings a")) == ["Nuit Courte"]

    enable(adviser, "ann")
    expect becomes_true(5s, () => desk.texts(css(".row-link")) == ["Nuit Courte"])
  })
}

test "whoever is disabled, the desk has just the others' work, and every film is still listed" {
  play(() => {
    adviser = busy_school().2
    whole = desk_of(adviser)
    films = adviser.send(Server.films.list())
    choices: List<List<Text>> = [["ann"], ["ann", "bo"], ["bo"], []]
    for disabled in choices {
      for name in ["ann", "bo"] { set_disabled(adviser, name, disabled.has(name)) }

      kept = films.filter(it => not disabled.has(it.student)).map(it => copy it.id)
      expect desk_of(adviser) == Desk {
        entries: whole.entries.filter(it => kept.has(it.screening.film_id)),
        chases: whole.chases.filter(it => kept.has(it.item.film_id)),
      }

      expect adviser.send(Server.films.list()) == films
    }
  })
}

test "an empty desk says so" with test_tabs {
  play(() => {
    tab = signed_in("admin").open_tab("/")
    expect tab.is_visible("No request is waiting for you.")
    tab.click("To chase")
    expect tab.is_visible("No request is held up by a missing permission.")
  })
}
