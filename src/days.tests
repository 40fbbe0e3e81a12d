// When a screening's days end, as its student and the advisers see it. Times are UTC.
import test_tabs { css }
import server/scenarios { TestClient, checkpoint }
import ../share/status { Status }
import ../share/territory { Territory }
import ./films
import ./helpers/casts { cleared_run, film_with_song }
import ./helpers/clock { wait_until }
import ./helpers/film_calls {
  add_item, desk_of, permit, request, send_clear, send_decline, statuses, withdraw_request,
}
import ./helpers/mailbox { news_to, wait_for_mail }
import ./helpers/samples { festival, scope }
import ./main { play }

with scenarios

// As `film_with_song`, with screenings on 2 March that are cleared for Japan, the United States and
// the whole world.
fn cleared_in_three_places() -> (TestClient, TestClient, Text) {
  (ann, adviser, film) = film_with_song()
  permit(adviser, film, 0, scope([:worldwide]))
  for number, territory in [Territory.japan, :united_states, :worldwide] {
    _ = request(ann, film, territory.label, festival(territory, "2027-03-02", "2027-03-02"))
    send_clear(adviser, film, number: number)
  }

  (ann, adviser, film)
}

test "an item reopens a screening until its last day is over in its own country" {
  cases: List<(Text, List<Status>)> = [
    ("2027-03-02 14:59", [:reopened, :reopened, :reopened]),
    ("2027-03-02 15:00", [:cleared, :reopened, :reopened]),
    ("2027-03-03 09:59", [:cleared, :reopened, :reopened]),
    ("2027-03-03 10:00", [:cleared, :cleared, :reopened]),
    ("2027-03-03 11:59", [:cleared, :cleared, :reopened]),
    ("2027-03-03 12:00", [:cleared, :cleared, :cleared]),
  ]

  play(() => {
    (ann, _, film) = cleared_in_three_places()
    (when, expected) = cases[each(0..6)]
    wait_until(when)
    add_item(ann, film, "Harbor")
    expect statuses(ann, film) == expected
  })
}

test "once it's midnight in Tokyo, that day's screening is final, and keeps its letter"
    with test_tabs {
  play(() => {
    (ann, adviser, film) = cleared_in_three_places()
    wait_until("2027-03-02 15:00")
    since = checkpoint()
    add_item(ann, film, "Harbor")
    wait_for_mail()
    expect news_to("ann", since).sorted() == [
      "Your film is no longer cleared for United States, and needs a new decision.",
      "Your film is no longer cleared for Worldwide, and needs a new decision.",
    ]

    expect ann.open_tab("/films/{film}/screenings/0/letter").texts(css(".letter h3"))
      == ["Music: Blue Hour, by permission of Tern Records"]
    expect request(ann, film, "Late", festival(:japan, "2027-03-02", "2027-03-02")) fails e
      and e.message == "That day has already passed."
    expect send_decline(adviser, film, "Too late") fails e
      and e.message == "That screening's dates have passed."
    expect withdraw_request(ann, film) fails e
      and e.message == "That screening's dates have passed."

    expect desk_of(adviser).entries.map(it => copy it.screening.event)
      == ["United States", "Worldwide"]
    expect ann.send(Server.films.mine())[0].counts.upcoming == 2
  })
}

test "a run that ends up reopened says which days it was cleared for, and has no letter"
    with test_tabs {
  play(() => {
    (when, verdict) = each(
      ("2027-03-02 09:00", "Not cleared in time"),
      ("2027-03-02 22:59", "Not cleared in time"),
      ("2027-03-02 23:00", "Cleared through Mar 2, 2027, then reopened"),
      ("2027-03-04 09:00", "Cleared through Mar 3, 2027, then reopened"),
    )
    (ann, _, film) = cleared_run()
    wait_until(when)
    add_item(ann, film, "Harbor")
    wait_until("2027-03-04 22:59")
    tab = ann.open_tab("/films/{film}/screenings/0")
    expect tab.texts(css(".standing .badge")) == ["Reopened"]

    wait_until("2027-03-05 09:00")
    tab.reload()
    expect tab.texts(css(".standing .badge")) == [verdict]
      and not tab.is_visible("Letter of clearance")
    tab.visit("/films/{film}/screenings/0/letter")
    expect tab.is_visible("This screening isn't cleared, so it has no letter.")
    tab.visit("/films/{film}")
    tab.click("Past screenings (1)")
    expect tab.texts(css("details .badge")) == [verdict]
  })
}
