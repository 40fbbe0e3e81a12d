import test_tabs { css }
import server/scenarios { TestClient }
import ../share/coverage { festival }
import ./account { joined, signed_in }
import ./films { add_film }
import ./items { add_item }
import ./main { play }
import ./permissions { film_with_song, permit, scope }
import ./screenings { report, request, spring_festival, statuses }

with scenarios

pub fn send_clear(adviser: TestClient, film_id: Str, number: Int = 0) {
  adviser.send(Server.decisions.clear(Seen.of(report(adviser, film_id, number: number).review), ""))
}

pub fn send_decline(adviser: TestClient, film_id: Str, reason: Str) {
  adviser.send(Server.decisions.decline(Seen.of(report(adviser, film_id).review), reason))
}

// As `film_with_song`, with a waiting request that the song's permission covers.
pub fn ready_to_clear() -> (TestClient, TestClient, Text) {
  (ann, adviser, film) = film_with_song()
  permit(adviser, film, 0, scope([:france]))
  _ = request(ann, film, "Nuit Courte", spring_festival())
  (ann, adviser, film)
}

test "a screening with a gap can't be cleared, and the refusal names each gap" with test_tabs {
  play(() => {
    (ann, adviser, film) = ready_to_clear()
    for title in ["Harbor", "Poster"] { add_item(ann, film, title) }
    permit(adviser, film, 1, scope([:spain]))
    permit(adviser, film, 1, scope([:france], showings: [:online]))
    expect adviser.open_tab("/films/{film}/screenings/0").is_disabled("Clear screening")
    expect send_clear(adviser, film) fails e
      and e.message == "This can't be cleared, since no one permission covers “Harbor” or “Poster”."
  })
}

test "an adviser declines with a reason, and later clears" with test_tabs {
  play(() => {
    (ann, adviser, film) = ready_to_clear()
    desk = adviser.open_tab("/films/{film}/screenings/0")
    desk.click("Decline")
    expect desk.is_visible("Tell the student why.")
    desk.type("Message to the student", "Is the radio in scene 4 listed?")
    desk.click("Decline")

    home = ann.open_tab("/films/{film}/screenings/0")
    expect home.is_visible("Admin declined this screening.")
    expect home.texts(css(".remark")) == ["Is the radio in scene 4 listed?"]
    expect home.texts(css("main button")) == ["Ask again"]

    desk.click("Clear screening")
    expect desk.is_visible("Admin cleared this screening.") and desk.count(css(".remark")) == 0
  })
}

test "adding an item reopens the clearances to come, and the student is warned" with test_tabs {
  play(() => {
    (ann, adviser, film) = ready_to_clear()
    for event in ["Second", "Third"] {
      _ = request(ann, film, event, festival(:france, "2027-12-31", "2027-12-31"))
    }

    for number in [0, 1] { send_clear(adviser, film, number: number) }
    tab = ann.open_tab("/films/{film}")
    tab.click("List an item")
    expect tab.is_visible("This will reopen 2 cleared screenings.")
    tab.type("Title", "Harbor")
    tab.click("Add to the list")
    expect tab.texts(css(".screenings .badge")) == ["Reopened", "Reopened", "Waiting"]
    tab.click("Nuit Courte")
    expect tab.texts(css(".remark")) == ["“Harbor” was added to the film."]

    // Covering the new item isn't enough, since only an adviser clears.
    permit(adviser, film, 1, scope([:france]))
    expect statuses(ann, film) == [:reopened, :reopened, :waiting]
    send_clear(adviser, film)
    expect statuses(ann, film) == [:cleared, :reopened, :waiting]
  })
}

test "an adviser is warned before clearing a film that lists nothing" with test_tabs {
  play(() => {
    ann = joined("ann")
    film = add_film(ann, "Silence")
    _ = request(ann, film, "Nuit Courte", spring_festival())
    desk = signed_in("admin").open_tab("/films/{film}/screenings/0")
    expect desk.is_visible("The list is empty. Make sure that the film borrows nothing.")
    desk.click("Clear screening")
    expect statuses(ann, film) == [:cleared]
  })
}
