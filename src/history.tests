import calls { Edit, Seen }
import test_tabs { css }
import server/scenarios
import ../share/details { FilmDetails }
import ./films
import ./helpers/casts { film_with_song, ready_to_clear }
import ./helpers/film_calls {
  add_item, first_permission, report, rescope, retitle, send_clear, send_decline, shown_item,
}
import ./helpers/samples { scope }
import ./items
import ./main { play }
import ./notes
import ./permissions
import ./screenings

with scenarios

test "the history says who did what, newest first, and has nothing of the notes" with test_tabs {
  play(() => {
    (ann, adviser, film) = ready_to_clear()
    send_decline(adviser, film, "Too soon.")
    ann.send(Server.screenings.ask_again(Seen.of(report(ann, film).review.screening)))
    send_clear(adviser, film)
    adviser.send(Server.notes.add(film, none, "They want 400."))
    add_item(ann, film, "Harbor")
    retitle(ann, shown_item(ann, film, 1), "Docks")
    ann.send(Server.items.cut(Seen.of(shown_item(ann, film, 1))))
    rescope(adviser, first_permission(adviser, film, 0), scope([:spain]))
    adviser.send(Server.permissions.withdraw(Seen.of(first_permission(adviser, film, 0))))
    ann.send(Server.screenings.withdraw(Seen.of(report(ann, film).review.screening)))
    renaming = Edit.of(FilmDetails { title: "Low Tide" }, FilmDetails { title: "Ebb" })
    _ = ann.send(Server.films.update(film, renaming))

    tab = ann.open_tab("/films/{film}")
    tab.click("History")
    expect tab.texts(css(".history p")) == [
      "Renamed the film from “Low Tide” to “Ebb”.",
      "Withdrew the request for Nuit Courte.",
      "Withdrew the permission from Tern Records for “Blue Hour”.",
      "Corrected the permission from Tern Records for “Blue Hour”.",
      "Cut “Docks” from the film.",
      "Edited “Docks”, which was listed as “Harbor”.",
      "That reopened the clearance for Nuit Courte.",
      "Listed “Harbor”.",
      "Cleared Nuit Courte.",
      "Asked again about Nuit Courte.",
      "Declined Nuit Courte. Too soon.",
      "Asked about Nuit Courte.",
      "Recorded a permission from Tern Records for “Blue Hour”.",
      "Listed “Blue Hour”.",
    ]
    expect tab.texts(css(".history small"))[1..3].map(it => Text(it.cut(' ').0)) == ["ann", "Admin"]
  })
}

test "the second page starts where the first one ends" with test_tabs {
  play(() => {
    (ann, _, film) = film_with_song()
    for number in 1..=50 { add_item(ann, film, "{number}") }
    tab = ann.open_tab("/films/{film}/history")
    expect tab.texts(css(".history p")).last() == "Listed “1”."
    tab.click("Earlier")
    expect tab.texts(css(".history p")) == ["Listed “Blue Hour”."]
  })
}
