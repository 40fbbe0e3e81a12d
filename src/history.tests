import test_tabs { css }
import server/scenarios
import ./helpers/casts { film_with_song, ready_to_clear }
import ./helpers/film_calls {
  add_item, ask_again, cut, first_permission, rename_film, rescope, retitle, send_clear,
  send_decline, shown_item, withdraw_permission, withdraw_request,
}
import ./helpers/samples { scope }
import ./main { play }
import ./notes

with scenarios

test "the history says who did what, newest first, and has nothing of the notes" with test_tabs {
  play(() => {
    (ann, adviser, film) = ready_to_clear()
    send_decline(adviser, film, "Too soon.")
    ask_again(ann, film)
    send_clear(adviser, film)
    adviser.send(Server.notes.add(film, none, "They want 400."))
    add_item(ann, film, "Harbor")
    retitle(ann, shown_item(ann, film, 1), "Docks")
    cut(ann, film, 1)
    rescope(adviser, first_permission(adviser, film, 0), scope([:spain]))
    withdraw_permission(adviser, first_permission(adviser, film, 0))
    withdraw_request(ann, film)
    rename_film(ann, film, "Ebb")

    tab = ann.open_tab("/films/{film}")
    tab.click("History")
    expect tab.texts(css(".history p")) == [
      "Renamed the film from “Low Tide” to “Ebb”.",
      "Withdrew the request for Nuit Courte.",
      "Withdrew the permission from Tern Records for “Blue Hour”.",
      "Corrected the permission from Tern Records for “Blue Hour”.",
      "Cut “Docks” from the film.",
      "Edited “Docks”, which was listed as “Harbor”.",
      "That reopened the clearance for Nuit Courte.",
      "Listed “Harbor”.",
      "Cleared Nuit Courte.",
      "Asked again about Nuit Courte.",
      "Declined Nuit Courte. Too soon.",
      "Asked about Nuit Courte.",
      "Recorded a permission from Tern Records for “Blue Hour”.",
      "Listed “Blue Hour”.",
    ]
    expect tab.texts(css(".history small"))[1..3].map(it => Text(it.cut(' ').0)) == ["ann", "Admin"]
  })
}

test "the second page starts where the first one ends" with test_tabs {
  play(() => {
    (ann, _, film) = film_with_song()
    for number in 1..=50 { add_item(ann, film, "{number}") }
    tab = ann.open_tab("/films/{film}/history")
    expect tab.texts(css(".history p")).last() == "Listed “1”."
    tab.click("Earlier")
    expect tab.texts(css(".history p")) == ["Listed “Blue Hour”."]
  })
}
