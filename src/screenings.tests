import test_tabs { BrowserTab, css, role }
import server/scenarios
import ../share/coverage { Scope, day }
import ./items { add_item }
import ./main { play }
import ./permissions { film_with_song, permit, scope }

with scenarios

fn fill_in(tab: BrowserTab, country: Str, first_day: Str, last_day: Str) {
  tab.type("Country", country)
  tab.click(role(:option, country))
  tab.type("First day", first_day)
  tab.type("Last day, if later", last_day)
}

test "the check names each item that falls short, and how" with test_tabs {
  play(() => {
    (ann, adviser, film) = film_with_song()
    for title in ["Harbor", "Poster", "Jingle"] { add_item(ann, film, title) }
    permit(adviser, film, 0, scope([:worldwide]))
    permit(adviser, film, 1, scope([:spain, :italy], showings: [:online]))
    permit(adviser, film, 1, Scope { ..scope([:france]), last_day: day("2027-06-11") })
    permit(adviser, film, 2, Scope { ..scope([:france]), first_day: day("2027-06-11") })

    tab = ann.open_tab("/films/{film}")
    tab.click("Can I screen it there?")
    fill_in(tab, "France", "2027-06-10", "2027-06-12")
    expect tab.texts(css(".tally h2")) == ["3 of 4 items fall short"]
    expect (tab.count(css(".frames span")), tab.count(css(".frames .gap"))) == (4, 3)
    expect tab.texts(css(".item h3")) == ["Harbor", "Poster", "Jingle", "Blue Hour"]
    expect tab.texts(css(".item .badge"))
      == ["Falls short", "Falls short", "Falls short", "Covered"]
    expect tab.texts(css(".unmet")) == [
      "Only Italy, Spain",
      "Only Online",
      "Not after Jun 11, 2027",
      "Not before Jun 11, 2027",
      "No permission on record",
    ]

    // With no last day, it's just the 11th.
    fill_in(tab, "France", "2027-06-11", "")
    expect tab.texts(css(".tally h2")) == ["1 of 4 items falls short"]
    expect tab.texts(css(".gap h3")) == ["Jingle"]
  })
}

test "dates that run backward get no answer" with test_tabs {
  play(() => {
    (ann, _, film) = film_with_song()
    tab = ann.open_tab("/films/{film}/check")
    fill_in(tab, "France", "2027-06-12", "2027-06-10")
    expect tab.is_visible("The last day can't be before the first.")
    expect tab.count(css(".tally")) == 0
  })
}
