import test_tabs { css }
import server/scenarios
import ../share/coverage { Scope }
import ./helpers/casts { film_with_song }
import ./helpers/clock { wait_until }
import ./helpers/film_calls { add_item, cut, permit }
import ./helpers/samples { day, scope }
import ./main { play }

test "a film is covered today only where all of its items are" with scenarios, test_tabs {
  play(() => {
    (ann, adviser, film) = film_with_song()
    add_item(ann, film, "Harbor")
    permit(adviser, film, 0, scope([:worldwide], showings: [:festival, :online, :gallery]))
    permit(adviser, film, 1, scope([:spain, :france], showings: [:festival, :cinema]))
    permit(adviser, film, 1, scope([:japan]))
    permit(adviser, film, 1, scope([:worldwide], showings: [:online]))
    gallery = scope([:worldwide], showings: [:gallery])
    permit(adviser, film, 1, Scope { ..gallery, first_day: day("2027-03-02") })

    tab = ann.open_tab("/films/{film}")
    expect tab.texts(css(".reach dt"))[..3] == ["Festival", "Online", "Cinema release"]
    expect tab.texts(css(".reach dd"))
      == ["France, Japan, Spain", "Worldwide", "Nowhere", "Nowhere", "Nowhere", "Nowhere"]
  })
}

test "an item that's been cut doesn't limit that, even where the day is already over"
    with scenarios {
  play(() => {
    (ann, adviser, film) = film_with_song()
    add_item(ann, film, "Harbor")
    wait_until("2027-03-01 16:00")  // That's past midnight in Japan.
    cut(ann, film)
    permit(adviser, film, 1, scope([:japan]))
    expect ann.send(Server.reach.for_today(film)).kinds[0].territories == [:japan]
  })
}
