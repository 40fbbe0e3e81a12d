import test_tabs { css }
import server/scenarios
import ./films
import ./helpers/accounts { joined, signed_in }
import ./helpers/clock { wait_until }
import ./helpers/film_calls {
  add_film, add_item, cut_as_seen, report, request, retitle, shown_item,
}
import ./helpers/samples { spring_festival }
import ./main { play }

with scenarios

test "a student lists, corrects and cuts an item" with test_tabs {
  play(() => {
    ann = joined("ann")
    tab = ann.open_tab("/films/{add_film(ann, "Low Tide")}")
    expect tab.is_visible("Nothing is listed")
    tab.click("List an item")
    tab.type("Title", "Harbor, 1962")
    tab.type("What it is", "footage")
    tab.type("Who owns it, if you know", "Coast Archive")
    tab.click("Add to the list")
    expect tab.texts(css(".item .byline")) == ["Footage · Coast Archive"]

    tab.click("Edit Harbor, 1962")
    tab.type("Title", "Harbor, 1963")
    tab.click("Save")
    expect tab.texts(css(".item h3")) == ["Harbor, 1963"]

    tab.click("Cut Harbor, 1963")
    tab.click("Cut it")
    expect tab.is_visible("Nothing is listed") and tab.is_visible("Cut from the film (1)")
  })
}

test "only its student changes a film's list, and a stranger can't tell that it exists" {
  play(() => {
    ann = joined("ann")
    film = add_film(ann, "Low Tide")
    add_item(ann, film, "Blue Hour")
    item = shown_item(ann, film, 0)
    for (other, kind) in [
      (joined("bo"), calls.CallErrorKind.not_found),
      (signed_in("admin"), calls.CallErrorKind.forbidden),
    ] {
      expect add_item(other, film, "Theirs") fails e and e.kind == kind
      expect retitle(other, item, "Theirs") fails e and e.kind == kind
      expect cut_as_seen(other, item) fails e and e.kind == kind
    }
  })
}

test "an item isn't cut or edited from a screen that's behind" {
  play(() => {
    ann = joined("ann")
    film = add_film(ann, "Low Tide")
    add_item(ann, film, "Blue Hour")
    old_item = shown_item(ann, film, 0)
    retitle(ann, old_item, "Red Hour")
    expect cut_as_seen(ann, old_item) fails e and e.code == "changed_elsewhere"
    expect retitle(ann, old_item, "Green Hour") fails e and e.code == "changed_elsewhere"

    item = shown_item(ann, film, 0)
    cut_as_seen(ann, item)
    expect retitle(ann, item, "Green Hour") fails e
      and e.message == "That item has been cut from the film."
    expect retitle(ann, ShownItem { ..item, number: each(-1, 1) }, "X") fails e
      and e.kind is :not_found
  })
}

test "a past screening names an item as it was listed then, though it's edited later" {
  play(() => {
    ann = joined("ann")
    film = add_film(ann, "Low Tide")
    add_item(ann, film, "Blue Hour")
    _ = request(ann, film, "Nuit Courte", spring_festival())
    wait_until("2027-03-11 21:00")
    for title in ["Another Song", "A Third Song"] {
      retitle(ann, shown_item(ann, film, 0), title)
      expect shown_item(ann, film, 0).details.title == title
      expect report(ann, film).findings.map(it => Text(it.details.title)) == ["Blue Hour"]
    }
  })
}

test "a film can be deleted only until it lists something" with test_tabs {
  play(() => {
    ann = joined("ann")
    (kept, mistake) = (add_film(ann, "Low Tide"), add_film(ann, "Oops"))
    add_item(ann, kept, "Blue Hour")
    expect not ann.open_tab("/films/{kept}").is_visible("Delete film")
    expect ann.send(Server.films.delete(kept)) fails e and e.message.contains("has a record")

    tab = ann.open_tab("/films/{mistake}")
    tab.click("Delete film")
    tab.click("Delete")
    expect tab.texts(css("h2")) == ["Low Tide"]
  })
}
