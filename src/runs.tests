// A film that changes in the middle of a run, which is in France from 2 to 4 March. Times are UTC.
import test_tabs { css, role }
import server/scenarios
import ./helpers/casts { cleared_run, film_with_run }
import ./helpers/clock { wait_until }
import ./helpers/film_calls {
  add_item, ask_again, cut, desk_of, first_permission, gaps, permit, report, request, rescope,
  retitle, send_clear, send_decline, shown_item, statuses, withdraw_permission, withdraw_request,
}
import ./helpers/samples { festival, scope }
import ./main { play }

with scenarios

test "an unlicensed song that has played stops the run from being cleared, even once it's cut" {
  play(() => {
    (ann, adviser, film) = film_with_run()
    wait_until("2027-03-04 09:00")
    cut(ann, film)
    expect gaps(ann, film) == ["Blue Hour"]
    expect send_clear(adviser, film) fails e and e.message.contains("covers “Blue Hour”")

    last_day = request(ann, film, "Nuit Courte", festival(:france, "2027-03-04", "2027-03-04"))
    expect report(ann, film, last_day).findings.is_empty()
    send_clear(adviser, film, number: last_day)
    expect statuses(ann, film) == [:waiting, :cleared]
  })
}

test "a gap that was cut is marked, counted and chased" with test_tabs {
  play(() => {
    (ann, adviser, film) = film_with_run()
    wait_until("2027-03-04 09:00")
    cut(ann, film)
    desk = adviser.open_tab("/")
    expect desk.texts(css("td .status")) == ["1 gap"]
    expect desk.texts(css(".stats dd")) == ["0", "1", "1", "0"]
    desk.click("To chase")
    expect desk.texts(css(".item h3")) == ["Blue Hour"]
      and desk.texts(css(".item .badge")) == ["Cut"]
    desk.click("Nuit Courte")
    expect desk.texts(css(".gap .badge")) == ["Cut", "Falls short"]
    expect desk.is_disabled("Clear screening")
    expect desk.texts(css(".item button")) == ["Record a permission"]

    tab = ann.open_tab("/films/{film}/screenings/0")
    tab.click("Ask afresh for the remaining days.")
    expect tab.address() == "/films/{film}/check"

    desk.close()
    tab.close()
    wait_until("2027-03-11 09:00")
    later = ann.open_tab("/films/{film}/screenings/0")
    expect later.texts(css(".gap .badge")) == ["Cut", "Falls short"]
    expect later.count(css(".remedy")) == 0
  })
}

test "a cut item is chased only for the runs that it counts for" {
  play(() => {
    (ann, adviser, film) = film_with_run()
    wait_until("2027-03-04 09:00")
    cut(ann, film)
    _ = request(ann, film, "Kyoto", festival(:japan, "2027-09-01", "2027-09-03"))
    chases = desk_of(adviser).chases
    expect chases.size == 1 and chases[0].needs.map(it => Text(it.event)) == ["Nuit Courte"]
  })
}

test "an adviser changes a cut item's permissions from the run's page, and not the film's"
    with test_tabs {
  play(() => {
    (ann, adviser, film) = cleared_run()
    wait_until("2027-03-03 09:00")
    cut(ann, film)
    expect adviser.open_tab("/films/{film}").count(css(".item button")) == 0
    expect ann.open_tab("/films/{film}/screenings/0").count(css(".item button")) == 0

    desk = adviser.open_tab("/films/{film}/screenings/0")
    desk.click("Change its permissions")
    desk.click("Edit the permission from Tern Records")
    desk.type("Last day, if it ends", "2027-03-03")
    desk.click("Save")
    expect statuses(ann, film) == [:reopened] and desk.is_visible("Not after Mar 3, 2027")
    desk.click("Withdraw the permission from Tern Records")
    desk.click("Withdraw it")
    expect desk.is_visible("No permission on record")

    desk.click("Record a permission for Blue Hour")
    desk.type("Granted by", "Tern Records")
    desk.type("Countries", "France")
    desk.click(role(:option, "France"))
    desk.click("Festival")
    desk.type("First day", "2027-03-01")
    desk.click("Record permission")
    desk.click("Clear screening")
    expect statuses(ann, film) == [:cleared]
  })
}

test "a cut item's permissions are fixed once its run is over or withdrawn" {
  play(() => {
    (ann, adviser, film) = cleared_run()
    wait_until("2027-03-04 22:59")
    cut(ann, film)
    rescope(adviser, first_permission(adviser, film, 0), scope([:worldwide]))
    each(wait_until("2027-03-04 23:00"), withdraw_request(ann, film))

    (permission, refusal) =
      (first_permission(adviser, film, 0), "That item has been cut from the film.")
    expect report(adviser, film).cut_items.is_empty()
    expect permit(adviser, film, 0, scope([:spain])) fails e and e.message == refusal
    expect rescope(adviser, permission, scope([:spain])) fails e and e.message == refusal
    expect withdraw_permission(adviser, permission) fails e and e.message == refusal
  })
}

test "a covered song that's cut during the run stays in its letter, for good" with test_tabs {
  play(() => {
    (ann, _, film) = cleared_run()
    wait_until("2027-03-04 09:00")
    cut(ann, film)
    for when in ["2027-03-04 09:01", "2027-03-11 09:00"] {
      wait_until(when)
      expect statuses(ann, film) == [:cleared]
      tab = ann.open_tab("/films/{film}/screenings/0/letter")
      expect tab.texts(css(".letter h3")) == ["Music: Blue Hour, by permission of Tern Records"]
      expect tab.is_visible("Cut from the film during the run.")
      tab.close()
    }
  })
}

test "a song that's cut once the run is over isn't marked in its letter" with test_tabs {
  play(() => {
    (ann, _, film) = cleared_run()
    wait_until("2027-03-04 23:00")
    cut(ann, film)
    tab = ann.open_tab("/films/{film}/screenings/0/letter")
    expect tab.count(css(".letter h3")) == 1 and not tab.has_text(css(".letter"), "Cut from")
  })
}

test "a song counts if it's still in the film when the first day ends" {
  play(() => {
    (ann, adviser, film) = film_with_run()
    is_in_time = each(true, false)
    wait_until(if is_in_time { "2027-03-02 22:59" } else { "2027-03-02 23:00" })
    cut(ann, film)
    if is_in_time {
      expect gaps(ann, film) == [] and send_clear(adviser, film) succeeds
    } else {
      expect gaps(ann, film) == ["Blue Hour"] and send_clear(adviser, film) fails _
    }
  })
}

test "an item that's cut on the day it's listed never counts" {
  play(() => {
    (ann, adviser, film) = cleared_run()
    wait_until("2027-03-02 23:00")
    add_item(ann, film, "Harbor")
    wait_until("2027-03-03 22:59")
    cut(ann, film, 1)
    expect report(ann, film).findings.size == 1 and send_clear(adviser, film) succeeds
  })
}

test "a song that has played can't be edited into another until the run is over" {
  play(() => {
    (ann, adviser, film) = film_with_run()
    wait_until("2027-03-02 22:59")
    retitle(ann, shown_item(ann, film, 0), "Red Hour")
    if each(false, true) { send_decline(adviser, film, "It needs a permission.") }
    for when in ["2027-03-02 23:00", "2027-03-04 09:00", "2027-03-04 22:59"] {
      wait_until(when)
      expect retitle(ann, shown_item(ann, film, 0), "Green Hour") fails e
        and e.message.contains("Nuit Courte")
    }

    wait_until("2027-03-04 23:00")
    retitle(ann, shown_item(ann, film, 0), "Green Hour")
    expect gaps(ann, film) == ["Red Hour"]
  })
}

test "a run that's withdrawn frees its items, and can't be asked about again after its first day" {
  play(() => {
    (ann, _, film) = film_with_run()
    withdraw_request(ann, film)
    wait_until("2027-03-02 23:00")
    retitle(ann, shown_item(ann, film, 0), "Red Hour")
    expect ask_again(ann, film) fails e and e.message.contains("first day")
  })
}

test "the page offers Ask again until the first day ends" with test_tabs {
  play(() => {
    (ann, _, film) = film_with_run()
    withdraw_request(ann, film)
    wait_until("2027-03-02 22:59")
    tab = ann.open_tab("/films/{film}/screenings/0")
    tab.click("Ask again")
    expect statuses(ann, film) == [:waiting]

    wait_until("2027-03-02 23:00")
    tab.reload()
    tab.click("Withdraw request")
    expect tab.has_text(css("body"), "you won't be able to ask about these dates again")
    tab.click("Withdraw it")
    expect statuses(ann, film) == [:withdrawn] and tab.count(css("main button")) == 0
  })
}
