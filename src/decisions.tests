import tasks
import test_tabs { css, role }
import server/scenarios { becomes_true, wait }
import ../share/details { ItemDetails }
import ./helpers/accounts { give_role, invited, joined, signed_in }
import ./helpers/casts { film_with_song, ready_to_clear }
import ./helpers/clock { wait_until, with_fast_clock }
import ./helpers/film_calls {
  add_film, add_item, cut, first_permission, permit, rename_film, report, request, rescope,
  send_clear, send_decline, statuses, withdraw_permission,
}
import ./helpers/samples { scope, spring_festival }
import ./items
import ./main { play }
import ./screenings

with scenarios

test "a screening with a gap can't be cleared, and the refusal names each gap" with test_tabs {
  play(() => {
    (ann, adviser, film) = ready_to_clear()
    for title in ["Harbor", "Poster"] { add_item(ann, film, title) }
    permit(adviser, film, 1, scope([:spain]))
    permit(adviser, film, 1, scope([:france], showings: [:online]))
    expect adviser.open_tab("/films/{film}/screenings/0").is_disabled("Clear screening")
    expect send_clear(adviser, film) fails e
      and e.message == "This can't be cleared, since no one permission covers “Harbor” or “Poster”."
  })
}

test "an adviser fills a gap from the screening's own page, and clears it in one press"
    with test_tabs {
  play(() => {
    (ann, adviser, film) = film_with_song()
    _ = request(ann, film, "Nuit Courte", spring_festival())
    desk = adviser.open_tab("/")
    desk.click("Nuit Courte")
    desk.click("Record a permission for Blue Hour")
    desk.type("Granted by", "Tern Records")
    desk.type("Countries", "France")
    desk.click(role(:option, "France"))
    desk.click("Festival")
    desk.type("First day", "2027-03-08")
    desk.click("Record permission")
    expect desk.texts(css(".tally h2")) == ["Its one item is covered"]

    desk.set_network(each(:ok, :lost_reply(1)))
    desk.click("Clear screening")
    wait(45s)
    expect desk.is_visible("Admin cleared this screening.") and desk.count(css(".form-error")) == 0
  })
}

test "an adviser declines with a reason, and later clears" with test_tabs {
  play(() => {
    (ann, adviser, film) = ready_to_clear()
    desk = adviser.open_tab("/films/{film}/screenings/0")
    desk.click("Decline")
    expect desk.is_visible("Tell the student why.")
    desk.type("Message to the student", "Is the radio in scene 4 listed?")
    desk.click("Decline")

    home = ann.open_tab("/films/{film}/screenings/0")
    expect home.is_visible("Admin declined this screening.")
    expect home.texts(css(".remark")) == ["Is the radio in scene 4 listed?"]
    expect home.texts(css("main button")) == ["Ask again"]

    desk.click("Clear screening")
    expect desk.is_visible("Admin cleared this screening.") and desk.count(css(".remark")) == 0
  })
}

test "an adviser is warned before clearing a film that lists nothing" with test_tabs {
  play(() => {
    ann = joined("ann")
    film = add_film(ann, "Silence")
    _ = request(ann, film, "Nuit Courte", spring_festival())
    desk = signed_in("admin").open_tab("/films/{film}/screenings/0")
    expect desk.is_visible("The list is empty. Make sure that the film borrows nothing.")
    desk.click("Clear screening")
    expect statuses(ann, film) == [:cleared]
  })
}

test "the letter lists the permissions behind a clearance, and goes when that's reopened"
    with test_tabs {
  play(() => {
    (ann, adviser, film) = ready_to_clear()
    permit(adviser, film, 0, scope([:japan]))
    send_clear(adviser, film)
    tab = ann.open_tab("/films/{film}/screenings/0")
    tab.click("Letter of clearance")
    expect tab.texts(css(".letter dd"))
      == ["Nuit Courte", "France", "Festival", "Mar 8 – Mar 10, 2027", "Admin, on Mar 1, 2027"]
    expect tab.texts(css(".letter h3")) == ["Music: Blue Hour, by permission of Tern Records"]
    expect tab.texts(css(".letter li")) == ["France", "Festival", "Jan 1 – Dec 31, 2027"]

    rename_film(ann, film, "Ebb")
    expect becomes_true(5s, () => tab.texts(css(".letter h1")) == ["Ebb"])
    expect tab.is_visible("Cleared under the title")
      and tab.texts(css(".letter dd"))[4] == "Low Tide"

    add_item(ann, film, "Harbor")
    expect becomes_true(5s, () => tab.count(css(".letter")) == 0)
    expect tab.is_visible("This screening isn't cleared, so it has no letter.")
  })
}

test "no letter leaves out an item that was listed while the server's clock was fast"
    with test_tabs {
  play(() => {
    (ann, adviser, film) = ready_to_clear()
    send_clear(adviser, film)
    with_fast_clock(() => add_item(ann, film, "Harbor"))
    tab = ann.open_tab("/films/{film}/screenings/0/letter")
    expect tab.count(css(".letter")) == 0 and not tab.is_visible("Print or save as PDF")
  })
}

// ## Between people

test "an adviser can't clear from an outdated list, even if the new one is covered too" {
  play(() => {
    (ann, adviser, film) = ready_to_clear()
    seen = Seen.of(report(adviser, film).review)
    match each(0..3) {
      0 => {
        add_item(ann, film, "Harbor")
        permit(adviser, film, 1, scope([:worldwide]))
      }
      1 => cut(ann, film)
      else => rescope(adviser, first_permission(adviser, film, 0), scope([:worldwide]))
    }

    expect adviser.send(Server.decisions.clear(seen, "")) fails e
      and e.message.starts_with("The film's list has changed since you saw it.")
    expect statuses(ann, film) == [:waiting]
    send_clear(adviser, film)
  })
}

test "an item that overtakes a slow Clear stops it, and the adviser sees the item" with test_tabs {
  play(() => {
    (ann, adviser, film) = ready_to_clear()
    desk = adviser.open_tab("/films/{film}/screenings/0")
    desk.set_network(:late_request(2s))
    desk.click("Clear screening")
    add_item(ann, film, "Harbor")
    expect becomes_true(20s, () => desk.texts(css(".gap h3")) == ["Harbor"])
    wait(10s)
    expect desk.has_text(css("body"), "The film's list has changed since you saw it.")
    expect statuses(ann, film) == [:waiting]
  })
}

test "a list that changes under the adviser's eyes stops their next Clear, once" with test_tabs {
  play(() => {
    (ann, adviser, film) = ready_to_clear()
    desk = adviser.open_tab("/films/{film}/screenings/0")
    cut(ann, film)
    expect becomes_true(5s, () => desk.is_visible("This film lists nothing borrowed"))
    desk.click("Clear screening")
    expect desk.has_text(css("body"), "has changed since") and statuses(ann, film) == [:waiting]
    desk.click("Clear screening")
    expect statuses(ann, film) == [:cleared]
  })
}

test "when a Clear and a new item race, the screening doesn't end up cleared" {
  play(() => {
    simulate(only: [], () => {
      (ann, adviser, film) = ready_to_clear()
      clearing = Server.decisions.clear(Seen.of(report(adviser, film).review), "")
      adding = Server.items.add(film, ItemDetails { title: "Harbor" })
      replies = tasks.map_index(2, i => {
        if i == 0 { adviser.post_call(clearing) } else { ann.post_call(adding) }
      })

      expect replies[1].status() == 200
      expect statuses(ann, film) == [if replies[0].status() == 200 { :reopened } else { :waiting }]
    })
  })
}

test "of two advisers who decide at once, exactly one is heard" {
  play(() => {
    simulate(only: [], () => {
      ((ann, adviser, film), (rita, _)) = (ready_to_clear(), invited("rita", :adviser))
      seen = Seen.of(report(adviser, film).review)
      (clearing, declining) =
        (Server.decisions.clear(seen, ""), Server.decisions.decline(seen, "No"))
      replies = tasks.map_index(2, i => {
        if i == 0 { adviser.post_call(clearing) } else { rita.post_call(declining) }
      })

      expect replies.count(reply => reply.status() == 200) == 1
      expect statuses(ann, film) == [if replies[0].status() == 200 { :cleared } else { :declined }]
    })
  })
}

test "a request that was withdrawn can't be decided" {
  play(() => {
    (ann, adviser, film) = ready_to_clear()
    review = report(adviser, film).review
    ann.send(Server.screenings.withdraw(Seen.of(review.screening)))
    expect adviser.send(Server.decisions.clear(Seen.of(review), "")) fails e
      and e.message.starts_with("Someone has just changed this screening")
    expect send_clear(adviser, film) fails e and e.message.contains("has withdrawn")
    expect send_decline(adviser, film, "No") fails e and e.message.contains("has withdrawn")
  })
}

test "a student can't decide on their own film, even once they're an adviser" {
  play(() => {
    (ann, admin, film) = ready_to_clear()
    if each(false, true) { give_role(admin, "ann", :adviser) }

    expect send_clear(ann, film) fails e and e.kind is :forbidden
    expect send_decline(ann, film, "No") fails e and e.kind is :forbidden
    expect permit(ann, film, 0, scope([:worldwide])) fails e and e.kind is :forbidden
  })
}

test "a past screening keeps the list and the permissions of its last day" with test_tabs {
  play(() => {
    (ann, adviser, film) = ready_to_clear()
    for title in ["Harbor", "Dropped"] { add_item(ann, film, title) }
    permit(adviser, film, 1, scope([:spain]))
    wait_until("2027-03-08 21:00")
    cut(ann, film, 2)
    wait_until("2027-03-10 21:00")
    rescope(adviser, first_permission(adviser, film, 1), scope([:worldwide]))
    send_clear(adviser, film)

    wait_until("2027-03-11 21:00")
    rescope(adviser, first_permission(adviser, film, 1), scope([:japan]))
    permit(adviser, film, 1, scope([:france]))
    withdraw_permission(adviser, first_permission(adviser, film, 0))
    cut(ann, film)
    add_item(ann, film, "Later")

    tab = ann.open_tab("/films/{film}/screenings/0")
    expect tab.texts(css(".standing .badge")) == ["Cleared"] and tab.count(css("main button")) == 0
    expect tab.texts(css(".tally h2")) == ["All 2 items are covered"]
    expect tab.texts(css(".item h3")) == ["Blue Hour", "Harbor"]
    expect tab.texts(css(".facts li:first-child")) == ["France", "Worldwide"]

    tab.visit("/films/{film}")
    tab.click("List an item")
    expect not tab.has_text(css("dialog"), "This will reopen")
  })
}
