import calls { Seen }
import test_tabs { css }
import server/scenarios { anonymous }
import server/two_worlds
import ./account { joined, signed_in }
import ./decisions { ready_to_clear }
import ./films { add_film }
import ./items { add_item, shown_item }
import ./main { play }
import ./people { id_of, invited }
import ./permissions { first_permission, rescope, scope }
import ./screenings { report }

with scenarios

test "advisers share notes, newest first, and each deletes only their own" with test_tabs {
  play(() => {
    ((ann, admin, film), (rita, _)) = (ready_to_clear(), invited("rita", :adviser))
    add_item(ann, film, "Harbor")
    admin.send(Server.notes.add(film, none, "Rang the label."))
    desk = rita.open_tab("/films/{film}/screenings/0")
    desk.click("Add note")
    expect desk.is_visible("Write a note of up to 4,000 characters.")
    desk.type("New note", "They want 400.")
    desk.type("What the note is about", "Harbor")
    desk.click("Add note")
    expect desk.texts(css(".note p")) == ["They want 400.", "Rang the label."]
    expect desk.texts(css(".note strong")) == ["Harbor"]

    desk.click("Delete note")
    desk.click("Delete")
    expect desk.texts(css(".note p")) == ["Rang the label."]
      and desk.count(css(".note button")) == 0
    admins = copy rita.send(Server.notes.list(film)).notes[0].id
    expect rita.send(Server.notes.delete(film, admins)) fails e
      and e.message == "Only its author can delete a note."
  })
}

test "a student can't read, add or delete a note, even once they're an adviser" with test_tabs {
  play(() => {
    (ann, admin, film) = ready_to_clear()
    admin.send(Server.notes.add(film, 0, "They want 400."))
    id = copy admin.send(Server.notes.list(film)).notes[0].id
    if each(false, true) {
      admin.send(Server.people.set_role(id_of(admin, "ann"), :adviser))
    }

    expect ann.send(Server.notes.list(film)) fails e and e.kind is :forbidden
    expect ann.send(Server.notes.add(film, none, "Hello")) fails e and e.kind is :forbidden
    expect ann.send(Server.notes.delete(film, id)) fails e and e.kind is :forbidden
    for address in ["/films/{film}", "/films/{film}/screenings/0"] {
      tab = ann.open_tab(address)
      expect not tab.is_visible("Negotiation notes")
        and not tab.received_text().contains("They want")
    }
  })
}

test "a note stays with its film, and is closed to an adviser who's demoted" {
  play(() => {
    ((ann, admin, film), (rita, rita_id)) = (ready_to_clear(), invited("rita", :adviser))
    rita.send(Server.notes.add(film, none, "They want 400."))
    expect rita.send(Server.notes.list(add_film(ann, "Salt"))).notes.is_empty()
    admin.send(Server.people.set_role(rita_id, :student))
    expect rita.send(Server.notes.list(film)) fails e and e.kind is :not_found
  })
}

test "a note needs something to be about" {
  play(() => {
    (ann, adviser) = (joined("ann"), signed_in("admin"))
    film = add_film(ann, "Low Tide")
    expect adviser.send(Server.notes.add(film, none, "Hello")) fails e and e.kind is :invalid
    add_item(ann, film, "Blue Hour")
    expect adviser.send(Server.notes.add(film, 1, "Hello")) fails e and e.kind is :not_found
  })
}

// This runs once with the note and once without. At the end the outsiders make every call, and it
// fails if any of their replies differ.
test "nothing that a student reads or does tells them that there's a note" {
  set_time_limit(5m)
  two_worlds.run(play, worlds => {
    ((ann, adviser, film), bo) = (ready_to_clear(), joined("bo"))
    _ = worlds.secretly(
      owner: adviser,
      outsiders: [ann, bo, anonymous()],
      () => adviser.post_call(Server.notes.add(film, 0, "They want 400.")),
    )

    ann.send(Server.screenings.withdraw(Seen.of(report(ann, film).review.screening)))
    ann.send(Server.screenings.ask_again(Seen.of(report(ann, film).review.screening)))
    permission = first_permission(ann, film, 0)
    expect rescope(ann, permission, scope([:worldwide])) fails _
    expect ann.send(Server.permissions.withdraw(Seen.of(permission))) fails _
    ann.send(Server.items.cut(Seen.of(shown_item(ann, film, 0))))
  })
}
