import test_tabs { css }
import server/scenarios { anonymous, wait }
import server/two_worlds
import ./amendments
import ./helpers/accounts { give_role, invited, joined, signed_in }
import ./helpers/casts { film_with_song, ready_to_clear }
import ./helpers/film_calls {
  add_film, add_item, ask_again, cut, cut_as_seen, first_permission, permit, rescope, retitle,
  send_clear, shown_item, subject, withdraw_permission, withdraw_request,
}
import ./helpers/samples { ending, scope, tern_terms }
import ./items
import ./main { play }

with scenarios

const blue_hour = Subject { number: 0, details: ItemDetails { title: "Blue Hour" } }

test "advisers share notes, newest first, and each deletes only their own" with test_tabs {
  play(() => {
    ((ann, admin, film), (rita, _)) = (ready_to_clear(), invited("rita", :adviser))
    add_item(ann, film, "Harbor")
    admin.send(Server.notes.add(film, none, "Rang the label."))
    desk = rita.open_tab("/films/{film}/screenings/0")
    desk.click("Add note")
    expect desk.is_visible("Write a note of up to 4,000 characters.")
    desk.type("New note", "They want 400.")
    desk.type("What the note is about", "Harbor")
    desk.click("Add note")
    expect desk.texts(css(".note p")) == ["They want 400.", "Rang the label."]
    expect desk.texts(css(".note strong")) == ["Harbor"]

    desk.click("Delete note")
    desk.click("Delete")
    expect desk.texts(css(".note p")) == ["Rang the label."]
      and desk.count(css(".note button")) == 0
    admins = copy rita.send(Server.notes.list(film)).notes[0].id
    expect rita.send(Server.notes.delete(film, admins)) fails e
      and e.message == "Only its author can delete a note."
  })
}

test "a student can't read, add or delete a note, even once they're an adviser" with test_tabs {
  play(() => {
    (ann, admin, film) = ready_to_clear()
    admin.send(Server.notes.add(film, blue_hour, "They want 400."))
    id = copy admin.send(Server.notes.list(film)).notes[0].id
    if each(false, true) { give_role(admin, "ann", :adviser) }

    expect ann.send(Server.notes.list(film)) fails e and e.kind is :forbidden
    expect ann.send(Server.notes.add(film, none, "Hello")) fails e and e.kind is :forbidden
    expect ann.send(Server.notes.delete(film, id)) fails e and e.kind is :forbidden
    for address in ["/films/{film}", "/films/{film}/screenings/0"] {
      tab = ann.open_tab(address)
      expect not tab.is_visible("Negotiation notes")
        and not tab.received_text().contains("They want")
    }
  })
}

test "a note stays with its film, and is closed to an adviser who's demoted" {
  play(() => {
    ((ann, admin, film), (rita, _)) = (ready_to_clear(), invited("rita", :adviser))
    rita.send(Server.notes.add(film, none, "They want 400."))
    expect rita.send(Server.notes.list(add_film(ann, "Salt"))).notes.is_empty()
    give_role(admin, "rita", :student)
    expect rita.send(Server.notes.list(film)) fails e and e.kind is :not_found
  })
}

test "a note needs something to be about" {
  play(() => {
    (ann, adviser) = (joined("ann"), signed_in("admin"))
    film = add_film(ann, "Low Tide")
    expect adviser.send(Server.notes.add(film, none, "Hello")) fails e and e.kind is :invalid
    add_item(ann, film, "Blue Hour")
    expect adviser.send(Server.notes.add(film, Subject { ..blue_hour, number: 1 }, "Hello")) fails e
      and e.kind is :not_found
  })
}

test "a note about one work doesn't move to another when the student edits the item"
    with test_tabs {
  play(() => {
    (ann, adviser, film) = film_with_song()
    desk = adviser.open_tab("/films/{film}")
    desk.type("New note", "They said yes, for free.")
    desk.type("What the note is about", "Blue Hour")
    desk.click("Add note")
    expect desk.count(css(".note .danger")) == 0
    retitle(ann, shown_item(ann, film, 0), "A Famous Hit")
    wait(5s)
    expect desk.texts(css(".note strong")) == ["Blue Hour"]
    expect desk.is_visible("The student has since edited this item. It's now “A Famous Hit”.")
  })
}

test "a note isn't saved if its item becomes another work while it's being written" with test_tabs {
  play(() => {
    (ann, adviser, film) = film_with_song()
    desk = adviser.open_tab("/films/{film}")
    desk.type("New note", "They said yes, for free.")
    desk.type("What the note is about", "Blue Hour")
    if each(false, true) {
      desk.set_network(:late_request(2s))
      desk.click("Add note")
      retitle(ann, shown_item(ann, film, 0), "A Famous Hit")
    } else {
      retitle(ann, shown_item(ann, film, 0), "A Famous Hit")
      wait(5s)
      desk.click("Add note")
    }

    wait(20s)
    expect adviser.send(Server.notes.list(film)).notes.is_empty()
    expect desk.value("New note") == "They said yes, for free."
    desk.type("What the note is about", "A Famous Hit")
    desk.click("Add note")
    wait(20s)
    expect desk.texts(css(".note strong")) == ["A Famous Hit"]
  })
}

type Move = write_note | retitle | add_item | cut_item

test "whatever a student does to the list, each note reads as it did when it was written" {
  play(() => {
    (ann, adviser) = (joined("ann"), signed_in("admin"))
    for order in 0..4.pow(3) {
      film = add_film(ann, "Low Tide")
      add_item(ann, film, "Blue Hour")
      var written = List<(Text?, Text)>()
      for i, move in [Move.write_note] + List.filled_by(3, i => Move.all[order / 4.pow(i) % 4]) {
        words: Text = "Words {i}"
        target = ann.send(Server.items.list(film)).last_where(it => not it.is_cut)?.item
        match (move, target) {
          (:add_item, _) | (_, none) => add_item(ann, film, words)
          (:retitle, some(item)) => retitle(ann, item, words)
          (:cut_item, some(item)) => cut_as_seen(ann, item)
          (:write_note, some(item)) => {
            adviser.send(Server.notes.add(film, subject(item), words))
            written.insert(0, (item.details.title, words))
          }
        }

        shown = adviser.send(Server.notes.list(film)).notes
        expect shown.map(it => (copy it.about, Text(it.text))) == written
      }
    }
  })
}

// This runs once with the note and once without. At the end the outsiders make every call, and it
// fails if any of their replies differ.
test "nothing that a student reads or does tells them that there's a note" {
  set_time_limit(5m)
  two_worlds.run(play, worlds => {
    ((ann, adviser, film), bo) = (ready_to_clear(), joined("bo"))
    _ = worlds.secretly(
      owner: adviser,
      outsiders: [ann, bo, anonymous()],
      () => adviser.post_call(Server.notes.add(film, blue_hour, "They want 400.")),
    )

    withdraw_request(ann, film)
    ask_again(ann, film)
    permission = first_permission(ann, film, 0)
    expect rescope(ann, permission, scope([:worldwide])) fails _
    expect withdraw_permission(ann, permission) fails _
    expect ann.send(Server.amendments.preview("tern", tern_terms(), ending(""))) fails _
    cut(ann, film)
    _ = add_film(ann, "Salt")  // Its id mustn't count the note's.
  })
}

// An adviser may call far more than a student can, so there's more that could give it away.
test "a student who has become an adviser can't tell what notes their film has had" {
  set_time_limit(15m)
  two_worlds.run(play, worlds => {
    ((ann, admin, film), (rita, _)) = (ready_to_clear(), invited("rita", :adviser))
    give_role(admin, "ann", :adviser)
    _ = worlds.secretly_either(
      owner: admin,
      outsiders: [ann],
      () => admin.post_call(Server.notes.add(film, blue_hour, "They want 400.")),
      () => {
        for text in ["Rang the label.", "No answer."] {
          rita.send(Server.notes.add(film, none, text))
        }

        rita.send(Server.notes.delete(film, copy rita.send(Server.notes.list(film)).notes[0].id))
        admin.post_call(Server.notes.add(film, none, "Free, if they're credited."))
      },
    )

    // The outsider copies these calls, and then reads all that they wrote.
    permit(admin, film, 0, scope([:france]))
    rescope(admin, first_permission(admin, film, 0), scope([:worldwide]))
    withdraw_permission(admin, first_permission(admin, film, 0))
    send_clear(admin, film)
    expect ann.send(Server.amendments.preview("tern", tern_terms(), ending(""))) fails _
    add_item(ann, film, "Harbor")
    withdraw_request(ann, film)
    ask_again(ann, film)
  })
}
