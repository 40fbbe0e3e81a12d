import test_tabs { css, role }
import server/scenarios { becomes_true }
import ./helpers/casts { film_with_song }
import ./helpers/film_calls {
  first_permission, permit, rescope, retitle, shown_item, withdraw_permission,
}
import ./helpers/samples { scope }
import ./main { play }

with scenarios

test "an adviser records, corrects and withdraws a permission, as the student watches"
    with test_tabs {
  play(() => {
    (ann, adviser, film) = film_with_song()
    (desk, home) = (adviser.open_tab("/films/{film}"), ann.open_tab("/films/{film}"))
    desk.click("Record a permission for Blue Hour")
    desk.type("Granted by", "Tern Records")
    for country in ["Spain", "France"] {
      desk.type("Countries", country)
      desk.click(role(:option, country))
    }

    desk.click("Online")
    desk.click("Festival")
    desk.type("First day", "2027-02-01")
    desk.click("Record permission")
    facts = css(".permission li")
    expect becomes_true(5s, () => home.count(facts) == 3)
    expect home.texts(facts)
      == ["France, Spain", "Festival, Online", "From Feb 1, 2027, with no end"]
    expect home.texts(css(".item button")) == ["Cut"]

    desk.click("Edit the permission from Tern Records")
    desk.type("Last day, if it ends", "2028-01-31")
    desk.click("Save")
    expect desk.texts(facts)[2] == "Feb 1, 2027 – Jan 31, 2028"

    desk.click("Withdraw the permission from Tern Records")
    desk.click("Withdraw it")
    expect desk.count(facts) == 0 and desk.is_visible("No permission on record")
  })
}

test "the European Union is entered as its members, which can be removed again" with test_tabs {
  play(() => {
    (_, adviser, film) = film_with_song()
    desk = adviser.open_tab("/films/{film}")
    desk.click("Record a permission for Blue Hour")
    desk.type("Countries", "Norway")
    desk.click(role(:option, "Norway"))
    desk.press_in("Countries", "backspace")
    expect desk.count(css(".chip")) == 0
    desk.type("Countries", "eu")
    desk.click(role(:option, "European Union"))
    expect desk.count(css(".chip")) == 27
  })
}

test "the form says what a permission lacks" with test_tabs {
  play(() => {
    (_, adviser, film) = film_with_song()
    desk = adviser.open_tab("/films/{film}")
    desk.click("Record a permission for Blue Hour")
    desk.type("Granted by", "Tern Records")
    desk.type("First day", "2027-02-01")
    desk.type("Last day, if it ends", "2027-01-31")
    desk.click("Record permission")
    expect desk.is_visible("Choose at least one country, or Worldwide.")
    expect desk.is_visible("Tick at least one kind of showing.")

    desk.type("Countries", "world")
    desk.click(role(:option, "Worldwide"))
    desk.click("Festival")
    desk.click("Record permission")
    expect desk.has_text(css("dialog"), "The last day can't be before the first.")
  })
}

test "a student can't record, correct or withdraw a permission" {
  play(() => {
    (ann, adviser, film) = film_with_song()
    permit(adviser, film, 0, scope([:france]))
    permission = first_permission(ann, film, 0)
    expect permit(ann, film, 0, scope([:worldwide])) fails e and e.kind is :forbidden
    expect rescope(ann, permission, scope([:worldwide])) fails e and e.kind is :forbidden
    expect withdraw_permission(ann, permission) fails e and e.kind is :forbidden
  })
}

test "a permission never ends up on a different work" {
  play(() => {
    (ann, adviser, film) = film_with_song()
    seen = shown_item(adviser, film, 0)
    retitle(ann, seen, "A Famous Hit")
    terms = Terms { grantor: "Tern Records", scope: scope([:france]) }
    expect adviser.send(Server.permissions.record(Seen.of(seen), terms)) fails e
      and e.code == "changed_elsewhere"

    permit(adviser, film, 0, scope([:france]))
    expect retitle(ann, shown_item(ann, film, 0), "Another Hit") fails e
      and e.message.contains("Cut it, and list the new one")
  })
}

test "a permission isn't corrected or withdrawn from a screen that's behind" {
  play(() => {
    (_, adviser, film) = film_with_song()
    permit(adviser, film, 0, scope([:france]))
    seen = first_permission(adviser, film, 0)
    rescope(adviser, seen, scope([:spain]))
    expect rescope(adviser, seen, scope([:japan])) fails e and e.code == "changed_elsewhere"
    expect withdraw_permission(adviser, seen) fails e and e.code == "changed_elsewhere"
  })
}
