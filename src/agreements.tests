import test_tabs { BrowserTab, css, role }
import server/scenarios { TestClient, wait }
import ../share/details { ItemDetails }
import ./helpers/accounts { disable, give_role, joined, signed_in }
import ./helpers/agreement_calls { agreement_names, amend, apply_to, record_agreement }
import ./helpers/casts { School, both_cleared }
import ./helpers/clock { jump_to, wait_until }
import ./helpers/film_calls {
  add_film, add_item, cut, desk_of, first_permission, gaps, history_lines, report, request, rescope,
  retitle, send_clear, shown_item,
}
import ./helpers/samples { ending, festival, scope, tern_terms }
import ./items
import ./main { play }

with scenarios

test "an adviser records an agreement, under a name that no other has" with test_tabs {
  play(() => {
    adviser = signed_in("admin")
    tab = adviser.open_tab("/")
    tab.click("Agreements")
    expect tab.is_visible("No agreement has been recorded yet.")
    _ = record_agreement(adviser, "Gull", terms: tern_terms(last_day: ""))

    tab.click("Record an agreement")
    expect tab.is_focused("Name, which can't be changed later")
    tab.type("Name, which can't be changed later", "gull")
    tab.type("Granted by", "Tern Library")
    tab.type("Countries", "France")
    tab.click(role(:option, "France"))
    tab.click("Online")
    tab.type("First day", "2027-02-01")
    tab.type("Last day, if it ends", "2027-12-31")
    tab.click("Record agreement")
    expect tab.is_visible("An agreement that's in force already has that name.")
    tab.type("Name, which can't be changed later", "Tern 2027")
    tab.click("Record agreement")
    expect tab.texts(css("h1")) == ["Tern 2027"] and tab.is_visible("There are none.")
    tab.back()
    expect tab.texts(css("td")) == [
      "Tern 2027", "Tern Library", "France Online", "Feb 1 – Dec 31, 2027", "In force",
      "Gull", "Tern Library", "Worldwide Festival", "From Jan 1, 2027, with no end", "In force",
    ]
  })
}

test "a name is taken whatever its capitals or the spaces around it" {
  play(() => {
    adviser = signed_in("admin")
    for name in ["Tern 2027", "Été", "🎬".repeat(200)] { _ = record_agreement(adviser, name) }
    for name in [" TERN 2027", "tern 2027\u{a0}", "ÉTÉ"] {
      expect record_agreement(adviser, name) fails e and e.field == "name"
    }
  })
}

test "agreements go by their last day, with the endless last, and then by name" {
  play(() => {
    adviser = signed_in("admin")
    for (name, last_day) in [
      ("Wren", ""), ("Zebra", "2027-06-01"), ("Far", "9999-12-31"), ("auk", ""),
      (" tern", "2027-06-01"), ("Gull", "2027-06-01"), ("Yesterday", "2027-02-28"),
    ] {
      _ = record_agreement(adviser, name, terms: tern_terms(last_day: last_day))
    }

    expect agreement_names(adviser) == ["Yesterday", "Gull", " tern", "Zebra", "Far", "auk", "Wren"]
  })
}

// An agreement's badges in the list and on its own page, each with whether it's green.
fn badges(adviser: TestClient, id: Str) -> List<(Text, Bool)> {
  [Text("/agreements"), "/agreements/{id}"].map(address => {
    tab = adviser.open_tab(address)
    label = copy tab.texts(css("main .badge"))[0]
    (label, tab.count(css("main .badge.success", text: label)) > 0)
  })
}

test "an agreement reads Expired once its last day is over everywhere, and only its label changes"
    with test_tabs {
  play(() => {
    School { tide, tern, .. } = School()
    jump_to("2028-01-01 11:59")
    rita = signed_in("rita")
    expect badges(rita, tern) == List.filled(2, (Text("In force"), true))

    wait_until("2028-01-01 12:00")
    expect badges(rita, tern) == List.filled(2, (Text("Expired"), false))
    _ = record_agreement(rita, "Auk", terms: tern_terms(last_day: ""))
    expect agreement_names(rita) == ["Tern 2027", "Auk"]
    expect rita.open_tab("/agreements").texts(css("td .badge")) == ["Expired", "In force"]
    expect record_agreement(rita, "Tern 2027") fails e and e.field == "name"
    apply_to(rita, tern, [shown_item(rita, tide, 0)])

    amend(rita, tern, ending("2028-12-31"))
    expect badges(rita, tern) == List.filled(2, (Text("In force"), true))
  })
}

test "a withdrawn agreement reads Withdrawn, even after its last day" with test_tabs {
  play(() => {
    adviser = signed_in("admin")
    id = record_agreement(adviser, "Gull", terms: tern_terms(last_day: "2027-02-01"))
    amend(adviser, id, :withdraw)
    expect badges(adviser, id) == List.filled(2, (Text("Withdrawn"), false))
  })
}

test "a student can't list or record agreements, or tell that a name is taken" {
  play(() => {
    ann = joined("ann")
    _ = record_agreement(signed_in("admin"), "Tern 2027")
    expect agreement_names(ann) fails e and e.kind is :forbidden
    expect record_agreement(ann, each("Tern 2027", "Gull")) fails e and e.kind is :forbidden
  })
}

test "an agreement is a permission on each item, with one line in each film's history"
    with test_tabs {
  play(() => {
    school = School()
    School { ann, rita, tide, kiln, tern, .. } = school
    earlier = history_lines(ann, tide)
    apply_to(rita, tern, school.all_three())
    expect school.statuses() == [:waiting, :waiting] and gaps(rita, tide) + gaps(rita, kiln) == []
    expect desk_of(rita).chases.size == 0
    expect retitle(ann, shown_item(ann, tide, 0), "Red Hour") fails e
      and e.message.contains("Cut it")
    expect history_lines(ann, tide)
      == [Text("Applied the agreement “Tern 2027” to “Blue Hour”, “Slack Water”.")] + earlier

    send_clear(rita, tide)
    _ = request(ann, tide, "Next Year", festival(:france, "2028-03-02", "2028-03-04"))
    for page in ["", "/screenings/0", "/screenings/1"] {
      expect ann.open_tab("/films/{tide}{page}").texts(css(".permission h4"))
        == List.filled(2, Text("Permission from Tern Library, under Tern 2027"))
    }

    expect ann.open_tab("/films/{tide}/screenings/0/letter").texts(css(".letter h3")) == [
      "Music: Blue Hour, by permission of Tern Library, under Tern 2027",
      "Music: Slack Water, by permission of Tern Library, under Tern 2027",
    ]
  })
}

test "a student can't apply an agreement, or tell whether there is one" {
  play(() => {
    School { ann, tide, tern, .. } = School()
    applying = Server.agreements.apply(each(tern, "none"), 0, [shown_item(ann, tide, 0)])
    expect ann.send(applying) fails e and e.message == "Only a rights adviser can do that."
  })
}

test "nothing is applied if an item has been edited or cut, and the refusal names each" {
  play(() => {
    school = School()
    School { ann, bo, rita, tide, kiln, tern, .. } = school
    chosen = school.all_three()
    retitle(bo, chosen[2], "Ash")
    edited = "“Ember”, in Kiln, has been edited since you saw it."
    expect apply_to(rita, tern, chosen) fails e and e.message == "Nothing was applied. {edited}"

    wait_until("2027-03-03 09:00")  // Slack Water still counts for the run.
    cut(ann, tide, 1)
    expect apply_to(rita, tern, chosen) fails e
      and e.message
        == "Nothing was applied. “Slack Water”, in Low Tide, has been cut since you saw it. {edited}"

    cut(bo, kiln)  // Ash counts for nothing.
    expect apply_to(rita, tern, school.all_three()) fails e and e.message.contains("has been cut")
    expect apply_to(rita, tern, []) fails e and e.message == "Tick at least one item."
    expect school.permission_counts() == [0, 0, 0]

    apply_to(rita, tern, school.all_three()[..2])
    expect school.permission_counts() == [1, 1, 0]
  })
}

test "an item that already has the agreement is left alone" {
  play(() => {
    school = School()
    School { rita, tide, kiln, tern, .. } = school
    chosen = school.all_three()
    apply_to(rita, tern, [chosen[0], chosen[2], chosen[0]])
    (seen, lines) = (report(rita, kiln), history_lines(rita, kiln))
    apply_to(rita, tern, chosen)
    expect school.permission_counts() == [1, 1, 1]
    expect report(rita, kiln) == seen and history_lines(rita, kiln) == lines
    expect history_lines(rita, tide)[0] == "Applied the agreement “Tern 2027” to “Slack Water”."
  })
}

test "an agreement is taken off one item and applied again, but not corrected for it"
    with test_tabs {
  play(() => {
    school = both_cleared()
    School { rita, tide, kiln, tern, .. } = school
    expect rescope(rita, first_permission(rita, kiln, 0), scope([:japan])) fails e
      and e.message == "An agreement's terms can't be corrected for one item alone."

    (seen, lines) = (report(rita, tide), history_lines(rita, tide))
    tab = rita.open_tab("/films/{kiln}")
    expect tab.texts(css(".permission button")) == ["Take off"]
    tab.click("Take off Tern 2027")
    tab.click("Take it off")
    expect school.statuses() == [:cleared, :reopened] and school.permission_counts() == [1, 1, 0]
    expect report(rita, tide) == seen and history_lines(rita, tide) == lines
    expect history_lines(rita, kiln)[..2]
      == ["That reopened the clearance for Kyoto.", "Took the agreement “Tern 2027” off “Ember”."]

    apply_to(rita, tern, [shown_item(rita, kiln, 0)])
    expect school.statuses() == [:cleared, :reopened] and gaps(rita, kiln) == []
  })
}

test "an agreement that's applied after a screening is over doesn't cover it" {
  play(() => {
    school = School()
    wait_until("2027-03-04 23:00")
    apply_to(school.rita, school.tern, school.all_three())
    expect gaps(school.ann, school.tide) == ["Blue Hour", "Slack Water"]
  })
}

fn found_titles(adviser: TestClient, id: Str, text: Str) -> List<Text> {
  adviser.send(Server.agreements.search(id, text)).found.map(it => Text(it.item.details.title))
}

test "the search goes by part of a title, a holder or a film's title, whatever its capitals" {
  play(() => {
    School { ann, rita, tide, tern, .. } = School()
    ann.send(Server.items.add(tide, ItemDetails { title: "Été", usage: "Like a tern" }))
    expect found_titles(rita, tern, "tern") == ["Ember", "Blue Hour", "Slack Water"]
    expect found_titles(rita, tern, "K WAT") == ["Slack Water"]
    expect found_titles(rita, tern, " iln ") == ["Ember"]
    expect found_titles(rita, tern, "éTÉ") == ["Été"]
    expect found_titles(rita, tern, "Hour Tern") == []
    expect found_titles(ann, tern, "tern") fails e and e.kind is :forbidden
    expect ann.send(Server.agreements.one(tern)) fails e and e.kind is :forbidden
  })
}

test "it leaves out what's cut or has the agreement, and the adviser's own and disabled students' films" {
  play(() => {
    (School { ann, bo, rita, tide, tern, .. }, admin) = (School(), signed_in("admin"))
    apply_to(rita, record_agreement(rita, "Gull"), [shown_item(rita, tide, 0)])
    each(cut(ann, tide, 1), apply_to(rita, tern, [shown_item(rita, tide, 1)]))
    give_role(admin, "bo", :adviser)
    expect found_titles(rita, tern, "tern") == ["Ember", "Blue Hour"]
    expect found_titles(bo, tern, "tern") == ["Blue Hour"]
    disable(admin, "ann")
    expect found_titles(rita, tern, "tern") == ["Ember"]
  })
}

test "it shows up to 200, and says if there are more" with test_tabs {
  set_time_limit(2m)
  play(() => {
    School { ann, rita, tern, .. } = School()
    for _ in 0..10 {
      film = add_film(ann, "Reel")
      for _ in 0..20 { add_item(ann, film, "Track") }
    }

    exact = rita.send(Server.agreements.search(tern, "reel"))
    expect exact.found.size == 200 and not exact.has_more

    tab = rita.open_tab("/agreements/{tern}")
    find(tab, "e")
    expect tab.has_text(css(".alert"), "There are more than these 200.")
    tab.click(css("thead input"))
    tab.click("Apply to 200 items")
    expect tab.count(css(".alert")) == 0 and found_titles(rita, tern, "e").size == 3
  })
}

fn find(tab: BrowserTab, text: Str) {
  tab.type(css("input[name=text]"), text)
  tab.click("Find items")
}

test "an adviser ticks what they find and applies it, and the page lists it by film"
    with test_tabs {
  play(() => {
    school = School()
    tab = school.rita.open_tab("/agreements")
    tab.click("Tern 2027")
    expect tab.texts(css(".terms li")) == ["Worldwide", "Festival", "Jan 1 – Dec 31, 2027"]
    find(tab, "tern")
    expect tab.is_disabled("Apply to 0 items")
    tab.click("Select Slack Water")
    tab.click("Apply to 1 item")
    expect school.permission_counts() == [0, 1, 0]

    tab.click(css("thead input"))
    tab.click("Apply to 2 items")
    expect tab.is_visible("No item that lacks this agreement matches.")
    cut(school.ann, school.tide)
    tab.reload()
    expect tab.texts(css(".uses td"))
      == ["Kiln", "bo", "Ember", "Low Tide", "ann", "Blue Hour (cut) · Slack Water"]
  })
}

test "the page says which item was edited after it was ticked, and unticks it" with test_tabs {
  play(() => {
    school = School()
    tab = school.rita.open_tab("/agreements/{school.tern}")
    find(tab, "tern")
    tab.click(css("thead input"))
    retitle(school.bo, shown_item(school.bo, school.kiln, 0), "Ash")
    wait(10s)
    tab.click("Apply to 3 items")
    expect tab.is_visible(
      "Nothing was applied. “Ember”, in Kiln, has been edited since you saw it."
    )
    expect school.permission_counts() == [0, 0, 0] and not tab.is_checked("Select Ash")
    tab.click("Apply to 2 items")
    expect school.permission_counts() == [1, 1, 0]
  })
}

test "an agreement can be chosen wherever a permission can be recorded" with test_tabs {
  play(() => {
    school = School()
    School { ann, rita, tide, tern, .. } = school
    wait_until("2027-03-03 09:00")
    cut(ann, tide, 1)
    for (address, title) in [
      (Text("/films/{tide}"), "Blue Hour"),
      (Text("/films/{tide}/screenings/0"), "Slack Water"),
      (Text("/?tray=to_chase"), "Ember"),
    ] {
      tab = rita.open_tab(address)
      tab.click("Record a permission for {title}")
      tab.type("Under an agreement", tern)
      expect tab.texts(css("dialog li")) == ["Worldwide", "Festival", "Jan 1 – Dec 31, 2027"]
      tab.click("Apply agreement")
      expect tab.count(css("dialog")) == 0
    }

    expect school.permission_counts() == [1, 1, 1]
    run = rita.open_tab("/films/{tide}/screenings/0")
    run.click("Change its permissions")
    run.click("Take off Tern 2027")
    run.click("Take it off")
    expect school.permission_counts() == [1, 0, 1]
  })
}
