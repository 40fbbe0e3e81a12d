// The names, the title and the terms that a letter of clearance gives.
import calls { Edit, Seen }
import tasks
import test_tabs { css }
import server/scenarios { TestClient }
import ../share/coverage { Showing }
import ../share/details { FilmDetails, Terms }
import ./account
import ./decisions
import ./films
import ./helpers/accounts { disable, give_role, invited, rename, signed_in }
import ./helpers/agreement_calls { amend }
import ./helpers/casts { School, both_cleared, ready_to_clear }
import ./helpers/clock { wait_until }
import ./helpers/film_calls { history_lines, rename_film, report, send_clear, statuses }
import ./helpers/samples { ending, scope, tern_terms }
import ./main { play }

with scenarios, test_tabs

// As `ready_to_clear`, with Rita as the adviser.
fn ann_and_rita() -> (TestClient, TestClient, Text) {
  ((ann, _, film), (rita, _)) = (ready_to_clear(), invited("rita", :adviser))
  rename(ann, "Ann")
  rename(rita, "Rita")
  (ann, rita, film)
}

test "a letter gives the names that it was cleared under" {
  play(() => {
    (ann, rita, film) = ann_and_rita()
    send_clear(rita, film)
    rename(ann, "Someone Else")
    rename(rita, "R. Vale")
    tab = ann.open_tab("/films/{film}/screenings/0/letter")
    expect tab.texts(css(".letter hgroup p")) == ["Letter of clearance", "A film by Ann"]
    expect tab.texts(css(".letter dd")).last() == "Rita, on Mar 1, 2027"
    expect not tab.has_text(css("main"), "Someone Else") and not tab.has_text(css("main"), "Vale")
  })
}

test "a decision is refused if the student's name has changed since the adviser saw it" {
  play(() => {
    (ann, rita, film) = ann_and_rita()
    seen = Seen.of(report(rita, film).review)
    rename(ann, "Someone Else")
    deciding = each(Server.decisions.clear(seen, ""), Server.decisions.decline(seen, "No"))
    expect rita.send(deciding) fails e and e.message.starts_with("The student's name has changed")
    expect statuses(ann, film) == [:waiting]
  })
}

test "nothing that's done to anyone's account changes a word of a letter, even a past one" {
  play(() => {
    ((ann, rita, film), admin) = (ann_and_rita(), signed_in("admin"))
    send_clear(rita, film)
    if each(false, true) { wait_until("2027-03-13 21:00") }
    tab = admin.open_tab("/films/{film}/screenings/0/letter")
    [letter] = tab.texts(css(".letter")) else panic("there's no letter")
    for (user, name) in [(ann, "ann"), (rita, "rita")] {
      for change in 0..3 {
        match change {
          0 => rename(user, "Not {name}")
          1 => give_role(admin, name, if name == "ann" { :adviser } else { :student })
          else => disable(admin, name)
        }

        tab.reload()
        expect tab.texts(css(".letter")) == [letter]
      }
    }
  })
}

test "when a Clear and a new name race, a letter can only have the name that the adviser saw" {
  play(() => {
    (ann, rita, film) = ann_and_rita()
    clearing = Server.decisions.clear(Seen.of(report(rita, film).review), "")
    renaming = Server.account.rename(Edit.of("Ann", "Someone Else"))
    replies = simulate(only: [], () => tasks.map_index(2, i => {
      if i == 0 { rita.post_call(clearing) } else { ann.post_call(renaming) }
    }))

    expect replies[1].status() == 200
    tab = ann.open_tab("/films/{film}/screenings/0/letter")
    expect tab.texts(css(".letter hgroup p"))
      == if replies[0].status() == 200 { ["Letter of clearance", "A film by Ann"] } else { [] }
  })
}

// As `both_cleared`, once a slip in the agreement's last day has reopened both and been put right.
fn both_reopened() -> School {
  school = both_cleared()
  for last_day in ["2027-03-03", "2027-12-31"] { amend(school.rita, school.tern, ending(last_day)) }
  expect school.statuses() == [:reopened, :reopened]
  school
}

test "a decision is refused if the film has been renamed since the adviser saw it" {
  play(() => {
    School { ann, rita, tide, .. } = both_reopened()
    seen = Seen.of(report(rita, tide).review)
    rename_film(ann, tide, "Ebb")
    for deciding in [Server.decisions.clear(seen, ""), Server.decisions.decline(seen, "No")] {
      expect rita.send(deciding) fails e
        and e.message.starts_with("Someone has just changed this screening or its film.")
    }

    expect statuses(ann, tide) == [:reopened]
    send_clear(rita, tide)
    tab = ann.open_tab("/films/{tide}/screenings/0/letter")
    expect tab.texts(css(".letter h1")) == ["Ebb"] and not tab.is_visible("Cleared under the title")
  })
}

test "a new logline is one line of history, and doesn't stop a decision" {
  play(() => {
    School { ann, rita, tide, .. } = both_reopened()
    (seen, earlier) = (Seen.of(report(rita, tide).review), history_lines(ann, tide))
    details = FilmDetails { title: "Low Tide", logline: "The sea goes out." }
    for saved in [FilmDetails { title: "Low Tide" }, details] {
      expect ann.send(Server.films.update(tide, Edit.of(saved, details))) == details
    }

    expect history_lines(ann, tide) == [Text("Edited the logline.")] + earlier
    rita.send(Server.decisions.clear(seen, ""))
    expect statuses(ann, tide) == [:cleared]
  })
}

test "a letter says Worldwide and Every kind, and doesn't list what those include" {
  play(() => {
    school = both_cleared()
    widest = scope([:japan, :worldwide], showings: Showing.all.map(it => it))
    amend(school.rita, school.tern, :correct(Terms { ..tern_terms(), scope: widest }))
    expect school.statuses() == [:cleared, :cleared]
    facts: List<Text> = ["Worldwide", "Every kind", "Jan 1 – Dec 31, 2027"]
    tab = school.ann.open_tab("/films/{school.tide}/screenings/0/letter")
    expect tab.texts(css(".letter li")) == facts + facts
  })
}
