// Times are UTC. `School` has the cast.
import calls { Seen }
import tasks
import test_tabs { BrowserTab, css }
import server/scenarios { TestClient, becomes_true, checkpoint, kill, start, wait }
import ../share/coverage { Occasion }
import ../share/status { Status }
import ./decisions
import ./helpers/accounts { disable, give_role, rename, signed_in }
import ./helpers/agreement_calls { amend, apply_to }
import ./helpers/casts { School, both_ready }
import ./helpers/clock { wait_until }
import ./helpers/film_calls {
  add_film, add_item, ask_again, cut, first_permission, gaps, history_lines, ready_requests,
  rename_film, report, request, send_clear, send_decline, shown_item, statuses, withdraw_permission,
  withdraw_request,
}
import ./helpers/mailbox { mail_counts, mail_to, wait_for_mail }
import ./helpers/samples { ending, festival }
import ./items
import ./main { play }
import ./screenings

with scenarios

fn School.take_agreement_off(self, film_id: Str, item_number: Int) {
  withdraw_permission(@sam, first_permission(@sam, film_id, item_number))
}

test "a request gets the same report, line of history and mail as from its own page" {
  play(() => {
    School { ann, rita, tide, tern, .. } = both_ready()
    (twin, since, remark) = (add_film(ann, "Low Tide"), checkpoint(), each("", "Good luck"))
    for line in rita.send(Server.items.list(tide)) {
      ann.send(Server.items.add(twin, line.item.details))
    }

    _ = ann.send(Server.screenings.ask(twin, report(ann, tide).request))
    apply_to(rita, tern, [shown_item(rita, twin, 0), shown_item(rita, twin, 1)])
    rita.send(Server.decisions.clear(Seen.of(report(rita, twin).review), remark))
    earlier = history_lines(ann, tide)
    expect rita.send(Server.ready.clear(ready_requests(rita), remark))
      == Outcome { cleared: 2, left: [] }

    var alone = report(ann, twin)
    together = report(ann, tide)
    alone.review.screening.film_id = tide
    alone.review.screening.since = together.review.screening.since
    expect together == alone and together.decided_by == "rita" and together.remark == remark
    expect history_lines(ann, tide) == [copy history_lines(ann, twin)[0]] + earlier

    // The two mails differ only by the film's id, which is in the link.
    wait_for_mail()
    mail = mail_to("ann", since).map(it => copy it.body)
    [about_tide] = mail.filter(it => it.contains(tide)) else panic("there should be one")
    expect mail.filter(it => it.contains(twin)) == [about_tide.replace(tide, twin)]
  })
}

type Meanwhile = withdrawn | declined | cleared | gap | disabled | new_list | new_title | new_name

test "a request that has changed is left as it is, with the reason, and doesn't hold up the rest" {
  play(() => {
    (school, admin) = (both_ready(), signed_in("admin"))
    School { bo, rita, sam, kiln, tern, .. } = school
    listed = ready_requests(rita).reversed()
    (status, reason): (Status, Str) = match each(Meanwhile.all) {
      :withdrawn => {
        withdraw_request(bo, kiln)
        (:withdrawn, "It's withdrawn.")
      }
      :declined => {
        send_decline(sam, kiln, "Too soon.")
        (:declined, "It has been declined.")
      }
      :cleared => {
        send_clear(sam, kiln)
        (:cleared, "It has already been cleared.")
      }
      :gap => {
        school.take_agreement_off(kiln, 0)
        (:waiting, "It now has a gap: “Ember”.")
      }
      :disabled => {
        disable(admin, "bo")
        (:waiting, "Its student has been disabled.")
      }
      :new_list => {
        add_item(bo, kiln, "Ash")
        apply_to(sam, tern, [shown_item(sam, kiln, 1)])
        (:waiting, "The film's list has changed since you saw it.")
      }
      :new_title => {
        rename_film(bo, kiln, "Oven")
        (:waiting, "The film's title has changed since you saw it.")
      }
      :new_name => {
        rename(bo, "Cy")
        (:waiting, "The student's name has changed since you saw it.")
      }
    }

    wait_for_mail()
    (seen, lines, since) = (report(rita, kiln), history_lines(rita, kiln), checkpoint())
    outcome = rita.send(Server.ready.clear(listed, "Good luck"))
    expect outcome == Outcome { cleared: 1, left: [Left { position: 0, reason }] }
    expect school.statuses() == [:cleared, status] and mail_counts(since) == (1, 0)
    expect report(rita, kiln) == seen and history_lines(rita, kiln) == lines
  })
}

test "a request that was off for a while, and has been asked again, is still ready" {
  play(() => {
    school = both_ready()
    School { bo, rita, sam, kiln, .. } = school
    listed = ready_requests(rita)
    each(withdraw_request(bo, kiln), send_decline(sam, kiln, "Too soon."))
    ask_again(bo, kiln)
    expect rita.send(Server.ready.clear(listed, "")) == Outcome { cleared: 2, left: [] }
    expect school.statuses() == [:cleared, :cleared]
  })
}

test "one that's over, has nothing to judge or has several gaps is left too" {
  play(() => {
    school = both_ready()
    School { ann, bo, rita, tide, kiln, .. } = school
    _ = request(ann, tide, "Cortos", festival(:spain, "2027-04-05", "2027-04-05"))
    listed = ready_requests(rita)
    for number in 0..2 { school.take_agreement_off(tide, number) }
    cut(bo, kiln)
    wait_until("2027-03-04 23:00")
    outcome = rita.send(Server.ready.clear(listed + [report(rita, kiln).review], ""))
    expect outcome.cleared == 0 and school.statuses() == [:waiting, :waiting, :waiting]
    expect outcome.left.map(it => copy it.reason) == [
      "Its dates have passed.",
      "It now has 2 gaps, starting with “Blue Hour”.",
      "It has no items to judge, so it needs a closer look.",
      "It has no items to judge, so it needs a closer look.",
    ]
  })
}

test "a request that's sent twice is cleared once" {
  play(() => {
    (School { rita, .. }, since) = (both_ready(), checkpoint())
    outcome = rita.send(Server.ready.clear(ready_requests(rita) + ready_requests(rita), ""))
    expect outcome.cleared == 2 and outcome.left.size == 2 and mail_counts(since) == (1, 1)
  })
}

test "a student is refused whatever they list, and so is an adviser who lists their own film" {
  play(() => {
    (school, admin) = (both_ready(), signed_in("admin"))
    listed = ready_requests(school.rita)
    for sent in [listed[..0], listed[..1], listed[1..], listed[..]] {
      expect school.ann.send(Server.ready.clear(sent, "")) fails e and e.kind is :forbidden
    }

    give_role(admin, "bo", :adviser)
    expect ready_requests(school.bo) == listed[..1]
    expect school.bo.send(Server.ready.clear(listed, "")) fails e and e.kind is :forbidden
    expect school.statuses() == [:waiting, :waiting]
  })
}

test "when two advisers confirm at once as an item is added, nothing is cleared twice or unlicensed" {
  play(() => {
    simulate(only: [], () => {
      (school, since) = (both_ready(), checkpoint())
      School { ann, bo, rita, sam, tide, kiln, .. } = school
      listed = ready_requests(rita)
      counts = tasks.map_index(3, i => {
        if i < 2 {
          return [rita, sam][i].send(Server.ready.clear(listed, "")).cleared
        }

        add_item(bo, kiln, "Ash")
        0
      })

      expect counts.has(1) or counts.has(2)
      expect school.statuses() == [:cleared, if counts.sum() == 1 { :waiting } else { :reopened }]
      expect history_lines(ann, tide).count(it => it.starts_with("Cleared")) == 1
      expect history_lines(bo, kiln).count(it => it.starts_with("Cleared")) == counts.sum() - 1
      expect mail_counts(since).0 == 1
    })
  })
}

test "whatever fails, the clearances are saved together, each with its line of history" {
  set_time_limit(2m)
  play(() => {
    school = both_ready()
    School { rita, tide, kiln, .. } = school
    clearing = Server.ready.clear(ready_requests(rita), "")
    reply = simulate(() => rita.post_call(clearing))
    kill()
    start([])
    lines =
      (history_lines(rita, tide) + history_lines(rita, kiln)).count(it => it.starts_with("Cleared"))
    if school.statuses() == [:cleared, :cleared] {
      expect lines == 2
    } else {
      expect school.statuses() == [:waiting, :waiting]
        and lines == 0
        and reply.end is not :status(200)
    }
  })
}

// ## On the desk

const button = "Clear all that are ready"
const message = "Message to every student, if any"
const anns_line = "Nuit Courte Low Tide, by ann · France · Festival · Mar 2 – Mar 4, 2027"
const bos_line = "Kyoto Kiln, by bo · Japan · Festival · Jun 10 – Jun 12, 2027"

fn open_dialog(adviser: TestClient) -> BrowserTab {
  tab = adviser.open_tab("/")
  tab.click(button)
  tab
}

fn dialog_lines(tab: BrowserTab) -> List<Text> { tab.texts(css("dialog li")) }

test "an adviser sees what's ready, goes back, and then clears it with a message" with test_tabs {
  play(() => {
    (school, since) = (both_ready(), checkpoint())
    School { ann, bo, rita, tide, kiln, .. } = school
    (in_tide, in_kiln) = (history_lines(ann, tide), history_lines(bo, kiln))
    tab = open_dialog(rita)
    expect dialog_lines(tab) == [anns_line, bos_line]
    tab.click("Go back")
    expect tab.count(css("dialog")) == 0 and school.statuses() == [:waiting, :waiting]

    tab.click(button)
    tab.type(message, "Good luck")
    tab.set_network(each(:ok, :lost_reply(1)))
    tab.click("Clear 2 requests")
    wait(45s)
    expect tab.is_visible("2 requests were cleared") and dialog_lines(tab) == []
    tab.click("Done")
    expect tab.count(css("dialog")) == 0 and tab.is_disabled(button)

    for (student, film) in [(ann, tide), (bo, kiln)] {
      letter = student.open_tab("/films/{film}/screenings/0/letter")
      expect letter.texts(css("blockquote")) == ["Good luck"]
      expect letter.is_visible("rita, on Mar 1, 2027")
    }

    expect mail_counts(since) == (1, 1)
    expect history_lines(ann, tide) == [Text("Cleared Nuit Courte. Good luck")] + in_tide
    expect history_lines(bo, kiln) == [Text("Cleared Kyoto. Good luck")] + in_kiln

    screens = ["/", "/films/{tide}/screenings/0", "/films/{tide}/screenings/0/letter"].map(
      address => ann.open_tab(address).screen()
    )
    mail = mail_to("ann", since).map(it => copy it.body)
    for text in screens + history_lines(ann, tide) + mail {
      for secret in ["Kiln", "Kyoto"] { expect not text.contains(secret) }
      expect not text.words().list().has("bo")
    }
  })
}

test "it lists those with items and no gaps, soonest first, whatever the search" with test_tabs {
  play(() => {
    (school, since) = (both_ready(), checkpoint())
    School { ann, bo, rita, tide, .. } = school
    online = Occasion { ..festival(:france, "2027-04-01", "2027-04-01"), showing: :online }
    _ = request(ann, tide, "Stream", online)
    _ = request(ann, tide, "Cortos", festival(:spain, "2027-04-05", "2027-04-05"))
    blank = add_film(bo, "Blank")
    _ = request(bo, blank, "Osaka", festival(:japan, "2027-05-01", "2027-05-01"))

    tab = rita.open_tab("/")
    tab.type(css("input[type=search]"), "Kiln")
    expect becomes_true(5s, () => tab.texts(css(".row-link")) == ["Kyoto"])
    tab.click(button)
    expect dialog_lines(tab)
      == [anns_line, "Cortos Low Tide, by ann · Spain · Festival · Apr 5, 2027", bos_line]
    tab.click("Clear 3 requests")
    expect tab.is_visible("3 requests were cleared") and mail_counts(since) == (2, 1)
    expect school.statuses() == [:cleared, :waiting, :cleared, :cleared]
    expect statuses(bo, blank) == [:waiting] and report(ann, tide).remark == ""
    tab.click("Done")
    expect tab.is_disabled(button)
  })
}

test "clearances that a mistyped last day reopened are cleared again, in the new adviser's name"
    with test_tabs {
  play(() => {
    school = both_ready()
    School { ann, bo, rita, sam, tide, kiln, tern, .. } = school
    first = open_dialog(rita)
    first.type(message, "Good luck")
    first.click("Clear 2 requests")
    first.click("Done")
    for last_day in ["2027-03-03", "2027-12-31"] { amend(rita, tern, ending(last_day)) }
    expect school.statuses() == [:reopened, :reopened]

    // Her last message mustn't go out again unasked.
    wait(10s)
    first.click(button)
    expect first.value(message) == ""

    open_dialog(sam).click("Clear 2 requests")
    for (student, film) in [(ann, tide), (bo, kiln)] {
      expect student.open_tab("/films/{film}/screenings/0/letter").is_visible("sam, on Mar 1, 2027")
    }
  })
}

test "the adviser is told which request was left, and why" with test_tabs {
  play(() => {
    school = both_ready()
    School { bo, rita, sam, kiln, .. } = school
    (tab, status) = (open_dialog(rita), each(Status.withdrawn, :declined, :waiting))
    reason: Str = match status {
      :withdrawn => {
        withdraw_request(bo, kiln)
        "It's withdrawn."
      }
      :declined => {
        send_decline(sam, kiln, "Too soon.")
        "It has been declined."
      }
      else => {
        school.take_agreement_off(kiln, 0)
        "It now has a gap: “Ember”."
      }
    }

    wait(10s)
    expect dialog_lines(tab) == [anns_line, bos_line]
    tab.click("Clear 2 requests")
    expect tab.is_visible("1 request was cleared") and tab.is_visible("1 was left as it is.")
    expect dialog_lines(tab) == ["{bos_line} {reason}"] and school.statuses() == [:cleared, status]
    expect report(bo, kiln).remark == if status is :declined { "Too soon." } else { "" }
    expect gaps(bo, kiln).size == if status is :waiting { 1 } else { 0 }
    tab.click(css("dialog a"))
    expect tab.address() == "/films/{kiln}/screenings/0"
  })
}

test "a request that comes while the dialog is open isn't touched, and a student has no button"
    with test_tabs {
  play(() => {
    school = both_ready()
    School { ann, bo, rita, kiln, .. } = school
    tab = open_dialog(rita)
    _ = request(bo, kiln, "Lago", festival(:italy, "2027-07-01", "2027-07-01"))
    wait(10s)
    expect dialog_lines(tab) == [anns_line, bos_line]
    tab.click("Clear 2 requests")
    expect school.statuses() == [:cleared, :cleared, :waiting]
    tab.click("Done")
    expect not tab.is_disabled(button) and not ann.open_tab("/").is_visible(button)
  })
}

test "a list that changes behind the dialog stops that request, until it's listed afresh"
    with test_tabs {
  play(() => {
    school = both_ready()
    School { ann, rita, tide, .. } = school
    tab = open_dialog(rita)
    cut(ann, tide)
    wait(10s)
    tab.click("Clear 2 requests")
    expect tab.has_text(css("dialog li"), "The film's list has changed since you saw it.")
    expect school.statuses() == [:waiting, :cleared]
    for label in ["Done", button, "Clear 1 request"] { tab.click(label) }
    expect school.statuses() == [:cleared, :cleared]
  })
}

test "there's no going back from a slow confirmation, and the adviser is still told what happened"
    with test_tabs {
  play(() => {
    school = both_ready()
    tab = open_dialog(school.rita)
    withdraw_request(school.bo, school.kiln)
    tab.set_network(:late_request(5s))
    tab.click("Clear 2 requests")
    tab.click("Go back")
    expect dialog_lines(tab) == [anns_line, bos_line]
    wait(20s)
    expect tab.is_visible("1 request was cleared")
    expect dialog_lines(tab) == ["{bos_line} It's withdrawn."]
  })
}

test "it clears the requests on the table's later pages too" with test_tabs {
  set_time_limit(2m)
  play(() => {
    School { bo, rita, kiln, .. } = both_ready()
    for i in 0..200 {
      _ = request(bo, kiln, "Tour {i}", festival(:peru, "2027-07-01", "2027-07-01"))
    }

    tab = open_dialog(rita)
    expect tab.count(css(".row-link")) == 25 and dialog_lines(tab).size == 202
    tab.click("Clear 202 requests")
    expect statuses(bo, kiln) == List.filled(201, Status.cleared)
  })
}
