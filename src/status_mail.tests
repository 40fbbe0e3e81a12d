import calls { Seen }
import tasks
import server/scenarios { checkpoint, kill, set_peer, start, wait }
import ./decisions
import ../share/status { Status }
import ./helpers/accounts { disable, enable, id_of, set_disabled, signed_in }
import ./helpers/agreement_calls { amend }
import ./helpers/casts { School, ready_to_clear, settled }
import ./helpers/clock { wait_until }
import ./helpers/film_calls { add_item, report, request, send_clear, send_decline }
import ./helpers/mailbox { mail_counts, mail_to, news_to, wait_for_mail }
import ./helpers/samples { ending, spring_festival }
import ./main { play }
import ./notes
import ./people

with scenarios

test "a student is mailed about each decision and reopening, and nothing else" {
  play(() => {
    ((ann, adviser, film), since) = (ready_to_clear(), checkpoint())
    send_decline(adviser, film, "Too soon.")
    wait_for_mail()
    send_clear(adviser, film)
    wait_for_mail()
    adviser.send(Server.notes.add(film, none, "They want 400."))
    for title in ["Harbor", "Poster"] { add_item(ann, film, title) }
    wait_for_mail()
    expect news_to("ann", since) == [
      "The rights adviser has declined your screening at Nuit Courte.",
      "The rights adviser has cleared your screening at Nuit Courte.",
      "Your film is no longer cleared for Nuit Courte, and needs a new decision.",
    ]
  })
}

test "a line break in an event's name doesn't stop the mail" {
  play(() => {
    ((ann, adviser, film), since) = (ready_to_clear(), checkpoint())
    number = request(ann, film, "Nuit\r\nBcc: eve@example.com", spring_festival())
    send_clear(adviser, film, number: number)
    wait_for_mail()
    expect news_to("ann", since).size == 1
  })
}

test "a Cleared that was held up isn't sent once the screening has been reopened" {
  play(() => {
    (ann, adviser, film) = ready_to_clear()
    set_peer("smtp", :down)
    send_clear(adviser, film)
    wait(1m)
    add_item(ann, film, "Harbor")
    since = checkpoint()
    set_peer("smtp", :ok)
    wait(30m)
    expect news_to("ann", since)
      == ["Your film is no longer cleared for Nuit Courte, and needs a new decision."]
  })
}

const kyoto_reopened = "Your film is no longer cleared for Kyoto, and needs a new decision."
const kyoto_cleared = "The rights adviser has cleared your screening at Kyoto."

test "mail waits for a student who's disabled, and then goes once" {
  play(() => {
    (school, since) = settled()
    School { rita, kiln, tern, .. } = school
    disable(rita, "bo")
    amend(rita, tern, ending("2027-04-30"))
    is_cleared_again = each(false, true)
    if is_cleared_again {
      amend(rita, tern, ending("2027-12-31"))
      send_clear(rita, kiln)
    }

    wait(120h)
    kill()
    start([])
    expect news_to("bo", since) == []
    for _ in 0..2 {
      enable(rita, "bo")
      wait(1m)
      expect news_to("bo", since) == [if is_cleared_again { kyoto_cleared } else { kyoto_reopened }]
      disable(rita, "bo")
    }
  })
}

test "mail outlasts a relay that's down for 80 hours" {
  play(() => {
    (school, _) = settled()
    set_peer("smtp", :down)
    amend(school.rita, school.tern, ending("2027-04-30"))
    wait(80h)
    since = checkpoint()
    set_peer("smtp", :ok)
    wait(24h)
    expect news_to("bo", since) == [kyoto_reopened] and news_to("ann", since) == []
  })
}

test "mail that has waited until its screening is over isn't sent" {
  play(() => {
    (school, _) = settled()
    is_disabled = each(true, false)
    if is_disabled { disable(school.rita, "bo") } else { set_peer("smtp", :down) }
    amend(school.rita, school.tern, ending("2027-04-30"))
    wait_until("2027-06-14 09:00")
    (rita, since) = (signed_in("rita"), checkpoint())
    if is_disabled { enable(rita, "bo") } else { set_peer("smtp", :ok) }
    wait(24h)
    expect news_to("bo", since) == []
  })
}

type Step =
  | clear
  | decline
  | reopen
  | disable
  | enable
  | relay_down
  | relay_up
  | restart
  | days_pass

type Steps = List<Step> where it.size <= 12

// The model holds the latest news of Kyoto until Bo can get it.
fn compare_with_model(steps: [Step]) {
  var (school, since) = settled()
  var is_disabled = false, is_down = false, status = Status.cleared
  var owed: Text? = none, delivered = List<Text>()
  for step in steps + [Step.relay_up, :enable] {
    match step {
      :clear => if status is not :cleared {
        send_clear(school.rita, school.kiln)
        (status, owed) = (:cleared, kyoto_cleared)
      }
      :decline => if status is not :declined {
        send_decline(school.rita, school.kiln, "Too soon.")
        (status, owed) = (:declined, "The rights adviser has declined your screening at Kyoto.")
      }
      :reopen => if status is :cleared {
        for last_day in ["2027-04-30", "2027-12-31"] {
          amend(school.rita, school.tern, ending(last_day))
        }

        (status, owed) = (:reopened, kyoto_reopened)
      }
      :disable | :enable => {
        is_disabled = step is :disable
        set_disabled(school.rita, "bo", is_disabled)
      }
      :relay_down | :relay_up => {
        is_down = step is :relay_down
        set_peer("smtp", if is_down { :down } else { :ok }, optional: true)
      }
      :restart => {
        kill()
        start([])
      }
      :days_pass => {
        wait(80h)
        school.rita = signed_in("rita")
      }
    }

    wait(if step is :relay_up { 1h } else { 1m })
    if not is_disabled and not is_down and owed.take() is some(news) { delivered.push(news) }
    expect news_to("bo", since) == delivered
  }
}

test "whatever holds it up, a student gets a screening's latest news, once" (steps: Steps) {
  set_time_limit(5m)
  play(() => compare_with_model([each(Step.disable, :relay_down), :reopen] + steps))
}

test "a status that comes back while mail is held up is mailed once" {
  play(() => compare_with_model([
    each(Step.disable, :relay_down),
    :reopen,
    :clear,
    :reopen,
    :clear,
  ]))
}

test "mail that's queued just as its student is enabled goes once" {
  set_time_limit(2m)
  play(() => {
    simulate(only: [], () => {
      (school, since) = settled()
      School { rita, sam, kiln, .. } = school
      disable(rita, "bo")
      racing = [
        sam.new_call(Server.decisions.decline(Seen.of(report(sam, kiln).review), "Too soon.")),
        rita.new_call(Server.people.set_disabled(id_of(rita, "bo"), false)),
      ]

      expect tasks.map_index(2, i => racing[i].send().status()) == [200, 200]
      wait(1m)
      expect news_to("bo", since).size == 1
    })
  })
}

test "a mail's subject has the status, the film and the event, and it ends with a link" {
  play(() => {
    (School { ann, tide, .. }, since) = settled()
    add_item(ann, tide, "Harbor")
    expect mail_counts(since) == (1, 0)
    mail = copy mail_to("ann", since)[0]
    expect mail.header("Subject") == "Reopened: Low Tide at Nuit Courte"
    expect mail.body.lines().has("“Harbor” was added to the film.")
    expect mail.body.lines().last() == "https://app.example/films/{tide}/screenings/0"
  })
}
