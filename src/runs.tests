// A film that changes in the middle of a run, which is in France from 2 to 4 March. Times are UTC.
import calls { Seen }
import test_tabs { css }
import server/scenarios { TestClient }
import ../share/coverage { festival }
import ./days { cleared_run, film_with_run, wait_until }
import ./decisions { send_clear, send_decline }
import ./items { add_item, retitle, shown_item }
import ./main { play }
import ./screenings { report, request, statuses }

with scenarios

fn cut(student: TestClient, film_id: Str, number: Int = 0) {
  student.send(Server.items.cut(Seen.of(shown_item(student, film_id, number))))
}

fn gaps(user: TestClient, film_id: Str) -> List<Text> {
  found = report(user, film_id).findings.filter(it => it.verdict is :gap(_))
  found.map(it => Text(it.details.title))
}

test "an unlicensed song that has played stops the run from being cleared, even once it's cut" {
  play(() => {
    (ann, adviser, film) = film_with_run()
    wait_until("04T09:00")
    cut(ann, film)
    expect gaps(ann, film) == ["Blue Hour"]
    expect send_clear(adviser, film) fails e and e.message.contains("covers “Blue Hour”")

    last_day = request(ann, film, "Nuit Courte", festival(:france, "2027-03-04", "2027-03-04"))
    expect report(ann, film, last_day).findings.is_empty()
    send_clear(adviser, film, number: last_day)
    expect statuses(ann, film) == [:waiting, :cleared]
  })
}

test "a song counts if it's still in the film when the first day ends" {
  play(() => {
    (ann, adviser, film) = film_with_run()
    is_in_time = each(true, false)
    wait_until(if is_in_time { "02T22:59" } else { "02T23:00" })
    cut(ann, film)
    if is_in_time {
      expect gaps(ann, film) == [] and send_clear(adviser, film) succeeds
    } else {
      expect gaps(ann, film) == ["Blue Hour"] and send_clear(adviser, film) fails _
    }
  })
}

test "an item that's cut on the day it's listed never counts" {
  play(() => {
    (ann, adviser, film) = cleared_run()
    wait_until("02T23:00")
    add_item(ann, film, "Harbor")
    wait_until("03T22:59")
    cut(ann, film, 1)
    expect report(ann, film).findings.size == 1 and send_clear(adviser, film) succeeds
  })
}

test "a song that has played can't be edited into another until the run is over" {
  play(() => {
    (ann, adviser, film) = film_with_run()
    wait_until("02T22:59")
    retitle(ann, shown_item(ann, film, 0), "Red Hour")
    if each(false, true) { send_decline(adviser, film, "It needs a permission.") }
    for when in ["02T23:00", "04T09:00", "04T22:59"] {
      wait_until(when)
      expect retitle(ann, shown_item(ann, film, 0), "Green Hour") fails e
        and e.message.contains("Nuit Courte")
    }

    wait_until("04T23:00")
    retitle(ann, shown_item(ann, film, 0), "Green Hour")
    expect gaps(ann, film) == ["Red Hour"]
  })
}

test "a run that's withdrawn frees its items, and can't be asked about again after its first day" {
  play(() => {
    (ann, _, film) = film_with_run()
    ann.send(Server.screenings.withdraw(Seen.of(report(ann, film).review.screening)))
    wait_until("02T23:00")
    retitle(ann, shown_item(ann, film, 0), "Red Hour")
    expect ann.send(
      Server.screenings.ask_again(Seen.of(report(ann, film).review.screening))
    ) fails e and e.message.contains("first day")
  })
}
