import server/access_test { Customer }
import server/scenarios { TestClient, anonymous }
import server/two_worlds
import ../share/details { FilmDetails }
import ./films
import ./helpers/accounts { invited, joined, signed_in }
import ./helpers/agreement_calls { amend, apply_to, record_agreement }
import ./helpers/film_calls {
  add_film, add_item, ask_again, first_permission, permit, report, request, rescope, retitle,
  send_clear, send_decline, shown_item, subject, withdraw_permission, withdraw_request,
}
import ./helpers/samples { ending, scope, spring_festival }
import ./main { play }
import ./notes
import ./people
import ./ready

// This fails if a user can see or change what's another's, or use what's only for advisers. It
// finds each export by itself.
test "each route keeps users apart" with scenarios {
  set_time_limit(5m)
  access_test.run(play, set_up_users, [
    :shared("/_calls/account/join"),
    :shared("/_calls/reset/*"),
  ])
}

// This plays a scene twice, changing only a secret, and fails if any route then sends an outsider
// something different.
test "only advisers can tell what a student's email address is" with scenarios {
  set_time_limit(5m)
  two_worlds.run(play, worlds => {
    (admin, (bo, _)) = (signed_in("admin"), invited("bo"))
    _ = worlds.secretly_either(
      owner: admin,
      outsiders: [bo, anonymous()],
      () => admin.post_call(Server.people.invite("Ann", "ann@example.com", :student)),
      () => admin.post_call(Server.people.invite("Ann", "amy@example.com", :student)),
    )
  })
}

test "a student can't tell that another has a film, or anything about it" with scenarios {
  set_time_limit(5m)
  two_worlds.run(play, worlds => {
    (ann, bo, adviser) = (joined("ann"), joined("bo"), signed_in("admin"))
    _ = worlds.secretly(owner: ann, outsiders: [bo, anonymous()], () => {
      use_every_route(ann, adviser, "ann")
      ann.post_call(Server.films.add(FilmDetails { title: "Low Tide" }))
    })

    use_every_route(bo, adviser, "bo")
  })
}

// List what a lower role may use after `except`, so that a route that's added later is refused too.
const only_for_admins = """
  /_calls/people/* except /_calls/people/list /_calls/people/invite /_calls/people/withdraw
  /_calls/people/set_disabled
  """

// This is called for each of two users, on one server. If the test can't make an export work, it
// prints a line to add here, and a release waits for that.
fn set_up_users(name: Str) -> Customer {
  (user, signed_out, admin) = (joined(name), joined("old-{name}"), signed_in("admin"))
  expect signed_out.post("/_calls/sign_out", "").status() == 204
  ((clerk, _), (leaver, leaver_id)) =
    (invited("clerk-{name}", :adviser), invited("left-{name}", :adviser))
  use_every_route(user, admin, name)
  Customer {
    people: [user],
    staff: [copy admin, copy clerk],  // They may see every user's data.
    staff_only: [
      "/_calls/people/*", "/_calls/permissions/*", "/_calls/decisions/*", "/_calls/notes/*",
      "/_calls/agreements/*", "/_calls/amendments/*", "/_calls/ready/*",
    ],
    refused: [(signed_out, "/_calls/account/my_name"), (clerk, only_for_admins)],
    leavers: [(leaver, admin.new_call(Server.people.set_disabled(leaver_id, true)))],
  }
}

// The test copies these calls, since it can't guess the numbers in them.
fn use_every_route(student: TestClient, adviser: TestClient, name: Str) {
  film = add_film(student, "{name}'s film")
  add_item(student, film, "{name}'s tune")
  retitle(student, shown_item(student, film, 0), "{name}'s song")
  add_item(student, film, "{name}'s clip")
  permit(adviser, film, 1, scope([:france]))
  rescope(adviser, first_permission(adviser, film, 1), scope([:worldwide]))
  permit(adviser, film, 1, scope([:worldwide]))
  withdraw_permission(adviser, first_permission(adviser, film, 1))

  _ = request(student, film, "{name}'s festival", spring_festival())
  withdraw_request(student, film)
  ask_again(student, film)
  permit(adviser, film, 0, scope([:france]))
  _ = adviser.send(Server.ready.clear([report(adviser, film).review], "{name}'s luck"))
  send_decline(adviser, film, "{name}'s doubt")
  send_clear(adviser, film)
  send_decline(adviser, film, "{name}'s reason")
  adviser.send(Server.notes.add(film, subject(shown_item(adviser, film, 0)), "{name}'s fee"))

  deal = record_agreement(adviser, "{name}'s deal")
  apply_to(adviser, deal, [shown_item(adviser, film, 0)])
  amend(adviser, deal, ending("2027-06-30"))
  amend(adviser, record_agreement(adviser, "{name}'s old deal"), :withdraw)
}
