// The people and films that scenes start from.
import server/scenarios { Checkpoint, TestClient, checkpoint }
import ../../share/details { ItemDetails }
import ../../share/status { Status }
import ../items { ShownItem }
import ./accounts { invited, joined, signed_in }
import ./agreement_calls { apply_to, record_agreement }
import ./film_calls { add_film, add_item, permit, request, send_clear, shown_item, statuses }
import ./mailbox { wait_for_mail }
import ./samples { festival, scope, spring_festival }

// ## One film

// Returns Ann, an adviser, and the id of Ann's film, which borrows one song.
pub fn film_with_song() -> (TestClient, TestClient, Text) {
  ann = joined("ann")
  film = add_film(ann, "Low Tide")
  add_item(ann, film, "Blue Hour")
  (ann, signed_in("admin"), film)
}

// As `film_with_song`, with a waiting request for a French festival from 8 to 10 March, which the
// song's permission covers.
pub fn ready_to_clear() -> (TestClient, TestClient, Text) {
  (ann, adviser, film) = film_with_song()
  permit(adviser, film, 0, scope([:france]))
  _ = request(ann, film, "Nuit Courte", spring_festival())
  (ann, adviser, film)
}

// As `film_with_song`, with a request for a French festival from 2 to 4 March.
pub fn film_with_run() -> (TestClient, TestClient, Text) {
  (ann, adviser, film) = film_with_song()
  _ = request(ann, film, "Nuit Courte", festival(:france, "2027-03-02", "2027-03-04"))
  (ann, adviser, film)
}

pub fn cleared_run() -> (TestClient, TestClient, Text) {
  (ann, adviser, film) = film_with_run()
  permit(adviser, film, 0, scope([:france]))
  send_clear(adviser, film)
  (ann, adviser, film)
}

// ## Two films and an agreement

// Ann's Low Tide has a festival in France from 2 to 4 March, and Bo's Kiln has one in Japan from 10
// to 12 June. Rita has recorded Tern 2027. The last three fields are ids.
pub data School {
  ann: TestClient,
  bo: TestClient,
  rita: TestClient,
  sam: TestClient,
  tide: Text,
  kiln: Text,
  tern: Text,
}

pub fn School.new() -> School {
  (ann, bo, rita, sam) =
    (joined("ann"), joined("bo"), invited("rita", :adviser).0, invited("sam", :adviser).0)
  (tide, kiln) = (add_film(ann, "Low Tide"), add_film(bo, "Kiln"))
  for title in ["Blue Hour", "Slack Water"] {
    ann.send(Server.items.add(tide, ItemDetails { title, holder: "Tern Library" }))
  }

  bo.send(Server.items.add(kiln, ItemDetails { title: "Ember", holder: "Tern Library" }))
  _ = request(ann, tide, "Nuit Courte", festival(:france, "2027-03-02", "2027-03-04"))
  _ = request(bo, kiln, "Kyoto", festival(:japan, "2027-06-10", "2027-06-12"))
  School { tern: record_agreement(rita, "Tern 2027"), ann, bo, rita, sam, tide, kiln }
}

pub fn School.all_three(self) -> List<ShownItem> {
  [shown_item(@rita, @tide, 0), shown_item(@rita, @tide, 1), shown_item(@rita, @kiln, 0)]
}

// Ann's, and then Bo's.
pub fn School.statuses(self) -> List<Status> { statuses(@rita, @tide) + statuses(@rita, @kiln) }

// How many permissions are in force on each of Ann's items, and then Bo's.
pub fn School.permission_counts(self) -> List<Int> {
  listed = @rita.send(Server.items.list(@tide)) + @rita.send(Server.items.list(@kiln))
  listed.map(it => Int(it.permissions.size))
}

// All three items have the agreement.
pub fn both_ready() -> School {
  school = School()
  apply_to(school.rita, school.tern, school.all_three())
  school
}

pub fn both_cleared() -> School {
  school = both_ready()
  for film in [school.tide, school.kiln] { send_clear(school.rita, film) }
  school
}

// As `both_cleared`, once the mail about that has gone.
pub fn settled() -> (School, Checkpoint) {
  school = both_cleared()
  wait_for_mail()
  (school, checkpoint())
}
