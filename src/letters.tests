// Whose names a letter of clearance gives.
import calls { Edit, Seen }
import test_tabs { css }
import server/scenarios { TestClient }
import ./account
import ./decisions { ready_to_clear, send_clear }
import ./main { play }
import ./people { invited }
import ./screenings { report, statuses }

with scenarios, test_tabs

fn rename(user: TestClient, name: account.UserName) {
  _ = user.send(Server.account.rename(Edit.of(user.send(Server.account.my_name()), name)))
}

// As `ready_to_clear`, with Rita as the adviser.
fn ann_and_rita() -> (TestClient, TestClient, Text) {
  ((ann, _, film), (rita, _)) = (ready_to_clear(), invited("rita", :adviser))
  rename(ann, "Ann")
  rename(rita, "Rita")
  (ann, rita, film)
}

test "a letter gives the names that it was cleared under" {
  play(() => {
    (ann, rita, film) = ann_and_rita()
    send_clear(rita, film)
    rename(ann, "Someone Else")
    rename(rita, "R. Vale")
    tab = ann.open_tab("/films/{film}/screenings/0/letter")
    expect tab.texts(css(".letter hgroup p")) == ["Letter of clearance", "A film by Ann"]
    expect tab.texts(css(".letter dd")).last() == "Rita, on Mar 1, 2027"
    expect not tab.has_text(css("main"), "Someone Else") and not tab.has_text(css("main"), "Vale")
  })
}

test "a decision is refused if the student's name has changed since the adviser saw it" {
  play(() => {
    (ann, rita, film) = ann_and_rita()
    seen = Seen.of(report(rita, film).review)
    rename(ann, "Someone Else")
    deciding = each(Server.decisions.clear(seen, ""), Server.decisions.decline(seen, "No"))
    expect rita.send(deciding) fails e and e.message.starts_with("The student's name has changed")
    expect statuses(ann, film) == [:waiting]
  })
}
