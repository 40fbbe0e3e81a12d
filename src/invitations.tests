// What becomes of unaccepted invitations when an admin is disabled or demoted.
import test_tabs { css }
import server/scenarios { TestClient, anonymous, checkpoint, kill, start }
import ./account { mailed_code, signed_in }
import ./main { play }
import ./people { id_of, invited }
import ./roles { Role }
import ./reset

with scenarios

// Returns the code in their link.
fn invite(staff: TestClient, name: Str, role: Role) -> Text {
  since = checkpoint()
  staff.send(Server.people.invite(name, "{name}@example.com", role))
  mailed_code(name, since)
}

// Says whether the link worked.
fn accept(code: Str) -> Bool {
  anonymous().post_call(Server.reset.set_password(code, "a-password")).status() == 200
}

fn still_invited(staff: TestClient) -> List<Text> {
  staff.send(Server.people.list()).filter(it => it.is_invited).map(it => Text(it.name))
}

test "disabling or demoting an admin withdraws the invitations to advise, and says which"
    with test_tabs {
  play(() => {
    (ada, (eve, eve_id), _) = (signed_in("admin"), invited("eve", :admin), invited("sam", :adviser))
    (fay, gus, hal) =
      (invite(eve, "fay", :admin), invite(eve, "gus", :student), invite(eve, "hal", :student))
    _ = eve.send(Server.people.set_role(id_of(eve, "hal"), :admin))
    ivy = invite(ada, "ivy", :adviser)

    tab = ada.open_tab("/people")
    tab.click("Change sam@example.com")
    tab.click("Disable")
    expect still_invited(ada) == ["fay", "gus", "hal", "ivy"] and tab.count(css("dialog")) == 0

    tab.click("Change eve@example.com")
    tab.click(each("Disable", "Make adviser"))
    expect still_invited(ada) == ["gus"]
    expect tab.texts(css("dialog li > div")) == [
      "fay fay@example.com · Admin",
      "hal hal@example.com · Admin",
      "ivy ivy@example.com · Adviser",
    ]

    since = checkpoint()
    tab.click("Invite ivy@example.com again")
    ivy_again = mailed_code("ivy", since)
    expect tab.texts(css("dialog li > :last-child")) == ["Invite again", "Invite again", "Invited"]
    tab.click("Done")
    expect tab.texts(css("td:first-child")) == ["Admin", "eve", "gus", "ivy", "sam"]

    kill()
    start([])
    _ = ada.send(Server.people.set_disabled(eve_id, false))
    expect [fay, hal, ivy, gus, ivy_again].map(accept) == [false, false, false, true, true]
    expect signed_in("ivy").send(Server.account.is_adviser())
  })
}
