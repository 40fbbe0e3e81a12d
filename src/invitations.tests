// Withdrawing unaccepted invitations, by hand or when an admin is disabled or demoted.
import tasks
import test_tabs { css }
import server/scenarios { TestClient, anonymous, checkpoint, kill, start }
import ./account
import ./helpers/accounts { disable, enable, give_role, invite, invited, signed_in }
import ./helpers/mailbox { mailed_code }
import ./main { play }
import ./people { Person }
import ./reset
import ./roles { Role }

with scenarios

// Says whether the link worked.
fn accept(code: Str) -> Bool {
  anonymous().post_call(Server.reset.set_password(code, "a-password")).status() == 200
}

fn still_invited(staff: TestClient) -> List<Text> {
  staff.send(Server.people.list()).filter(it => it.is_invited).map(it => Text(it.name))
}

test "a withdrawn invitation's link is refused, and the address can be invited again"
    with test_tabs {
  play(() => {
    (rita, _) = invited("rita", :adviser)
    first_link = invite(rita, "gus", :student)
    tab = rita.open_tab("/people")
    expect tab.texts(css("td:first-child")) == ["Admin", "gus", "rita"]
    tab.click("Change gus@example.com")
    tab.click("Withdraw invitation")
    expect tab.texts(css("td:first-child")) == ["Admin", "rita"] and not accept(first_link)

    second_link = invite(rita, "gus", :student)
    expect [first_link, second_link].map(accept) == [false, true]
    expect signed_in("gus").send(Server.account.my_name()) == "gus"
  })
}

test "disabling or demoting an admin withdraws the invitations to advise, and says which"
    with test_tabs {
  play(() => {
    (ada, (eve, _), _) = (signed_in("admin"), invited("eve", :admin), invited("sam", :adviser))
    (fay, gus, hal) =
      (invite(eve, "fay", :admin), invite(eve, "gus", :student), invite(eve, "hal", :student))
    give_role(eve, "hal", :admin)
    ivy = invite(ada, "ivy", :adviser)

    tab = ada.open_tab("/people")
    tab.click("Change sam@example.com")
    tab.click("Disable")
    expect still_invited(ada) == ["fay", "gus", "hal", "ivy"] and tab.count(css("dialog")) == 0

    tab.click("Change eve@example.com")
    tab.click(each("Disable", "Make adviser"))
    expect still_invited(ada) == ["gus"]
    expect tab.texts(css("dialog li > div")) == [
      "fay fay@example.com · Admin",
      "hal hal@example.com · Admin",
      "ivy ivy@example.com · Adviser",
    ]

    since = checkpoint()
    tab.click("Invite ivy@example.com again")
    ivy_again = mailed_code("ivy", since)
    expect tab.texts(css("dialog li > :last-child")) == ["Invite again", "Invite again", "Invited"]
    tab.click("Done")
    expect tab.texts(css("td:first-child")) == ["Admin", "eve", "gus", "ivy", "sam"]

    kill()
    start([])
    enable(ada, "eve")
    expect [fay, hal, ivy, gus, ivy_again].map(accept) == [false, false, false, true, true]
    expect signed_in("ivy").send(Server.account.is_adviser())
  })
}

type Who = eve | fay | gus | hal
type Action = invite(Role) | give(Role) | disable | enable | accept
type Steps = List<(Who, Action)> where it.size <= 12

fn take_action(ada: TestClient, edit links: Map<Text, Text>, name: Str, action: Action) {
  match action {
    :invite(role) => links[name] = invite(ada, name, role)
    :give(role) => give_role(ada, name, role)
    :disable => disable(ada, name)
    :enable => enable(ada, name)
    :accept => _ = accept(links.get(name) else "")
  }
}

// Whether someone who had joined as an admin has just been disabled or demoted.
fn has_lost_power(was: Person, everyone: [Person]) -> Bool {
  was.role is :admin and not was.is_invited and everyone.any(it => {
    it.id == was.id and (it.role is not :admin or (it.is_disabled and not was.is_disabled))
  })
}

test "just the invitations to advise go when an admin loses power, and none goes otherwise" (
  steps: Steps,
) {
  set_time_limit(5m)
  play(() => {
    (ada, _) = (signed_in("admin"), invited("eve", :admin))
    var links = Map<Text, Text>(), dead_links = List<Text>()
    opening: List<(Who, Action)> = [(:fay, :invite(:admin)), (:gus, :invite(:student))]
    for (who, action) in opening + steps + [(Who.eve, Action.disable)] {
      before = ada.send(Server.people.list())
      if action is not :invite(_) and not before.any(it => it.name == who.name) { continue }
      take_action(ada, edit links, who.name, action) catch _ {}

      after = ada.send(Server.people.list())
      is_purge = before.any(it => has_lost_power(it, after))
      for person in before {
        goes = is_purge and person.is_invited and person.role is not :student
        expect after.any(it => it.id == person.id) != goes
        if goes {
          dead_links.push(links.get(person.name) else panic("they were invited"))
        }
      }
    }

    expect not dead_links.any(accept)
  })
}

test "an invitation that races its sender's disabling isn't left waiting" {
  set_time_limit(2m)
  play(() => {
    simulate(only: [], () => {
      (ada, (eve, eve_id)) = (signed_in("admin"), invited("eve", :admin))
      fay = invite(eve, "fay", :admin)
      racing = [
        ada.new_call(Server.people.set_disabled(eve_id, true)),
        eve.new_call(Server.people.invite("hal", "hal@example.com", :admin)),
        anonymous().new_call(Server.reset.set_password(fay, "a-password")),
      ]

      worked = tasks.map_index(3, i => racing[i].send().status() == 200)
      expect worked[0] and still_invited(ada) == []
      expect ada.send(Server.people.list()).any(it => it.name == "fay") == worked[2]
    })
  })
}
