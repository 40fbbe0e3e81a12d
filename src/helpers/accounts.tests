// The people in a scene. Each one's address is their name at example.com.
import calls { Edit }
import test_tabs { BrowserTab }
import server/scenarios { Reply, TestClient, anonymous, as_user, checkpoint }
import ../../share/joining { anyone_may_join }
import ../account { UserName }
import ../people
import ../reset
import ../roles { Role }
import ./mailbox { mailed_code }

// Returns a new student.
pub fn joined(name: Str) -> TestClient {
  if not anyone_may_join { return invited(name).0 }
  since = checkpoint()
  _ = post_join(name, none)
  as_user(name).with_login(post_join(name, mailed_code(name, since)))
}

pub fn post_join(name: Str, code: Text?) -> Reply {
  anonymous().post_call(Server.account.join(name, "{name}@example.com", "a-password", code))
}

// The settings in `play` add an admin, who is `signed_in("admin")`.
pub fn signed_in(name: Str) -> TestClient {
  signing_in = Server.account.sign_in("{name}@example.com", "a-password")
  as_user(name).with_login(anonymous().post_call(signing_in))
}

// Returns the code in their link.
pub fn invite(staff: TestClient, name: Str, role: Role) -> Text {
  since = checkpoint()
  staff.send(Server.people.invite(name, "{name}@example.com", role))
  mailed_code(name, since)
}

// Returns someone whom the admin has invited, and their account's id.
pub fn invited(name: Str, role: Role = :student) -> (TestClient, Text) {
  admin = signed_in("admin")
  anonymous().send(Server.reset.set_password(invite(admin, name, role), "a-password"))
  (signed_in(name), id_of(admin, name))
}

pub fn id_of(staff: TestClient, name: Str) -> Text {
  everyone = staff.send(Server.people.list())
  copy (everyone.first_where(it => it.email == "{name}@example.com") else panic("not listed")).id
}

pub fn give_role(admin: TestClient, name: Str, role: Role) {
  _ = admin.send(Server.people.set_role(id_of(admin, name), role))
}

pub fn set_disabled(staff: TestClient, name: Str, is_disabled: Bool) {
  _ = staff.send(Server.people.set_disabled(id_of(staff, name), is_disabled))
}

pub fn disable(staff: TestClient, name: Str) { set_disabled(staff, name, true) }
pub fn enable(staff: TestClient, name: Str) { set_disabled(staff, name, false) }

// This changes the name that others see. The helpers still know them by their address.
pub fn rename(user: TestClient, name: UserName) {
  _ = user.send(Server.account.rename(Edit.of(user.send(Server.account.my_name()), name)))
}

pub fn join_by_form(tab: BrowserTab, name: Str) {
  if not anyone_may_join {
    _ = invited(name)
    return sign_in_by_form(tab, name, "a-password")
  }

  tab.click("Create an account")
  tab.type("Email", "{name}@example.com")
  tab.type("Name", name)
  tab.type("Password", "a-password")
  since = checkpoint()
  tab.click("Join")
  tab.type("Code", mailed_code(name, since))
  tab.click("Join")
}

pub fn sign_in_by_form(tab: BrowserTab, name: Str, password: Str) {
  tab.type("Email", "{name}@example.com")
  tab.type("Password", password)
  tab.click("Sign in")
}
