// How a scene gets its people, and changes their accounts.
import calls { Edit }
import test_tabs { BrowserTab }
import server/scenarios {
  Checkpoint, TestClient, anonymous, as_user, becomes_true, checkpoint, last_as_reply,
}
import ../account
import ../people { Details }
import ../reset
import ../roles { Role }

// The settings in `play` add a chief cataloger, who is `signed_in("chief")`.
pub fn signed_in(name: Str) -> TestClient {
  signing_in = Server.account.sign_in("{name}@example.com", "a-password")
  as_user(name).with_login(anonymous().post_call(signing_in))
}

pub fn sign_in_by_form(tab: BrowserTab, name: Str, password: Str) {
  tab.type("Email", "{name}@example.com")
  tab.type("Password", password)
  tab.click("Sign in")
}

// Returns someone whom the chief has invited, and their account's id.
pub fn invited(name: Str, role: Role = :colleague) -> (TestClient, Text) {
  chief = signed_in("chief")
  accept(send_invitation(chief, name, role))
  (signed_in(name), id_of(chief, name))
}

// Returns the code in the link that's mailed.
pub fn send_invitation(chief: TestClient, name: Str, role: Role) -> Text {
  since = checkpoint()
  chief.send(Server.people.invite(name, "{name}@example.com", role))
  mailed_code(name, since)
}

// Returns the code that ends the link in the newest mail to them.
pub fn mailed_code(name: Str, since: Checkpoint) -> Text {
  to_them: Text = "MAIL {name.lower_ascii()}@example.com"
  expect becomes_true(20s, () => not since.outgoing_calls(to_them).is_empty())
  line = copy last_as_reply(since.outgoing_calls(to_them)).body.lines()[0]
  Text(line.cut('#').1 else panic("the mail starts with a link"))
}

pub fn accept(code: Str) {
  anonymous().send(Server.reset.set_password(code, "a-password"))
}

pub fn id_of(staff: TestClient, name: Str) -> Text {
  everyone = staff.send(Server.people.list())
  copy (everyone.first_where(it => it.email == "{name}@example.com") else panic("not listed")).id
}

pub fn give_role(client: TestClient, id: Str, role: Role) {
  everyone = signed_in("chief").send(Server.people.list())
  seen = everyone.first_where(it => it.id == id)?.details else panic("not listed")
  _ = client.send(Server.people.update(id, Edit.of(seen, Details { ..seen, role })))
}

pub fn rename(client: TestClient, id: Str, name: Str) {
  seen = client.send(Server.people.list()).first_where(it => it.id == id)?.details
    else panic("not listed")
  _ = client.send(Server.people.update(id, Edit.of(seen, Details { ..seen, name })))
}
