// Gets a scene its people: by signing in, by joining or by invitation.
//
// `Server.FILE.NAME(…)` makes the call that the page would. A client's `send` sends it and returns
// the result, or fails as it would on the page. `post_call` returns the whole reply.
import calls { Edit }
import test_tabs { BrowserTab }
import server/scenarios {
  Checkpoint, Reply, TestClient, anonymous, as_user, becomes_true, checkpoint, last_as_reply,
}
import ../account
import ../people
import ../reset
import ../roles { Role }

// The settings in `play` add an organizer, who is `signed_in("organizer")`.
pub fn signed_in(name: Str) -> TestClient {
  signing_in = Server.account.sign_in("{name}@example.com", "a-password")
  as_user(name).with_login(anonymous().post_call(signing_in))
}

// Returns a newcomer, who is waiting to be let in.
pub fn joined(name: Str) -> TestClient { joined_as(name, name) }

// `login` is their address up to the @.
pub fn joined_as(login: Str, name: Str) -> TestClient {
  since = checkpoint()
  _ = post_join(login, name, none)
  as_user(login).with_login(post_join(login, name, mailed_code(login, since)))
}

pub fn post_join(login: Str, name: Str, code: Text?) -> Reply {
  anonymous().post_call(Server.account.join(name, "{login}@example.com", "a-password", code))
}

// Returns someone whom the organizer has invited, and their account's id.
pub fn invited(name: Str, role: Role = :walker) -> (TestClient, Text) {
  organizer = signed_in("organizer")
  accept(send_invitation(organizer, name, role))
  (signed_in(name.lower_ascii()), id_of(organizer, name))
}

// Returns the code in the link that they're mailed.
pub fn send_invitation(sender: TestClient, name: Str, role: Role = :walker) -> Text {
  since = checkpoint()
  sender.send(Server.people.invite(name, "{name.lower_ascii()}@example.com", role))
  mailed_code(name, since)
}

pub fn accept(code: Str) {
  anonymous().send(Server.reset.set_password(code, "a-password"))
}

// Returns the code in the newest mail to them, which starts with that or with a link that ends in
// it.
pub fn mailed_code(name: Str, since: Checkpoint) -> Text {
  to_them: Text = "MAIL {name.lower_ascii()}@example.com"
  expect becomes_true(20s, () => not since.outgoing_calls(to_them).is_empty())
  line = copy last_as_reply(since.outgoing_calls(to_them)).body.lines()[0]
  Text(line.cut('#').1 else line)
}

pub fn id_of(organizer: TestClient, name: Str) -> Text {
  everyone = organizer.send(Server.people.list())
  copy (everyone.first_where(it => it.name == name) else panic("not listed")).id
}

pub fn rename(client: TestClient, name: Str) {
  was = client.send(Server.account.me()).name
  saved = client.send(Server.account.rename(Edit.of(was, name)))
  expect saved == name
}

// ## Through the page

pub fn join_by_form(tab: BrowserTab, name: Str) {
  tab.click("Create an account")
  tab.type("Email", "{name}@example.com")
  tab.type("Name", name)
  tab.type("Password", "a-password")
  since = checkpoint()
  tab.click("Join")
  tab.type("Code", mailed_code(name, since))
  tab.click("Join")
}

pub fn sign_in_by_form(tab: BrowserTab, name: Str, password: Str) {
  tab.type("Email", "{name}@example.com")
  tab.type("Password", password)
  tab.click("Sign in")
}
