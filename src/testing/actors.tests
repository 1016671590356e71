// The people in a scene, and how they join and sign in.
import calls { ExportCall }
import json { Json }
import test_tabs { BrowserTab }
import server/scenarios {
  Checkpoint, TestClient, anonymous, as_user, becomes_true, checkpoint, last_as_reply,
}
import ../account
import ../people
import ../reset
import ../roles { Role }

// Someone in a scene, who is signed in.
pub data Actor { id: Text, client: TestClient }

pub fn Actor.send<T: Json + Owned>(self, call: ExportCall<T>) -> T { @client.send(call) }

pub fn Actor.open_tab(self, address: Str) -> BrowserTab { @client.open_tab(address) }

// The settings in `play` add a lead, who is `signed_in("admin")`.
pub fn signed_in(name: Str) -> TestClient {
  signing_in = Server.account.sign_in("{name}@example.com", "a-password")
  as_user(name).with_login(anonymous().post_call(signing_in))
}

pub fn actor(name: Str) -> Actor {
  client = signed_in(name)
  Actor { id: client.send(Server.account.me()).id, client }
}

pub fn first_lead() -> Actor { actor("admin") }

// Invites someone who doesn't accept, and returns their id.
pub fn invitee(lead: Actor, name: Str, role: Role = :engineer) -> Text {
  send_invitation(lead, name, role)
  lead.send(Server.people.list()).first_where(it => it.name == name)?.id else panic("not listed")
}

// Has the first lead invite someone, who accepts.
pub fn invited(name: Str, role: Role = :engineer) -> Actor {
  (lead, since) = (first_lead(), checkpoint())
  send_invitation(lead, name, role)
  signed_in_by_link(name, since)
}

fn send_invitation(lead: Actor, name: Str, role: Role) {
  lead.send(Server.people.invite(name, "{mailbox_of(name)}@example.com", role))
}

// Has them choose a password by the newest link that they've been mailed.
pub fn signed_in_by_link(name: Str, since: Checkpoint) -> Actor {
  anonymous().send(Server.reset.set_password(mailed_code(name, since), "a-password"))
  actor(mailbox_of(name))
}

fn mailbox_of(name: Str) -> Text { name.cut(' ').0.lower_ascii() }

// Returns the code in the newest mail to them, which starts with a link that ends in it.
pub fn mailed_code(name: Str, since: Checkpoint) -> Text {
  to_them: Text = "MAIL {mailbox_of(name)}@example.com"
  expect becomes_true(20s, () => not since.outgoing_calls(to_them).is_empty())
  line = copy last_as_reply(since.outgoing_calls(to_them)).body.lines()[0]
  Text(line.cut('#').1 else line)
}

pub fn sign_in_by_form(tab: BrowserTab, name: Str, password: Str) {
  tab.type("Email", "{name}@example.com")
  tab.type("Password", password)
  tab.click("Sign in")
}
