// The people in a scene. Each one's address is their name at example.com.
import server/scenarios {
  Checkpoint, Reply, TestClient, anonymous, as_user, becomes_true, checkpoint, last_as_reply,
}
import ../account
import ../people
import ../reset
import ../roles { Role }

// `Server.FILE.NAME(…)` makes the call that the page would. A client's `send` sends it and returns
// the result, or fails as it would on the page. `post_call` returns the whole reply.
pub fn joined(name: Str, full_name: Str? = none) -> TestClient {
  since = checkpoint()
  _ = post_join(name, none, full_name: full_name)
  as_user(name).with_login(post_join(name, mailed_code(name, since), full_name: full_name))
}

pub fn post_join(name: Str, code: Text?, full_name: Str? = none) -> Reply {
  anonymous()
    .post_call(Server.account.join(full_name else name, "{name}@example.com", "a-password", code))
}

// Returns the code in the newest mail to them, which starts with that or with a link that ends in
// it.
pub fn mailed_code(name: Str, since: Checkpoint) -> Text {
  to_them: Text = "MAIL {name.lower_ascii()}@example.com"
  expect becomes_true(20s, () => not since.outgoing_calls(to_them).is_empty())
  line = copy last_as_reply(since.outgoing_calls(to_them)).body.lines()[0]
  Text(line.cut('#').1 else line)
}

// The settings in `play` add an admin, who is `signed_in("admin")`.
pub fn signed_in(name: Str) -> TestClient {
  signing_in = Server.account.sign_in("{name}@example.com", "a-password")
  as_user(name).with_login(anonymous().post_call(signing_in))
}

// Returns someone whom the admin has invited, and their account's id.
pub fn invited(name: Str, role: Role = :student) -> (TestClient, Text) {
  link = send_invitation(signed_in("admin"), name, role)
  anonymous().send(Server.reset.set_password(link.code, "a-password"))
  (signed_in(name), link.member_id)
}

pub data Link { member_id: Text, code: Text }

// Invites someone, who doesn't yet accept.
pub fn send_invitation(staff: TestClient, name: Str, role: Role = :student) -> Link {
  since = checkpoint()
  staff.send(Server.people.invite(name, "{name}@example.com", role))
  Link { member_id: id_of(staff, name), code: mailed_code(name, since) }
}

pub fn names_listed(staff: TestClient) -> List<Text> {
  staff.send(Server.people.list()).map(person => person.name)
}

pub fn id_of(staff: TestClient, name: Str) -> Text {
  everyone = staff.send(Server.people.list())
  copy (everyone.first_where(it => it.email == "{name}@example.com") else panic("not listed")).id
}
