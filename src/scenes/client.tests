// Starts the real server on a simulated network, disk and clock, and calls its routes.
import json
import server/scenarios { Reply, TestClient, anonymous, as_user, becomes_true }
import ../main

pub const admin_settings: [Str] = ["ADMIN_NAME=root", "ADMIN_PASSWORD=root password"]

pub fn with_server(scene: fn()) { scenarios.run(main.main, settings: admin_settings, scene) }

// Members.

pub fn log_in(name: Str) -> TestClient {
  as_user(name)
    .with_login(anonymous().post("/login", "name={name}&password={name}+password", :form))
}

pub fn login_status(name: Str, password: Str) -> Int {
  login = json.object().put("name", name).put("password", password)
  anonymous().post("/login", login.finish()).status()
}

pub fn add_member(admin: TestClient, name: Str, role: Str) -> Reply {
  member = json.object().put("name", name).put("password", "{name} password").put("role", role)
  admin.post("/members", member.finish())
}

// Adds a member, and logs them in.
pub fn hire(admin: TestClient, name: Str, role: Str = "reviewer") -> TestClient {
  expect add_member(admin, name, role).status() == 201
  log_in(name)
}

pub data Team { ann: TestClient, bob: TestClient, sue: TestClient }

pub fn hire_team(root: TestClient) -> Team {
  Team { ann: hire(root, "ann"), bob: hire(root, "bob"), sue: hire(root, "sue", "senior") }
}

pub fn path_of(admin: TestClient, name: Str) -> Text {
  team = admin.get("/members")
  for at in 0..team.int_at("members.size") {
    if team.text_at("members.{at}.name") == name {
      return "/members/{team.text_at("members.{at}.id")}"
    }
  }

  panic("no member has this name")
}

pub const new_password = `{"password":"a brand new password"}`

// Records and catalogs.

pub fn upload(admin: TestClient, records: [(Text, Text)], catalog: Str? = none) -> Reply {
  items = records.map(((id, text)) => json.object().put("id", id).put("text", text).finish())
  source = if catalog is some(name) { ",\"catalog\":{json.quote(name)}" } else { "" }
  admin.post("/records", "\{\"records\":[{items.join(",")}]{source}}")
}

pub fn wait_for_pairs(member: TestClient) {
  expect becomes_true(5m, () => member.get("/progress").int_at("records_waiting") == 0)
}

pub fn upload_and_wait(admin: TestClient, ids: [Text], text: Str) {
  expect upload(admin, ids.map(id => (id, text))).status() == 200
  wait_for_pairs(admin)
}

pub fn pair_count(member: TestClient) -> Int { member.get("/progress").int_at("pairs") }

pub fn pairs_open(member: TestClient) -> Int { member.get("/progress").int_at("pairs_open") }

pub fn add_catalog(admin: TestClient, name: Str, is_clean: Bool = true) -> Reply {
  admin.post("/catalogs", json.object().put("name", name).put("clean", is_clean).finish())
}

pub fn set_clean(admin: TestClient, name: Str, is_clean: Bool) -> Reply {
  admin.patch("/catalogs/{name}", json.object().put("clean", is_clean).finish())
}

pub fn move(admin: TestClient, ids: [Text], name: Str) -> Reply {
  admin.post("/catalogs/{name}/records", json.object().put("ids", ids).finish())
}

// Questions and answers.

// Returns the pair that the reviewer is handed, or "" if there's none.
pub fn next(reviewer: TestClient) -> Text {
  reply = reviewer.post("/next", "")
  if reply.status() == 204 { "" } else { reply.text_at("a.id") + reply.text_at("b.id") }
}

pub fn say(reviewer: TestClient, a: Str, b: Str, verdict: Str) -> Reply {
  reviewer.post("/answers", json.object().put("a", a).put("b", b).put("verdict", verdict).finish())
}

// This is for records whose ids are one letter, so that "ab" is a pair.
pub fn answer(reviewer: TestClient, pair: Str, verdict: Str) -> Reply {
  say(reviewer, pair[..1], pair[1..], verdict)
}

// Answers the reviewer's next question, and returns its ids and similarity.
pub fn answer_next(reviewer: TestClient, verdict: Str) -> Text {
  question = reviewer.post("/next", "")
  (a, b) = (question.text_at("a.id"), question.text_at("b.id"))
  expect say(reviewer, a, b, verdict).status() == 201
  "{a} {b} {question.int_at("similarity")}"
}

pub fn verdict_on(member: TestClient, pair: Str) -> Text {
  member.get("/verdict?a={pair[..1]}&b={pair[1..]}").json_at("verdict").replace(`"`, "")
}

pub fn overrule(senior: TestClient, id: Str, wrong: [Text]) -> Reply {
  senior.post("/disputes/{id}/accept", json.object().put("withdraw", wrong).finish())
}

pub fn pairs_on(page: Reply) -> List<Text> {
  List.filled_by(
    page.int_at("pairs.size"),
    n => page.text_at("pairs.{n}.a.id") + page.text_at("pairs.{n}.b.id"),
  )
}
