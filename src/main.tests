// These tests run the real server on a simulated network, disk and clock.
import json
import server/scenarios { Reply, TestClient, anonymous, as_user, kill, start }

with scenarios

fn with_server(scene: fn()) {
  scenarios.run(main, settings: ["ADMIN_NAME=root", "ADMIN_PASSWORD=root password"], scene)
}

fn log_in(name: Str) -> TestClient {
  as_user(name)
    .with_login(anonymous().post("/login", "name={name}&password={name}+password", :form))
}

fn upload(admin: TestClient, records: [(Str, Str)]) -> Reply {
  items = records.map(((id, text)) => json.object().put("id", id).put("text", text).finish())
  admin.post("/records", "\{\"records\":[{items.join(",")}]}")
}

test "an upload survives a crash, and is safe to send again" {
  with_server(() => {
    admin = log_in("root")
    expect upload(admin, [("a", "red kettle")]).body == `{"added":1,"unchanged":0}`

    kill()
    start([])
    expect upload(admin, [("a", "red kettle"), ("b", "tea")]).body == `{"added":1,"unchanged":1}`
  })
}

test "an upload with one bad record saves nothing" {
  with_server(() => {
    admin = log_in("root")
    clash = upload(admin, [("a", "red kettle"), ("a", "blue kettle")])
    expect clash.status() == 409 and clash.text_at("field") == "records[1].id"
    for bad in [("", "tea"), ("b".repeat(101), "tea"), ("b", " "), ("b", "x".repeat(1_001))] {
      expect upload(admin, [("a", "red kettle"), (bad.0, bad.1)]).status() == 400
    }

    expect upload(anonymous(), [("a", "red kettle")]).status() == 401
    expect upload(admin, [("a", "green kettle")]).int_at("added") == 1
  })
}
