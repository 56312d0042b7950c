// Tests that call every route. Those about one topic are in scenes/.
import json
import server/access_test { Customer }
import server/request_search
import server/scenarios { anonymous }
import ./scenes/client {
  add_catalog, answer, hire, move, new_password, next, say, set_clean, upload, with_server,
}
import ./scenes/samples { triangle, upload_kettles }

with scenarios

test "a stranger may check the service's health, but not its progress" {
  with_server(() => {
    expect anonymous().get("/healthz").status() == 200
    expect anonymous().get("/progress").status() == 401
  })
}

// The whole server is one team, so a "customer" here is just some more of its members.
fn set_up_team(name: Str) -> Customer {
  admin = upload_kettles()
  (senior, reviewer) = (hire(admin, "{name}_senior", "senior"), hire(admin, name))
  _ = add_catalog(admin, name)
  _ = upload(admin, [("{name}1", "{name} mug"), ("{name}2", "{name} big mug")])
  _ = upload(admin, [("{name}3", "{name} red mug"), ("{name}4", "{name} blue mug")], name)
  _ = set_clean(admin, name, true)
  _ = move(admin, ["{name}1"], name)
  _ = next(reviewer)
  for (pair, verdict) in triangle { _ = answer(reviewer, pair, verdict) }
  _ = reviewer.get("/verdict?a=a&b=c")
  _ = say(reviewer, "{name}1", "{name}2", "unsure")

  // This leaves a disputed answer that can be accepted, and one that can't.
  blocker = answer(reviewer, "cd", "different").text_at("id")
  _ = answer(senior, "cd", "same")
  _ = reviewer.delete("/answers/{blocker}")

  // The search can't make up a password.
  passwords =
    json.object().put("old_password", "{name}_spare password").put("password", "another password")
  spare = hire(admin, "{name}_spare").post("/password", passwords.finish()).text_at("id")
  _ = admin.post("/members/{spare}/password", new_password)

  Customer {
    people: [admin, senior, reviewer],
    refused: [
      (senior, "/records"),
      (senior, "POST PATCH /catalogs/*"),
      (senior, "/members/*"),
      (reviewer, "/records"),
      (reviewer, "POST PATCH /catalogs/*"),
      (reviewer, "/members/*"),
      (reviewer, "/disputes/*"),
      (reviewer, "/unsure"),
    ],
  }
}

test "each route refuses strangers, and the roles below its own" {
  set_time_limit(5m)
  access_test.run(with_server, set_up_team, [:shared("/*")])
}

test "no sequence of requests breaks a rule" (seed: request_search.Seed) {
  set_time_limit(120s)
  request_search.run(with_server, seed, set_up_team)
}
