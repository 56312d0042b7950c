// These tests run the real server on a simulated network, disk and clock.
import json
import tasks
import server/access_test { Customer }
import server/request_search
import server/scenarios { Reply, TestClient, becomes_true, kill, start, wait }
import ./scenes/client {
  add_catalog, answer, answer_next, hire, log_in, move, new_password, next, overrule, pair_count,
  pairs_on, pairs_open, say, set_clean, Team, upload, upload_and_wait, wait_for_pairs, with_server,
}
import ./scenes/samples {
  expect_only_matching_shirts, norths_reason, triangle, two_catalogs, upload_kettles, upload_shirts,
}

with scenarios

test "an administrator adds a catalog, under a new and valid name" {
  with_server(() => {
    (root, team) = two_catalogs()
    taken = add_catalog(root, "north", false)
    expect taken.status() == 409 and taken.text_at("error") == "name_taken"
    for name in ["North Star", "", "a_b", "é", "x".repeat(41)] {
      expect add_catalog(root, name).status() == 400
    }

    expect root.post("/catalogs", `{"name":"west"}`).status() == 400
    expect add_catalog(team.sue, "west").status() == 403
    expect add_catalog(root, "x".repeat(40)).status() == 201

    added = add_catalog(root, "a-1", false)
    expect added.status() == 201 and added.body == `{"name":"a-1","clean":false,"records":0}`
    expect team.ann.get("/catalogs").json_at("catalogs.0") == added.body
  })
}

test "a record is repeated only with its own catalog, and catalogs outlast a restart" {
  with_server(() => {
    (root, team) = two_catalogs()
    for name in ["west", "North Star", "", "x".repeat(10_000)] {
      unknown = upload(root, [("w1", "mug")], name)
      expect unknown.status() == 404 and unknown.text_at("error") == "no_catalog"
    }

    _ = upload(root, [("x", "mug")])
    n1: (Text, Text) = ("n1", "Acme kettle red")
    for clash in [
      upload(root, [("s3", "Green kettle"), n1], "south"),
      upload(root, [n1]),
      upload(root, [("n1", "Acme kettle")], "north"),
      upload(root, [("x", "mug")], "north"),
    ] {
      expect clash.status() == 409 and clash.text_at("error") == "id_taken"
    }

    expect upload(root, [n1], "north").body == `{"added":0,"unchanged":1}`
    expect root.get("/progress").int_at("records") == 5

    kill()
    start([])
    expect team.ann.get("/catalogs").json_at("catalogs")
      == `[{"name":"north","clean":true,"records":2},{"name":"south","clean":true,"records":2}]`
    question = team.ann.post("/next", "")
    expect question.json_at("a") == `{"id":"n1","text":"Acme kettle red","catalog":"north"}`
    expect question.json_at("b") == `{"id":"s1","text":"Red kettle (Acme)","catalog":"south"}`
  })
}

test "nobody is asked about two records of a clean catalog, or about their groups" {
  with_server(() => {
    ann = two_catalogs().1.ann
    expect pair_count(ann) == 6 and pairs_open(ann) == 4
    expect answer_next(ann, "same") == "n1 s1 1000"
    expect pairs_open(ann) == 1
    expect answer_next(ann, "same") == "n2 s2 750"
    expect next(ann) == ""
    expect ann.get("/groups").json_at("groups") == `[["n1","s1"],["n2","s2"]]`
  })
}

test "a verdict names the clean catalog that it rests on, until its answer is withdrawn" {
  with_server(() => {
    ann = two_catalogs().1.ann
    x = say(ann, "n1", "s1", "same")
    expect ann.get("/verdict?a=n2&b=n1").body
      == "\{\"verdict\":\"different\",\"because\":[],\"clean_catalog\":{norths_reason}}"
    expect ann.get("/verdict?a=n2&b=s1").body
      == "\{\"verdict\":\"different\",\"because\":[{x.body}],\"clean_catalog\":{norths_reason}}"
    expect ann.get("/verdict?a=n1&b=s1").body == "\{\"verdict\":\"same\",\"because\":[{x.body}]}"

    _ = ann.delete("/answers/{x.text_at("id")}")
    expect ann.get("/verdict?a=n2&b=s1").body == `{"verdict":null,"because":[]}`
    expect pairs_open(ann) == 4
  })
}

fn records_of_first_dispute(listed: Reply) -> List<Text> {
  List.filled_by(
    listed.int_at("disputes.0.records.size"),
    n => listed.text_at("disputes.0.records.{n}.id"),
  )
}

test "an answer that would join a clean catalog's records is only accepted in place of another" {
  with_server(() => {
    Team { ann, bob, sue } = two_catalogs().1
    x = say(ann, "n1", "s1", "same")
    d = say(bob, "n2", "s1", "same")
    expect d.text_at("status") == "disputed"
    listed = sue.get("/disputes")
    expect listed.json_at("disputes.0.against") == "[{x.body}]"
    expect listed.json_at("disputes.0.clean_catalog") == norths_reason
    expect records_of_first_dispute(listed) == ["n1", "n2", "s1"]
    expect ann.get("/groups").json_at("in_dispute") == `[["n1","s1"]]`

    refused = sue.post("/disputes/{d.text_at("id")}/accept", "")
    expect refused.status() == 409 and refused.text_at("error") == "contradicted"
    expect refused.json_at("against") == "[{x.body}]"
    expect refused.json_at("clean_catalog") == norths_reason

    expect overrule(sue, d.text_at("id"), [x.text_at("id")]).status() == 200
    expect ann.get("/groups").json_at("groups") == `[["n2","s1"]]`
    expect pairs_open(ann) == 1 and next(ann) == "n1s2"
  })
}

test "records with no catalog differ if their groups have records of one clean catalog" {
  with_server(() => {
    (root, team) = two_catalogs()
    _ = upload(root, [("x", "Water boiler"), ("y", "Tea maker")])
    wait_for_pairs(root)
    (x, y) = (say(team.ann, "x", "n1", "same"), say(team.ann, "y", "n2", "same"))
    expect say(team.bob, "x", "y", "same").text_at("status") == "disputed"
    listed = team.sue.get("/disputes")
    expect listed.json_at("disputes.0.against") == "[{x.body},{y.body}]"
    expect listed.json_at("disputes.0.clean_catalog") == norths_reason
    expect records_of_first_dispute(listed) == ["n1", "n2", "x", "y"]
    expect listed.text_at("disputes.0.records.0.catalog") == "north"
    expect listed.json_at("disputes.0.records.2") == `{"id":"x","text":"Water boiler"}`
    expect listed.json_at("disputes.0.records.3") == `{"id":"y","text":"Tea maker"}`
  })
}

test "of two answers at the same time that would join a clean catalog's records, one is disputed" {
  with_server(() => {
    (_, team) = two_catalogs()
    (reviewers, ids) = ([team.ann, team.bob], ["n1", "n2"])
    statuses = simulate(
      only: [],
      () => tasks.map_index(2, i => say(reviewers[i], ids[i], "s1", "same").text_at("status")),
    )
    expect statuses.sorted() == ["accepted", "disputed"]
    expect team.ann.get("/groups").json_at("groups")
      == if statuses[0] == "accepted" { `[["n1","s1"]]` } else { `[["n2","s1"]]` }
  })
}

test "a catalog stops being clean, and only becomes so again once no group has two of its records" {
  with_server(() => {
    (root, team) = two_catalogs()
    d = say(team.bob, "n1", "n2", "same").text_at("id")
    listed = team.sue.get("/disputes")
    expect listed.json_at("disputes.0.against") == "[]"
    expect listed.json_at("disputes.0.clean_catalog") == norths_reason
    expect team.sue.post("/disputes/{d}/accept", "").text_at("error") == "contradicted"

    off = set_clean(root, "north", false)
    expect off.status() == 200 and off.body == `{"name":"north","clean":false,"records":2}`
    wait_for_pairs(root)
    expect pairs_open(root) == 5
    still = team.sue.get("/disputes")
    expect still.text_at("disputes.0.answer.id") == d and not still.contains("clean_catalog")
    expect team.sue.post("/disputes/{d}/accept", "").status() == 200

    refused = set_clean(root, "north", true)
    expect refused.status() == 409 and refused.text_at("error") == "not_clean"
    expect refused.text_at("a") == "n1" and refused.text_at("b") == "n2"
    expect root.get("/catalogs").json_at("catalogs.0") == off.body

    _ = team.sue.delete("/answers/{d}")
    expect set_clean(root, "north", true).status() == 200
    wait_for_pairs(root)
    expect pairs_open(root) == 4
  })
}

test "only an administrator changes a catalog, and only whether it's clean" {
  with_server(() => {
    (root, team) = two_catalogs()
    catalogs = root.get("/catalogs").body
    expect set_clean(team.sue, "north", false).status() == 403
    for name in ["west", "North%20Star"] {
      unknown = set_clean(root, name, true)
      expect unknown.status() == 404 and unknown.text_at("error") == "no_catalog"
    }

    for body in [`{}`, `{"clean":null}`, `{"clean":false,"name":"west"}`] {
      expect root.patch("/catalogs/north", body).status() == 400
    }

    expect set_clean(root, "north", true).status() == 200
    expect root.get("/catalogs").body == catalogs
  })
}

test "an unsure pair isn't listed while a clean catalog settles it" {
  with_server(() => {
    (root, team) = two_catalogs()
    _ = say(team.ann, "n2", "s1", "unsure")
    listed = team.sue.get("/unsure")
    expect pairs_on(listed) == ["n2s1"]
    expect listed.text_at("pairs.0.a.catalog") == "north"
    expect listed.text_at("pairs.0.b.catalog") == "south"

    _ = say(team.bob, "n1", "s1", "same")
    expect team.sue.get("/unsure").body == `{"pairs":[]}`
    _ = set_clean(root, "north", false)
    expect team.sue.get("/unsure").body == listed.body
  })
}

test "making a catalog clean and joining two of its records can't both happen" {
  with_server(() => {
    (root, team) = two_catalogs()
    _ = set_clean(root, "north", false)
    replies = simulate(only: [], () => tasks.map_index(2, i => {
      if i == 0 { set_clean(root, "north", true) } else { say(team.ann, "n1", "n2", "same") }
    }))

    expect replies[0].status() == if replies[1].text_at("status") == "disputed" { 200 } else { 409 }
    wait_for_pairs(root)
    expect pairs_open(root) == 4
  })
}

test "whatever fails, the queue catches up with a change to a catalog" {
  set_time_limit(120s)
  with_server(() => {
    (root, team) = two_catalogs()
    replies = simulate(() => tasks.map_index(2, i => {
      if i == 0 { set_clean(root, "north", false) } else { team.ann.post("/next", "") }
    }))

    is_clean = root.get("/catalogs").json_at("catalogs.0.clean") == "true"
    expect not (is_clean and replies[0].end is :status(200))
    wait_for_pairs(root)
    expect pairs_open(root) == if is_clean { 4 } else { 5 }
  })
}

fn upload_northway_twice(admin: TestClient, first: Str?, second: Str?) {
  _ = upload_shirts(admin, "n", "Northway crew tee COLOR SIZE", first)
  _ = upload_shirts(admin, "s", "NORTHWAY mens cotton crew neck T-shirt, COLOR, size SIZE", second)
}

// Answers every question truthfully, and returns how many groups that makes.
fn review_shirts(reviewer: TestClient) -> Int {
  loop {
    question = reviewer.post("/next", "")
    if question.status() == 204 { return reviewer.get("/groups").int_at("groups.size") }
    (a, b) = (question.text_at("a.id"), question.text_at("b.id"))
    verdict = if a[1..] == b[1..] { "same" } else { "different" }
    expect say(reviewer, a, b, verdict).text_at("status") == "accepted"
  }
}

test "other sizes and colors crowd out a match only if they have its catalog" {
  set_time_limit(120s)
  with_server(() => {
    root = log_in("root")
    if each(false, true) {
      for name in ["north", "south"] { _ = add_catalog(root, name, false) }
      upload_northway_twice(root, "north", "south")
      expect review_shirts(root) == 36
    } else {
      upload_northway_twice(root, none, none)
      expect review_shirts(root) == 10
    }
  })
}

test "two clean catalogs of 36 T-shirts take 36 questions" {
  with_server(() => {
    root = log_in("root")
    for name in ["north", "south"] { _ = add_catalog(root, name) }
    upload_northway_twice(root, "north", "south")
    ann = hire(root, "ann")
    expect pairs_open(ann) == 36
    expect_only_matching_shirts(ann, 333)
  })
}

// Returns how many records north and south have.
fn catalog_sizes(member: TestClient) -> List<Int> {
  listed = member.get("/catalogs")
  List.filled_by(2, n => listed.int_at("catalogs.{n}.records"))
}

// Returns the reply's body.
fn move_and_wait(admin: TestClient, ids: [Text], name: Str) -> Text {
  reply = move(admin, ids, name)
  expect reply.status() == 200
  wait_for_pairs(admin)
  reply.body
}

test "records that are moved into a clean catalog count as its own" {
  with_server(() => {
    (root, team) = two_catalogs(is_loose: true)
    expect move_and_wait(root, ["n1", "n2"], "north") == `{"moved":2,"unchanged":0}`
    expect pairs_open(root) == 5
    _ = move_and_wait(root, ["s1", "s2"], "south")
    expect pairs_open(root) == 4 and pair_count(root) == 6 and catalog_sizes(root) == [2, 2]

    question = team.ann.post("/next", "")
    expect question.json_at("a") == `{"id":"n1","text":"Acme kettle red","catalog":"north"}`
    expect question.json_at("b") == `{"id":"s1","text":"Red kettle (Acme)","catalog":"south"}`
    expect team.ann.get("/verdict?a=n1&b=n2").body
      == "\{\"verdict\":\"different\",\"because\":[],\"clean_catalog\":{norths_reason}}"
  })
}

test "a move keeps the answers and groups, and more follows from them" {
  with_server(() => {
    (root, team) = two_catalogs(is_loose: true)
    given = say(team.ann, "n1", "s1", "same")
    expect given.text_at("status") == "accepted" and pairs_open(root) == 5
    _ = move_and_wait(root, ["n1", "n2"], "north")
    _ = move_and_wait(root, ["s1", "s2"], "south")
    expect team.ann.get("/answers").json_at("answers.0") == given.body
    expect team.ann.get("/groups").json_at("groups") == `[["n1","s1"]]`
    expect pairs_open(root) == 1 and next(team.ann) == "n2s2"
  })
}

test "a move out of the wrong catalog reopens its pairs, and its dispute still waits" {
  with_server(() => {
    (root, team) = two_catalogs(is_loose: true)
    _ = move_and_wait(root, ["n1", "n2", "s2"], "north")
    expect pairs_open(root) == 3
    disputed = say(team.ann, "n2", "s2", "same")
    expect disputed.text_at("status") == "disputed"

    expect move_and_wait(root, ["s1", "s2"], "south") == `{"moved":2,"unchanged":0}`
    expect catalog_sizes(root) == [2, 2] and pairs_open(root) == 4
    expect team.ann.get("/verdict?a=n2&b=s2").body == `{"verdict":null,"because":[]}`
    listed = team.sue.get("/disputes")
    expect listed.json_at("disputes.0.answer") == disputed.body
    expect not listed.contains("clean_catalog")
    expect team.sue.post("/disputes/{disputed.text_at("id")}/accept", "").status() == 200
  })
}

test "a move is safe to repeat, and an upload has to name the record's new catalog" {
  with_server(() => {
    (root, _) = two_catalogs(is_loose: true)
    expect move_and_wait(root, ["n1", "n1", "n2"], "north") == `{"moved":2,"unchanged":1}`
    expect move_and_wait(root, ["n1", "n1", "n2"], "north") == `{"moved":0,"unchanged":3}`
    expect move_and_wait(root, [], "north") == `{"moved":0,"unchanged":0}`

    n1: (Text, Text) = ("n1", "Acme kettle red")
    expect upload(root, [n1], "north").body == `{"added":0,"unchanged":1}`
    clash = upload(root, [n1])
    expect clash.status() == 409 and clash.text_at("error") == "id_taken"
  })
}

test "a move is refused for its length, then its catalog, then an id, and moves nothing" {
  with_server(() => {
    (root, team) = two_catalogs(is_loose: true)
    for name in ["north", "west"] {
      expect move(root, List.filled(10_001, "n1"), name).status() == 400
    }

    for unknown in [move(root, ["n1"], "west"), move(root, ["zz"], "West"), move(root, [], "x")] {
      expect unknown.status() == 404 and unknown.text_at("error") == "no_catalog"
    }

    for id in ["zz", "", "z".repeat(10_000)] {
      unknown = move(root, ["n1", id], "north")
      expect unknown.status() == 404 and unknown.text_at("error") == "no_record"
      expect unknown.text_at("field") == "ids[1]"
    }

    expect root.post("/catalogs/north/records", `{}`).status() == 400
    expect move(team.sue, ["n1"], "north").status() == 403
    expect catalog_sizes(root) == [0, 0]
  })
}

test "a move that would give a group two records of a clean catalog moves nothing" {
  with_server(() => {
    (root, team) = two_catalogs(is_loose: true)
    for id in ["n1", "s1"] { _ = say(team.ann, id, "s2", "same") }
    if each(false, true) { _ = move_and_wait(root, ["n1"], "north") }
    sizes = catalog_sizes(root)
    refused = move(root, ["n2", "s1", "n1"], "north")
    expect refused.status() == 409 and refused.text_at("error") == "not_clean"
    expect refused.text_at("a") == "n1" and refused.text_at("b") == "s1"
    expect move(root, ["s1", "n1", "zz"], "north").status() == 404
    expect catalog_sizes(root) == sizes

    _ = set_clean(root, "north", false)
    _ = move_and_wait(root, ["n2", "s1", "n1"], "north")
    expect catalog_sizes(root) == [3, 0]
    expect root.get("/groups").json_at("groups") == `[["n1","s1","s2"]]`
  })
}

test "a move adds no pair twice, and a later record finds the moved one and the copies that it left" {
  with_server(() => {
    (root, _) = two_catalogs(is_loose: true)
    upload_and_wait(root, List.filled_by(12, n => "c{(n + 1).zero_pad(2)}"), "Steel toaster")
    expect pair_count(root) == 72
    _ = move_and_wait(root, ["c01"], "north")
    expect pair_count(root) == 72
    upload_and_wait(root, ["t"], "Steel toaster large")
    expect pair_count(root) == 83

    asked = List.filled_by(83, _ => answer_next(root, "unsure"))
    expect asked.filter(question => question.contains(" t "))
      == List.filled_by(11, n => "c{(n + 1).zero_pad(2)} t 666")
  })
}

test "a move brings back the matches that were crowded out, even after a kill" {
  set_time_limit(120s)
  is_killed = each(false, true)
  with_server(() => {
    root = log_in("root")
    north = upload_shirts(root, "n", "Acme classic cotton crew shirt COLOR SIZE")
    south = upload_shirts(root, "s", "Acme cotton crew tee mens short sleeve COLOR SIZE")
    expect pair_count(root) == 665
    for (name, ids) in [("north", north), ("south", south)] {
      _ = add_catalog(root, name)
      expect move(root, ids, name).int_at("moved") == 36
      if is_killed {
        kill()
        start([])
      }

      wait_for_pairs(root)
    }

    expect_only_matching_shirts(hire(root, "ann"), 454)
  })
}

test "records that wait are still paired after a move, without delay" {
  with_server(() => {
    (root, _) = two_catalogs(is_loose: true)
    toasters = List.filled_by(60, n => "c{n.zero_pad(2)}")
    upload_and_wait(root, toasters, "Steel toaster")
    before = pair_count(root)

    mugs = List.filled_by(200, n => "m{n.zero_pad(3)}")
    _ = upload(root, mugs.map(id => (id, "mug")), "south")
    expect move(root, toasters, "north").int_at("moved") == 60
    expect pair_count(root) < before + 2_725  // So the move came while some mugs were waiting.
    expect becomes_true(2s, () => root.get("/progress").int_at("records_waiting") == 0)
    expect pair_count(root) == before + 2_725 and pairs_open(root) == 6
  })
}

test "a move and an answer that would join two records of its clean catalog can't both count" {
  with_server(() => {
    (root, team) = two_catalogs(is_loose: true)
    replies = simulate(only: [], () => tasks.map_index(2, i => {
      if i == 0 { move(root, ["n1", "n2"], "north") } else { say(team.ann, "n1", "n2", "same") }
    }))

    is_moved = replies[1].text_at("status") == "disputed"
    expect replies[0].status() == if is_moved { 200 } else { 409 }
    expect catalog_sizes(root) == if is_moved { [2, 0] } else { [0, 0] }
    wait_for_pairs(root)
    expect pairs_open(root) == 5
  })
}

test "whatever fails, moves at the same time are each whole or absent, and the queue catches up" {
  set_time_limit(120s)
  with_server(() => {
    (root, _) = two_catalogs(is_loose: true)
    replies = simulate(() => tasks.map_index(2, i => {
      if i == 0 {
        move(root, ["n1", "n2", "s2"], "north")
      } else {
        move(root, ["s1", "s2"], "south")
      }
    }))

    sizes = catalog_sizes(root)
    wait_for_pairs(root)
    expect [([0, 0], 6), ([3, 0], 3), ([0, 2], 5), ([3, 1], 3), ([2, 2], 4)].any(
      ((expected, open)) => sizes == expected and pairs_open(root) == open
    )
    for i, reply in replies {
      if reply.end is :status(200) { expect sizes[i] > 0 }
    }
  })
}

test "whatever fails, a moved record has been searched for again once nothing waits" {
  set_time_limit(120s)
  with_server(() => {
    root = log_in("root")
    _ = add_catalog(root, "north")
    mugs = List.filled_by(12, n => ("m{n.zero_pad(2)}", "Acme blue mug {n}"))
    _ = upload(root, mugs)
    wait_for_pairs(root)
    expect pair_count(root) == 65  // The last two aren't a pair.

    reply = simulate(() => {
      sent = move(root, mugs[6..].map(mug => mug.0), "north")
      wait(1s)
      sent
    })

    is_moved = root.get("/catalogs").int_at("catalogs.0.records") == 6
    expect is_moved or reply.end is not :status(200)
    wait_for_pairs(root)
    expect pair_count(root) == if is_moved { 66 } else { 65 }
  })
}

test "a move of 10,000 records outlasts a kill, and the queue then catches up" {
  set_time_limit(5m)
  with_server(() => {
    (root, _) = two_catalogs(is_loose: true)
    items = List.filled_by(10_000, n => ("r{n + 1}", "Item number {n + 1}"))
    expect upload(root, items).int_at("added") == 10_000
    wait_for_pairs(root)
    expect move(root, items.map(item => item.0), "north").int_at("moved") == 10_000

    kill()
    start([])
    expect catalog_sizes(root) == [10_000, 0]
    wait_for_pairs(root)
    expect pairs_open(root) == 6
  })
}

// The whole server is one team, so a "customer" here is just some more of its members.
fn set_up_team(name: Str) -> Customer {
  admin = upload_kettles()
  (senior, reviewer) = (hire(admin, "{name}_senior", "senior"), hire(admin, name))
  _ = add_catalog(admin, name)
  _ = upload(admin, [("{name}1", "{name} mug"), ("{name}2", "{name} big mug")])
  _ = upload(admin, [("{name}3", "{name} red mug"), ("{name}4", "{name} blue mug")], name)
  _ = set_clean(admin, name, true)
  _ = move(admin, ["{name}1"], name)
  _ = next(reviewer)
  for (pair, verdict) in triangle { _ = answer(reviewer, pair, verdict) }
  _ = reviewer.get("/verdict?a=a&b=c")
  _ = say(reviewer, "{name}1", "{name}2", "unsure")

  // This leaves a disputed answer that can be accepted, and one that can't.
  blocker = answer(reviewer, "cd", "different").text_at("id")
  _ = answer(senior, "cd", "same")
  _ = reviewer.delete("/answers/{blocker}")

  // The search can't make up a password.
  passwords =
    json.object().put("old_password", "{name}_spare password").put("password", "another password")
  spare = hire(admin, "{name}_spare").post("/password", passwords.finish()).text_at("id")
  _ = admin.post("/members/{spare}/password", new_password)

  Customer {
    people: [admin, senior, reviewer],
    refused: [
      (senior, "/records"),
      (senior, "POST PATCH /catalogs/*"),
      (senior, "/members/*"),
      (reviewer, "/records"),
      (reviewer, "POST PATCH /catalogs/*"),
      (reviewer, "/members/*"),
      (reviewer, "/disputes/*"),
      (reviewer, "/unsure"),
    ],
  }
}

test "each route refuses strangers, and the roles below its own" {
  set_time_limit(5m)
  access_test.run(with_server, set_up_team, [:shared("/*")])
}

test "no sequence of requests breaks a rule" (seed: request_search.Seed) {
  set_time_limit(120s)
  request_search.run(with_server, seed, set_up_team)
}
