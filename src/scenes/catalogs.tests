// Catalogs, and what follows from the clean ones.
import tasks
import server/scenarios { Reply, TestClient, kill, start }
import ./client {
  add_catalog, answer_next, hire, log_in, next, overrule, pair_count, pairs_on, pairs_open, say,
  set_clean, Team, upload, wait_for_pairs, with_server,
}
import ./samples { expect_only_matching_shirts, norths_reason, two_catalogs, upload_shirts }

with scenarios

test "an administrator adds a catalog, under a new and valid name" {
  with_server(() => {
    (root, team) = two_catalogs()
    taken = add_catalog(root, "north", false)
    expect taken.status() == 409 and taken.text_at("error") == "name_taken"
    for name in ["North Star", "", "a_b", "é", "x".repeat(41)] {
      expect add_catalog(root, name).status() == 400
    }

    expect root.post("/catalogs", `{"name":"west"}`).status() == 400
    expect add_catalog(team.sue, "west").status() == 403
    expect add_catalog(root, "x".repeat(40)).status() == 201

    added = add_catalog(root, "a-1", false)
    expect added.status() == 201 and added.body == `{"name":"a-1","clean":false,"records":0}`
    expect team.ann.get("/catalogs").json_at("catalogs.0") == added.body
  })
}

test "a record is repeated only with its own catalog, and catalogs outlast a restart" {
  with_server(() => {
    (root, team) = two_catalogs()
    for name in ["west", "North Star", "", "x".repeat(10_000)] {
      unknown = upload(root, [("w1", "mug")], name)
      expect unknown.status() == 404 and unknown.text_at("error") == "no_catalog"
    }

    _ = upload(root, [("x", "mug")])
    n1: (Text, Text) = ("n1", "Acme kettle red")
    for clash in [
      upload(root, [("s3", "Green kettle"), n1], "south"),
      upload(root, [n1]),
      upload(root, [("n1", "Acme kettle")], "north"),
      upload(root, [("x", "mug")], "north"),
    ] {
      expect clash.status() == 409 and clash.text_at("error") == "id_taken"
    }

    expect upload(root, [n1], "north").body == `{"added":0,"unchanged":1}`
    expect root.get("/progress").int_at("records") == 5

    kill()
    start([])
    expect team.ann.get("/catalogs").json_at("catalogs")
      == `[{"name":"north","clean":true,"records":2},{"name":"south","clean":true,"records":2}]`
    question = team.ann.post("/next", "")
    expect question.json_at("a") == `{"id":"n1","text":"Acme kettle red","catalog":"north"}`
    expect question.json_at("b") == `{"id":"s1","text":"Red kettle (Acme)","catalog":"south"}`
  })
}

test "nobody is asked about two records of a clean catalog, or about their groups" {
  with_server(() => {
    ann = two_catalogs().1.ann
    expect pair_count(ann) == 6 and pairs_open(ann) == 4
    expect answer_next(ann, "same") == "n1 s1 1000"
    expect pairs_open(ann) == 1
    expect answer_next(ann, "same") == "n2 s2 750"
    expect next(ann) == ""
    expect ann.get("/groups").json_at("groups") == `[["n1","s1"],["n2","s2"]]`
  })
}

test "a verdict names the clean catalog that it rests on, until its answer is withdrawn" {
  with_server(() => {
    ann = two_catalogs().1.ann
    x = say(ann, "n1", "s1", "same")
    expect ann.get("/verdict?a=n2&b=n1").body
      == "\{\"verdict\":\"different\",\"because\":[],\"clean_catalog\":{norths_reason}}"
    expect ann.get("/verdict?a=n2&b=s1").body
      == "\{\"verdict\":\"different\",\"because\":[{x.body}],\"clean_catalog\":{norths_reason}}"
    expect ann.get("/verdict?a=n1&b=s1").body == "\{\"verdict\":\"same\",\"because\":[{x.body}]}"

    _ = ann.delete("/answers/{x.text_at("id")}")
    expect ann.get("/verdict?a=n2&b=s1").body == `{"verdict":null,"because":[]}`
    expect pairs_open(ann) == 4
  })
}

test "an unsure pair isn't listed while a clean catalog settles it" {
  with_server(() => {
    (root, team) = two_catalogs()
    _ = say(team.ann, "n2", "s1", "unsure")
    listed = team.sue.get("/unsure")
    expect pairs_on(listed) == ["n2s1"]
    expect listed.text_at("pairs.0.a.catalog") == "north"
    expect listed.text_at("pairs.0.b.catalog") == "south"

    _ = say(team.bob, "n1", "s1", "same")
    expect team.sue.get("/unsure").body == `{"pairs":[]}`
    _ = set_clean(root, "north", false)
    expect team.sue.get("/unsure").body == listed.body
  })
}

fn records_of_first_dispute(listed: Reply) -> List<Text> {
  List.filled_by(
    listed.int_at("disputes.0.records.size"),
    n => listed.text_at("disputes.0.records.{n}.id"),
  )
}

test "an answer that would join a clean catalog's records is only accepted in place of another" {
  with_server(() => {
    Team { ann, bob, sue } = two_catalogs().1
    x = say(ann, "n1", "s1", "same")
    d = say(bob, "n2", "s1", "same")
    expect d.text_at("status") == "disputed"
    listed = sue.get("/disputes")
    expect listed.json_at("disputes.0.against") == "[{x.body}]"
    expect listed.json_at("disputes.0.clean_catalog") == norths_reason
    expect records_of_first_dispute(listed) == ["n1", "n2", "s1"]
    expect ann.get("/groups").json_at("in_dispute") == `[["n1","s1"]]`

    refused = sue.post("/disputes/{d.text_at("id")}/accept", "")
    expect refused.status() == 409 and refused.text_at("error") == "contradicted"
    expect refused.json_at("against") == "[{x.body}]"
    expect refused.json_at("clean_catalog") == norths_reason

    expect overrule(sue, d.text_at("id"), [x.text_at("id")]).status() == 200
    expect ann.get("/groups").json_at("groups") == `[["n2","s1"]]`
    expect pairs_open(ann) == 1 and next(ann) == "n1s2"
  })
}

test "records with no catalog differ if their groups have records of one clean catalog" {
  with_server(() => {
    (root, team) = two_catalogs()
    _ = upload(root, [("x", "Water boiler"), ("y", "Tea maker")])
    wait_for_pairs(root)
    (x, y) = (say(team.ann, "x", "n1", "same"), say(team.ann, "y", "n2", "same"))
    expect say(team.bob, "x", "y", "same").text_at("status") == "disputed"
    listed = team.sue.get("/disputes")
    expect listed.json_at("disputes.0.against") == "[{x.body},{y.body}]"
    expect listed.json_at("disputes.0.clean_catalog") == norths_reason
    expect records_of_first_dispute(listed) == ["n1", "n2", "x", "y"]
    expect listed.text_at("disputes.0.records.0.catalog") == "north"
    expect listed.json_at("disputes.0.records.2") == `{"id":"x","text":"Water boiler"}`
    expect listed.json_at("disputes.0.records.3") == `{"id":"y","text":"Tea maker"}`
  })
}

test "of two answers at the same time that would join a clean catalog's records, one is disputed" {
  with_server(() => {
    (_, team) = two_catalogs()
    (reviewers, ids) = ([team.ann, team.bob], ["n1", "n2"])
    statuses = simulate(
      only: [],
      () => tasks.map_index(2, i => say(reviewers[i], ids[i], "s1", "same").text_at("status")),
    )
    expect statuses.sorted() == ["accepted", "disputed"]
    expect team.ann.get("/groups").json_at("groups")
      == if statuses[0] == "accepted" { `[["n1","s1"]]` } else { `[["n2","s1"]]` }
  })
}

test "only an administrator changes a catalog, and only whether it's clean" {
  with_server(() => {
    (root, team) = two_catalogs()
    catalogs = root.get("/catalogs").body
    expect set_clean(team.sue, "north", false).status() == 403
    for name in ["west", "North%20Star"] {
      unknown = set_clean(root, name, true)
      expect unknown.status() == 404 and unknown.text_at("error") == "no_catalog"
    }

    for body in [`{}`, `{"clean":null}`, `{"clean":false,"name":"west"}`] {
      expect root.patch("/catalogs/north", body).status() == 400
    }

    expect set_clean(root, "north", true).status() == 200
    expect root.get("/catalogs").body == catalogs
  })
}

test "a catalog stops being clean, and only becomes so again once no group has two of its records" {
  with_server(() => {
    (root, team) = two_catalogs()
    d = say(team.bob, "n1", "n2", "same").text_at("id")
    listed = team.sue.get("/disputes")
    expect listed.json_at("disputes.0.against") == "[]"
    expect listed.json_at("disputes.0.clean_catalog") == norths_reason
    expect team.sue.post("/disputes/{d}/accept", "").text_at("error") == "contradicted"

    off = set_clean(root, "north", false)
    expect off.status() == 200 and off.body == `{"name":"north","clean":false,"records":2}`
    wait_for_pairs(root)
    expect pairs_open(root) == 5
    still = team.sue.get("/disputes")
    expect still.text_at("disputes.0.answer.id") == d and not still.contains("clean_catalog")
    expect team.sue.post("/disputes/{d}/accept", "").status() == 200

    refused = set_clean(root, "north", true)
    expect refused.status() == 409
    expect refused.body
      == `{"error":"not_clean",`
        + `"message":"a group holds two records of this catalog","a":"n1","b":"n2"}`
    expect root.get("/catalogs").json_at("catalogs.0") == off.body

    _ = team.sue.delete("/answers/{d}")
    expect set_clean(root, "north", true).status() == 200
    wait_for_pairs(root)
    expect pairs_open(root) == 4
  })
}

test "making a catalog clean and joining two of its records can't both happen" {
  with_server(() => {
    (root, team) = two_catalogs()
    _ = set_clean(root, "north", false)
    replies = simulate(only: [], () => tasks.map_index(2, i => {
      if i == 0 { set_clean(root, "north", true) } else { say(team.ann, "n1", "n2", "same") }
    }))

    expect replies[0].status() == if replies[1].text_at("status") == "disputed" { 200 } else { 409 }
    wait_for_pairs(root)
    expect pairs_open(root) == 4
  })
}

test "whatever fails, the queue catches up with a change to a catalog" {
  set_time_limit(120s)
  with_server(() => {
    (root, team) = two_catalogs()
    replies = simulate(() => tasks.map_index(2, i => {
      if i == 0 { set_clean(root, "north", false) } else { team.ann.post("/next", "") }
    }))

    is_clean = root.get("/catalogs").json_at("catalogs.0.clean") == "true"
    expect not (is_clean and replies[0].end is :status(200))
    wait_for_pairs(root)
    expect pairs_open(root) == if is_clean { 4 } else { 5 }
  })
}

fn upload_northway_twice(admin: TestClient, first: Str?, second: Str?) {
  _ = upload_shirts(admin, "n", "Northway crew tee COLOR SIZE", first)
  _ = upload_shirts(admin, "s", "NORTHWAY mens cotton crew neck T-shirt, COLOR, size SIZE", second)
}

// Answers every question truthfully, and returns how many groups that makes.
fn review_shirts(reviewer: TestClient) -> Int {
  loop {
    question = reviewer.post("/next", "")
    if question.status() == 204 { return reviewer.get("/groups").int_at("groups.size") }
    (a, b) = (question.text_at("a.id"), question.text_at("b.id"))
    verdict = if a[1..] == b[1..] { "same" } else { "different" }
    expect say(reviewer, a, b, verdict).text_at("status") == "accepted"
  }
}

test "other sizes and colors crowd out a match only if they have its catalog" {
  set_time_limit(120s)
  with_server(() => {
    root = log_in("root")
    if each(false, true) {
      for name in ["north", "south"] { _ = add_catalog(root, name, false) }
      upload_northway_twice(root, "north", "south")
      expect review_shirts(root) == 36
    } else {
      upload_northway_twice(root, none, none)
      expect review_shirts(root) == 10
    }
  })
}

test "two clean catalogs of 36 T-shirts take 36 questions" {
  with_server(() => {
    root = log_in("root")
    for name in ["north", "south"] { _ = add_catalog(root, name) }
    upload_northway_twice(root, "north", "south")
    ann = hire(root, "ann")
    expect pairs_open(ann) == 36
    expect_only_matching_shirts(ann, 333)
  })
}
