// These tests run the real server on a simulated network, disk and clock.
import json
import tasks
import server/access_test { Customer }
import server/request_search
import server/scenarios { Reply, TestClient, becomes_true, kill, power_loss, start, wait }
import ./scenes/client {
  add_catalog, answer, answer_next, hire, hire_team, log_in, login_status, move, new_password, next,
  overrule, pair_count, pairs_on, pairs_open, path_of, say, set_clean, Team, upload,
  upload_and_wait, verdict_on, wait_for_pairs, with_server,
}
import ./scenes/samples {
  expect_only_matching_shirts, norths_reason, three_kettles, triangle, twin_kettles, two_catalogs,
  upload_kettles, upload_shirts,
}

with scenarios

test "further answers follow from those that were given" {
  with_server(() => {
    ann = hire(upload_kettles(), "ann")
    expect answer(ann, "ab", "same").text_at("status") == "accepted"
    expect verdict_on(ann, "ac") == "null"
    _ = answer(ann, "cb", "same")
    _ = answer(ann, "cd", "different")
    expect verdict_on(ann, "ac") == "same" and verdict_on(ann, "da") == "different"
    expect answer(ann, "ad", "same").text_at("status") == "disputed"
  })
}

test "an answer is about two known records, and a reviewer gives one for each pair" {
  with_server(() => {
    ann = hire(upload_kettles(), "ann")
    expect answer(ann, "aa", "same").status() == 400
    expect answer(ann, "ax", "same").status() == 404
    expect answer(ann, "ab", "maybe").status() == 400
    expect answer(ann, "ab", "same").status() == 201
    expect answer(ann, "ba", "different").text_at("error") == "already_answered"
  })
}

test "the most similar pair comes first, and settled pairs are skipped" {
  with_server(() => {
    ann = hire(upload_kettles(), "ann")
    first = ann.post("/next", "")
    expect first.text_at("a.text") == "acme red steel kettle 2 l"
      and first.int_at("similarity") == 857
    for (pair, verdict) in [("ab", "same"), ("bc", "same"), ("cd", "different")] {
      expect next(ann) == pair
      expect answer(ann, pair, verdict).status() == 201
    }

    expect next(ann) == ""
    progress = ann.get("/progress")
    expect progress.int_at("pairs") == 6 and progress.int_at("pairs_open") == 0
  })
}

test "a pair is held for one reviewer for 15 minutes" {
  with_server(() => {
    admin = upload_kettles()
    (ann, bo, cy) = (hire(admin, "ann"), hire(admin, "bo"), hire(admin, "cy"))
    expect next(ann) == "ab"
    wait(14m)
    expect next(ann) == "ab" and next(bo) == "bc"
    wait(1m)
    expect next(cy) == "ab" and next(ann) == "cd"
  })
}

test "disabling a member ends their hold, and enabling them doesn't bring it back" {
  with_server(() => {
    root = log_in("root")
    _ = upload(root, twin_kettles)
    wait_for_pairs(root)
    (ann, bob) = (hire(root, "ann"), hire(root, "bob"))
    expect next(ann) == "ab" and next(bob) == ""
    for change in [`{"disabled":true}`, `{"disabled":false}`] {
      expect root.patch(path_of(root, "ann"), change).status() == 200
    }

    expect next(bob) == "ab" and next(log_in("ann")) == ""
  })
}

test "a pair is kept for a member exactly if they can still come back to answer it" {
  set_time_limit(120s)
  with_server(() => {
    root = upload_kettles()
    (ann, bob) = (hire(root, "ann"), hire(root, "bob"))
    expect next(ann) == "ab" and next(bob) == "bc"
    path = path_of(root, "ann")
    role = each("null", `"senior"`, `"admin"`)
    _ = root.patch(path, "\{\"role\":{role},\"disabled\":{each("null", "false", "true")}}")
    if each(false, true) {
      _ = root.post("{path}/password", `{"password":"ann password"}`)
    }

    can_answer = login_status("ann", "ann password") == 200
    expect next(root) == if can_answer { "cd" } else { "ab" }
    expect next(bob) == "bc"
  })
}

test "a member who is disabled as they ask for a pair holds none" {
  with_server(() => {
    root = upload_kettles()
    (ann, path) = (hire(root, "ann"), path_of(root, "ann"))
    _ = simulate(only: [], () => tasks.map_index(2, i => {
      if i == 0 { root.patch(path, `{"disabled":true}`) } else { ann.post("/next", "") }
    }))

    expect next(root) == "ab"
  })
}

test "a held pair isn't handed out again once it's settled, even for a repeated request" {
  with_server(() => {
    admin = upload_kettles()
    ann = hire(admin, "ann").with_header("idempotency-key", "k")
    expect next(ann) == "ab"
    _ = answer(admin, "ac", "same")
    _ = answer(admin, "bc", "same")
    expect next(ann) == "cd"
  })
}

test "a pair that one reviewer is unsure of goes to another" {
  with_server(() => {
    admin = upload_kettles()
    (ann, bo) = (hire(admin, "ann"), hire(admin, "bo"))
    expect next(ann) == "ab"
    _ = answer(ann, "ab", "unsure")
    expect next(bo) == "ab"
    wait(1h)
    expect next(ann) == "bc"
  })
}

test "withdrawing an answer brings back the pairs that it settled" {
  with_server(() => {
    ann = hire(upload_kettles(), "ann")
    _ = answer(ann, "ab", "same")
    id = answer(ann, "bc", "same").text_at("id")
    _ = answer(ann, "cd", "different")
    expect ann.delete("/answers/{id}").text_at("status") == "withdrawn"
    expect verdict_on(ann, "ab") == "same" and verdict_on(ann, "ad") == "null"
    expect pairs_open(ann) == 4
    expect next(ann) == "bc" and answer(ann, "bc", "different").text_at("status") == "accepted"
  })
}

test "only its author or a senior withdraws an answer, and only once" {
  with_server(() => {
    admin = upload_kettles()
    (ann, bo, sue) = (hire(admin, "ann"), hire(admin, "bo"), hire(admin, "sue", "senior"))
    id = answer(ann, "ab", "same").text_at("id")
    expect bo.delete("/answers/{id}").status() == 403
    expect sue.delete("/answers/{id}").status() == 200
    expect ann.delete("/answers/{id}").status() == 409
    expect ann.delete("/answers/nothing").status() == 404
  })
}

test "a reviewer's answers are listed in pages, newest first" {
  with_server(() => {
    admin = upload_kettles()
    ann = hire(admin, "ann")
    for pair in ["ab", "bc", "cd"] { _ = answer(ann, pair, "unsure") }
    first = ann.get("/answers?limit=2")
    expect first.int_at("answers.size") == 2 and first.text_at("answers.0.a") == "c"
    expect ann.get("/answers?from={first.text_at("next")}").text_at("answers.0.a") == "a"
    expect admin.get("/answers").int_at("answers.size") == 0
    reviewer = first.text_at("answers.0.reviewer")
    expect admin.get("/answers?reviewer={reviewer}").int_at("answers.size") == 3
  })
}

test "a contradictory chain goes to a senior, who breaks it and accepts the new answer" {
  with_server(() => {
    admin = upload_kettles()
    (ann, bo, sue) = (hire(admin, "ann"), hire(admin, "bo"), hire(admin, "sue", "senior"))
    (ab, bc) = (answer(ann, "ab", "same").text_at("id"), answer(ann, "bc", "same").text_at("id"))
    id = answer(bo, "ac", "different").text_at("id")
    expect bo.get("/disputes").status() == 403
      and bo.post("/disputes/{id}/reject", "").status() == 403
    expect bo.get("/progress").int_at("disputes") == 1
    expect bo.get("/verdict?a=a&b=c").text_at("because.1.id") == bc

    listed = sue.get("/disputes")
    expect listed.text_at("disputes.0.answer.id") == id
      and listed.int_at("disputes.0.records.size") == 3
    expect listed.text_at("disputes.0.against.0.id") == ab
      and listed.text_at("disputes.0.against.1.id") == bc
    expect sue.post("/disputes/{id}/accept", "").text_at("error") == "contradicted"

    _ = sue.delete("/answers/{bc}")
    expect sue.get("/disputes").int_at("disputes.0.against.size") == 0
    expect verdict_on(sue, "ac") == "null"

    expect sue.post("/disputes/{id}/accept", "").text_at("status") == "accepted"
    expect verdict_on(sue, "bc") == "different"
      and sue.get("/disputes").int_at("disputes.size") == 0
    expect pairs_open(sue) == 3
  })
}

// Returns the ids of Ann's "same" about ab and bc, and of Bob's disputed "different" about ac.
fn disagree(team: Team) -> (Text, Text, Text) {
  x = answer(team.ann, "ab", "same").text_at("id")
  y = answer(team.ann, "bc", "same").text_at("id")
  (x, y, answer(team.bob, "ac", "different").text_at("id"))
}

test "a senior overrules in one step" {
  with_server(() => {
    team = three_kettles()
    (_, y, d) = disagree(team)
    expect team.ann.get("/groups").body == `{"groups":[["a","b","c"]],"in_dispute":[["a","b","c"]]}`
    expect overrule(team.sue, d, [y, "nothing"]).status() == 404
    expect overrule(team.bob, d, [y]).status() == 403
    expect team.ann.get("/answers").text_at("answers.0.status") == "accepted"

    accepted = overrule(team.sue, d, [y])
    expect accepted.status() == 200 and accepted.text_at("status") == "accepted"
    if each(false, true) {
      power_loss()
      start([])
    }

    listed = team.ann.get("/answers")
    expect listed.text_at("answers.0.status") == "withdrawn"
    expect "/members/{listed.text_at("answers.0.decided_by")}" == path_of(log_in("root"), "sue")
    expect team.ann.get("/groups").body == `{"groups":[["a","b"]],"in_dispute":[]}`
    expect next(team.ann) == ""
  })
}

test "an overruling that would leave a contradiction shows it, and changes nothing" {
  with_server(() => {
    Team { ann, bob, sue } = three_kettles()
    x = answer(ann, "ab", "same")
    y = answer(ann, "bc", "same").text_at("id")
    z = answer(bob, "bc", "same")
    d = answer(bob, "ac", "different").text_at("id")
    refused = overrule(sue, d, [y])
    expect refused.status() == 409 and refused.text_at("error") == "contradicted"
    expect refused.json_at("against") == "[{x.body},{z.body}]"
    expect ann.get("/answers").text_at("answers.0.status") == "accepted"
    expect bob.get("/answers").text_at("answers.0.status") == "disputed"

    with_itself = overrule(sue, d, [y, z.text_at("id"), d])
    expect with_itself.status() == 409 and with_itself.text_at("error") == "not_accepted"
    expect overrule(sue, d, [y, z.text_at("id"), y]).status() == 200
    expect ann.get("/groups").json_at("groups") == `[["a","b"]]`
  })
}

test "an acceptance withdraws nothing unless it's given a list, of up to 100 ids" {
  with_server(() => {
    team = three_kettles()
    (_, y, d) = disagree(team)
    against = team.sue.get("/disputes").json_at("disputes.0.against")
    for body in ["", `{}`, `{"withdraw":[]}`, `{"withdraw":null}`] {
      expect team.sue.post("/disputes/{d}/accept", body).json_at("against") == against
    }

    expect team.sue.post("/disputes/{d}/accept", "\{\"withdraw\":\"{y}\"}").status() == 400
    expect overrule(team.sue, d, List.filled(101, y)).status() == 400
    expect overrule(team.sue, d, List.filled(100, y)).status() == 200
  })
}

test "of two seniors who overrule one dispute at the same time, one withdraws nothing" {
  with_server(() => {
    team = three_kettles()
    (x, y, d) = disagree(team)
    (seniors, wrong) = ([team.sue, log_in("root")], [x, y])
    statuses = simulate(
      only: [],
      () => tasks.map_index(2, i => overrule(seniors[i], d, [wrong[i]]).status()),
    )
    expect statuses.sorted() == [200, 409]
    expect team.ann.get("/groups").json_at("groups")
      == if statuses[0] == 200 { `[["b","c"]]` } else { `[["a","b"]]` }
  })
}

test "whatever fails, an overruling is whole or absent, and no reviewer is asked in between" {
  set_time_limit(120s)
  with_server(() => {
    team = three_kettles()
    (_, y, d) = disagree(team)
    replies = simulate(() => tasks.map_index(2, i => {
      if i == 0 { overrule(team.sue, d, [y]) } else { team.bob.post("/next", "") }
    }))

    expect replies[1].end is not :status(200)
    statuses = [team.ann, team.bob].map(one => one.get("/answers").text_at("answers.0.status"))
    groups = team.ann.get("/groups").json_at("groups")
    if replies[0].end is :status(200) or statuses[0] == "withdrawn" {
      expect statuses == ["withdrawn", "accepted"] and groups == `[["a","b"]]`
    } else {
      expect statuses == ["accepted", "disputed"] and groups == `[["a","b","c"]]`
    }
  })
}

test "a senior sees what reviewers were unsure of, until it's settled" {
  with_server(() => {
    Team { ann, bob, sue } = three_kettles()
    (first, second) = (answer(ann, "bc", "unsure"), answer(bob, "cb", "unsure"))
    listed = sue.get("/unsure")
    expect listed.int_at("pairs.size") == 1
    expect listed.json_at("pairs.0.a") == `{"id":"b","text":"Kettle, red (Acme)"}`
    expect listed.json_at("pairs.0.b") == `{"id":"c","text":"Acme red kettle 2L"}`
    expect listed.json_at("pairs.0.answers") == "[{first.body},{second.body}]"
    expect ann.get("/unsure").status() == 403

    _ = answer(sue, "ab", "same")
    id = answer(sue, "ac", "same").text_at("id")
    expect sue.get("/unsure").body == `{"pairs":[]}`
    _ = sue.delete("/answers/{id}")
    expect sue.get("/unsure").body == listed.body

    _ = ann.delete("/answers/{first.text_at("id")}")
    expect sue.get("/unsure").json_at("pairs.0.answers") == "[{second.body}]"
  })
}

test "unsure pairs are listed once each, likely or not, even if they change between pages" {
  with_server(() => {
    Team { ann, bob, sue } = three_kettles()
    upload_and_wait(log_in("root"), ["m"], "mug")
    ids = ["cm", "bc", "am", "ab", "bm"].map(pair => answer(ann, pair, "unsure").text_at("id"))
    _ = answer(sue, "cm", "different")
    first = sue.get("/unsure?limit=2")
    expect pairs_on(first) == ["ab", "am"]

    _ = answer(bob, "am", "unsure")
    _ = ann.delete("/answers/{ids[2]}")
    second = sue.get("/unsure?limit=2&from={first.text_at("next")}")
    expect pairs_on(second) == ["bc", "bm"] and not second.contains(`"next"`)
    expect pairs_on(sue.get("/unsure?from=nonsense")) == ["ab", "am", "bc", "bm"]
    for limit in [0, 201] { expect sue.get("/unsure?limit={limit}").status() == 400 }
  })
}

test "a rejected answer stays rejected" {
  with_server(() => {
    admin = upload_kettles()
    (ann, bo) = (hire(admin, "ann"), hire(admin, "bo"))
    first = answer(ann, "ab", "different").text_at("id")
    id = answer(bo, "ab", "same").text_at("id")
    expect admin.post("/disputes/{id}/reject", "").text_at("status") == "rejected"
    _ = ann.delete("/answers/{first}")
    expect admin.post("/disputes/{id}/accept", "").text_at("error") == "not_disputed"
    expect admin.post("/disputes/nothing/accept", "").status() == 404
    expect verdict_on(admin, "ab") == "null"
  })
}

test "disputes are listed in pages, each with its own chain" {
  with_server(() => {
    admin = upload_kettles()
    chain = [("ab", "same"), ("bc", "different"), ("cd", "same")].map(
      ((pair, verdict)) => answer(admin, pair, verdict).body
    )
    for pair in ["ad", "bd"] { _ = answer(admin, pair, "same") }

    first = admin.get("/disputes?limit=1")
    expect first.int_at("disputes.size") == 1 and first.int_at("disputes.0.records.size") == 4
    expect first.json_at("disputes.0.against") == "[{chain.join(",")}]"

    second = admin.get("/disputes?from={first.text_at("next")}")
    expect second.int_at("disputes.size") == 1 and second.int_at("disputes.0.records.size") == 3
    expect second.json_at("disputes.0.against") == "[{chain[1..].join(",")}]"
  })
}

test "a demoted senior decides nothing, and a disabled member's answers still count" {
  with_server(() => {
    admin = upload_kettles()
    sue = hire(admin, "sue", "senior")
    sue_id = answer(sue, "ab", "same").text_at("reviewer")
    id = answer(admin, "ab", "different").text_at("id")
    expect admin.patch("/members/{sue_id}", `{"role":"reviewer"}`).status() == 200
    expect sue.post("/disputes/{id}/reject", "").status() == 403
    expect sue.delete("/answers/{id}").status() == 403

    expect admin.patch("/members/{sue_id}", `{"disabled":true}`).status() == 200
    expect admin.get("/groups").json_at("groups") == `[["a","b"]]`
  })
}

test "withdrawals, rulings, holds and the queue outlast a power failure" {
  with_server(() => {
    admin = upload_kettles()
    sue = hire(admin, "sue", "senior")
    ids = triangle.map(((pair, verdict)) => answer(sue, pair, verdict).text_at("id"))
    withdrawn = admin.delete("/answers/{ids[1]}")
    accepted = sue.post("/disputes/{ids[2]}/accept", "")  // It's her own answer.
    expect accepted.text_at("decided_by") == accepted.text_at("reviewer")
    expect withdrawn.text_at("decided_by") != withdrawn.text_at("reviewer")
    expect next(sue) == "cd"

    power_loss()
    start([])
    listed = sue.get("/answers")
    expect listed.json_at("answers.0") == accepted.body
    expect listed.json_at("answers.1") == withdrawn.body
    expect pairs_open(sue) == 3
    expect next(admin) == "bd" and next(sue) == "cd"
  })
}

test "the export has the groups that the standing answers support" {
  with_server(() => {
    ann = hire(upload_kettles(), "ann")
    expect ann.get("/groups").body == `{"groups":[],"in_dispute":[]}`
    _ = answer(ann, "cd", "same")
    _ = answer(ann, "ab", "same")
    id = answer(ann, "bc", "same").text_at("id")
    _ = answer(ann, "ad", "different")
    expect ann.get("/groups").body
      == `{"groups":[["a","b","c","d"]],"in_dispute":[["a","b","c","d"]]}`
    _ = ann.delete("/answers/{id}")
    expect ann.get("/groups").body
      == `{"groups":[["a","b"],["c","d"]],"in_dispute":[["a","b"],["c","d"]]}`
  })
}

test "a group is in dispute while it holds either record of a disputed answer" {
  with_server(() => {
    admin = upload_kettles()
    upload_and_wait(admin, ["e"], "mug")
    for pair in ["ab", "cd"] { _ = answer(admin, pair, "same") }
    _ = answer(admin, "de", "different")
    id = answer(admin, "ce", "same").text_at("id")
    expect admin.get("/groups").body == `{"groups":[["a","b"],["c","d"]],"in_dispute":[["c","d"]]}`

    _ = if each(false, true) {
      admin.delete("/answers/{id}")
    } else {
      admin.post("/disputes/{id}/reject", "")
    }

    expect admin.get("/groups").json_at("in_dispute") == "[]"
  })
}

test "reviewers who ask at the same time get different pairs" {
  with_server(() => {
    admin = upload_kettles()
    team = [hire(admin, "ann"), hire(admin, "bo"), admin]
    pairs = simulate(only: [], () => tasks.map_index(3, i => next(team[i])))
    expect pairs.sorted() == ["ab", "bc", "cd"]
  })
}

// Whichever answer of the triangle comes last is disputed, and the others make the groups.
fn expect_one_dispute(senior: TestClient) {
  disputes = senior.get("/disputes")
  expect disputes.int_at("disputes.size") == 1
  groups = match disputes.text_at("disputes.0.answer.a") + disputes.text_at("disputes.0.answer.b") {
    "ab" => `[["b","c"]]`
    "bc" => `[["a","b"]]`
    else => `[["a","b","c"]]`
  }

  expect senior.get("/groups").json_at("groups") == groups
}

test "of three answers at the same time that can't all hold, one is disputed" {
  with_server(() => {
    admin = upload_kettles()
    team = [hire(admin, "ann"), hire(admin, "bo"), admin]
    _ = simulate(
      only: [],
      () => tasks.map_index(3, i => answer(team[i], triangle[i].0, triangle[i].1)),
    )
    expect_one_dispute(admin)
  })
}

test "of two seniors who rule on one dispute at the same time, one is refused" {
  with_server(() => {
    admin = upload_kettles()
    seniors = [admin, hire(admin, "sue", "senior")]
    ids = triangle.map(((pair, verdict)) => answer(admin, pair, verdict).text_at("id"))
    _ = admin.delete("/answers/{ids[0]}")
    paths = ["/disputes/{ids[2]}/accept", "/disputes/{ids[2]}/reject"]
    statuses =
      simulate(only: [], () => tasks.map_index(2, i => seniors[i].post(paths[i], "").status()))
    expect statuses.sorted() == [200, 409]
    expect verdict_on(admin, "ac") == if statuses[0] == 200 { "different" } else { "null" }
  })
}

test "an acceptance and an answer that contradicts it can't both count" {
  with_server(() => {
    admin = upload_kettles()
    ann = hire(admin, "ann")
    ids = triangle.map(((pair, verdict)) => answer(admin, pair, verdict).text_at("id"))
    _ = admin.delete("/answers/{ids[0]}")
    replies = simulate(only: [], () => tasks.map_index(2, i => {
      if i == 0 { admin.post("/disputes/{ids[2]}/accept", "") } else { answer(ann, "ab", "same") }
    }))

    expect replies[0].status() == if replies[1].text_at("status") == "disputed" { 200 } else { 409 }
    expect_one_dispute(admin)
  })
}

test "whatever fails, a confirmed answer is kept, and a retry doesn't save it twice" {
  set_time_limit(120s)
  with_server(() => {
    admin = upload_kettles()
    clients = List.filled_by(3, i => admin.with_header("idempotency-key", "key-{i}"))
    replies =
      simulate(() => tasks.map_index(3, i => answer(clients[i], triangle[i].0, triangle[i].1)))

    saved = admin.get("/answers")
    for i, reply in replies {
      if reply.end is :status(201) { expect saved.contains(reply.text_at("id")) }
      expect answer(clients[i], triangle[i].0, triangle[i].1).status() == 201
    }

    expect admin.get("/answers").int_at("answers.size") == 3
    expect_one_dispute(admin)
  })
}

test "an administrator adds a catalog, under a new and valid name" {
  with_server(() => {
    (root, team) = two_catalogs()
    taken = add_catalog(root, "north", false)
    expect taken.status() == 409 and taken.text_at("error") == "name_taken"
    for name in ["North Star", "", "a_b", "é", "x".repeat(41)] {
      expect add_catalog(root, name).status() == 400
    }

    expect root.post("/catalogs", `{"name":"west"}`).status() == 400
    expect add_catalog(team.sue, "west").status() == 403
    expect add_catalog(root, "x".repeat(40)).status() == 201

    added = add_catalog(root, "a-1", false)
    expect added.status() == 201 and added.body == `{"name":"a-1","clean":false,"records":0}`
    expect team.ann.get("/catalogs").json_at("catalogs.0") == added.body
  })
}

test "a record is repeated only with its own catalog, and catalogs outlast a restart" {
  with_server(() => {
    (root, team) = two_catalogs()
    for name in ["west", "North Star", "", "x".repeat(10_000)] {
      unknown = upload(root, [("w1", "mug")], name)
      expect unknown.status() == 404 and unknown.text_at("error") == "no_catalog"
    }

    _ = upload(root, [("x", "mug")])
    n1: (Text, Text) = ("n1", "Acme kettle red")
    for clash in [
      upload(root, [("s3", "Green kettle"), n1], "south"),
      upload(root, [n1]),
      upload(root, [("n1", "Acme kettle")], "north"),
      upload(root, [("x", "mug")], "north"),
    ] {
      expect clash.status() == 409 and clash.text_at("error") == "id_taken"
    }

    expect upload(root, [n1], "north").body == `{"added":0,"unchanged":1}`
    expect root.get("/progress").int_at("records") == 5

    kill()
    start([])
    expect team.ann.get("/catalogs").json_at("catalogs")
      == `[{"name":"north","clean":true,"records":2},{"name":"south","clean":true,"records":2}]`
    question = team.ann.post("/next", "")
    expect question.json_at("a") == `{"id":"n1","text":"Acme kettle red","catalog":"north"}`
    expect question.json_at("b") == `{"id":"s1","text":"Red kettle (Acme)","catalog":"south"}`
  })
}

test "nobody is asked about two records of a clean catalog, or about their groups" {
  with_server(() => {
    ann = two_catalogs().1.ann
    expect pair_count(ann) == 6 and pairs_open(ann) == 4
    expect answer_next(ann, "same") == "n1 s1 1000"
    expect pairs_open(ann) == 1
    expect answer_next(ann, "same") == "n2 s2 750"
    expect next(ann) == ""
    expect ann.get("/groups").json_at("groups") == `[["n1","s1"],["n2","s2"]]`
  })
}

test "a verdict names the clean catalog that it rests on, until its answer is withdrawn" {
  with_server(() => {
    ann = two_catalogs().1.ann
    x = say(ann, "n1", "s1", "same")
    expect ann.get("/verdict?a=n2&b=n1").body
      == "\{\"verdict\":\"different\",\"because\":[],\"clean_catalog\":{norths_reason}}"
    expect ann.get("/verdict?a=n2&b=s1").body
      == "\{\"verdict\":\"different\",\"because\":[{x.body}],\"clean_catalog\":{norths_reason}}"
    expect ann.get("/verdict?a=n1&b=s1").body == "\{\"verdict\":\"same\",\"because\":[{x.body}]}"

    _ = ann.delete("/answers/{x.text_at("id")}")
    expect ann.get("/verdict?a=n2&b=s1").body == `{"verdict":null,"because":[]}`
    expect pairs_open(ann) == 4
  })
}

fn records_of_first_dispute(listed: Reply) -> List<Text> {
  List.filled_by(
    listed.int_at("disputes.0.records.size"),
    n => listed.text_at("disputes.0.records.{n}.id"),
  )
}

test "an answer that would join a clean catalog's records is only accepted in place of another" {
  with_server(() => {
    Team { ann, bob, sue } = two_catalogs().1
    x = say(ann, "n1", "s1", "same")
    d = say(bob, "n2", "s1", "same")
    expect d.text_at("status") == "disputed"
    listed = sue.get("/disputes")
    expect listed.json_at("disputes.0.against") == "[{x.body}]"
    expect listed.json_at("disputes.0.clean_catalog") == norths_reason
    expect records_of_first_dispute(listed) == ["n1", "n2", "s1"]
    expect ann.get("/groups").json_at("in_dispute") == `[["n1","s1"]]`

    refused = sue.post("/disputes/{d.text_at("id")}/accept", "")
    expect refused.status() == 409 and refused.text_at("error") == "contradicted"
    expect refused.json_at("against") == "[{x.body}]"
    expect refused.json_at("clean_catalog") == norths_reason

    expect overrule(sue, d.text_at("id"), [x.text_at("id")]).status() == 200
    expect ann.get("/groups").json_at("groups") == `[["n2","s1"]]`
    expect pairs_open(ann) == 1 and next(ann) == "n1s2"
  })
}

test "records with no catalog differ if their groups have records of one clean catalog" {
  with_server(() => {
    (root, team) = two_catalogs()
    _ = upload(root, [("x", "Water boiler"), ("y", "Tea maker")])
    wait_for_pairs(root)
    (x, y) = (say(team.ann, "x", "n1", "same"), say(team.ann, "y", "n2", "same"))
    expect say(team.bob, "x", "y", "same").text_at("status") == "disputed"
    listed = team.sue.get("/disputes")
    expect listed.json_at("disputes.0.against") == "[{x.body},{y.body}]"
    expect listed.json_at("disputes.0.clean_catalog") == norths_reason
    expect records_of_first_dispute(listed) == ["n1", "n2", "x", "y"]
    expect listed.text_at("disputes.0.records.0.catalog") == "north"
    expect listed.json_at("disputes.0.records.2") == `{"id":"x","text":"Water boiler"}`
    expect listed.json_at("disputes.0.records.3") == `{"id":"y","text":"Tea maker"}`
  })
}

test "of two answers at the same time that would join a clean catalog's records, one is disputed" {
  with_server(() => {
    (_, team) = two_catalogs()
    (reviewers, ids) = ([team.ann, team.bob], ["n1", "n2"])
    statuses = simulate(
      only: [],
      () => tasks.map_index(2, i => say(reviewers[i], ids[i], "s1", "same").text_at("status")),
    )
    expect statuses.sorted() == ["accepted", "disputed"]
    expect team.ann.get("/groups").json_at("groups")
      == if statuses[0] == "accepted" { `[["n1","s1"]]` } else { `[["n2","s1"]]` }
  })
}

test "a catalog stops being clean, and only becomes so again once no group has two of its records" {
  with_server(() => {
    (root, team) = two_catalogs()
    d = say(team.bob, "n1", "n2", "same").text_at("id")
    listed = team.sue.get("/disputes")
    expect listed.json_at("disputes.0.against") == "[]"
    expect listed.json_at("disputes.0.clean_catalog") == norths_reason
    expect team.sue.post("/disputes/{d}/accept", "").text_at("error") == "contradicted"

    off = set_clean(root, "north", false)
    expect off.status() == 200 and off.body == `{"name":"north","clean":false,"records":2}`
    wait_for_pairs(root)
    expect pairs_open(root) == 5
    still = team.sue.get("/disputes")
    expect still.text_at("disputes.0.answer.id") == d and not still.contains("clean_catalog")
    expect team.sue.post("/disputes/{d}/accept", "").status() == 200

    refused = set_clean(root, "north", true)
    expect refused.status() == 409 and refused.text_at("error") == "not_clean"
    expect refused.text_at("a") == "n1" and refused.text_at("b") == "n2"
    expect root.get("/catalogs").json_at("catalogs.0") == off.body

    _ = team.sue.delete("/answers/{d}")
    expect set_clean(root, "north", true).status() == 200
    wait_for_pairs(root)
    expect pairs_open(root) == 4
  })
}

test "only an administrator changes a catalog, and only whether it's clean" {
  with_server(() => {
    (root, team) = two_catalogs()
    catalogs = root.get("/catalogs").body
    expect set_clean(team.sue, "north", false).status() == 403
    for name in ["west", "North%20Star"] {
      unknown = set_clean(root, name, true)
      expect unknown.status() == 404 and unknown.text_at("error") == "no_catalog"
    }

    for body in [`{}`, `{"clean":null}`, `{"clean":false,"name":"west"}`] {
      expect root.patch("/catalogs/north", body).status() == 400
    }

    expect set_clean(root, "north", true).status() == 200
    expect root.get("/catalogs").body == catalogs
  })
}

test "an unsure pair isn't listed while a clean catalog settles it" {
  with_server(() => {
    (root, team) = two_catalogs()
    _ = say(team.ann, "n2", "s1", "unsure")
    listed = team.sue.get("/unsure")
    expect pairs_on(listed) == ["n2s1"]
    expect listed.text_at("pairs.0.a.catalog") == "north"
    expect listed.text_at("pairs.0.b.catalog") == "south"

    _ = say(team.bob, "n1", "s1", "same")
    expect team.sue.get("/unsure").body == `{"pairs":[]}`
    _ = set_clean(root, "north", false)
    expect team.sue.get("/unsure").body == listed.body
  })
}

test "making a catalog clean and joining two of its records can't both happen" {
  with_server(() => {
    (root, team) = two_catalogs()
    _ = set_clean(root, "north", false)
    replies = simulate(only: [], () => tasks.map_index(2, i => {
      if i == 0 { set_clean(root, "north", true) } else { say(team.ann, "n1", "n2", "same") }
    }))

    expect replies[0].status() == if replies[1].text_at("status") == "disputed" { 200 } else { 409 }
    wait_for_pairs(root)
    expect pairs_open(root) == 4
  })
}

test "whatever fails, the queue catches up with a change to a catalog" {
  set_time_limit(120s)
  with_server(() => {
    (root, team) = two_catalogs()
    replies = simulate(() => tasks.map_index(2, i => {
      if i == 0 { set_clean(root, "north", false) } else { team.ann.post("/next", "") }
    }))

    is_clean = root.get("/catalogs").json_at("catalogs.0.clean") == "true"
    expect not (is_clean and replies[0].end is :status(200))
    wait_for_pairs(root)
    expect pairs_open(root) == if is_clean { 4 } else { 5 }
  })
}

fn upload_northway_twice(admin: TestClient, first: Str?, second: Str?) {
  _ = upload_shirts(admin, "n", "Northway crew tee COLOR SIZE", first)
  _ = upload_shirts(admin, "s", "NORTHWAY mens cotton crew neck T-shirt, COLOR, size SIZE", second)
}

// Answers every question truthfully, and returns how many groups that makes.
fn review_shirts(reviewer: TestClient) -> Int {
  loop {
    question = reviewer.post("/next", "")
    if question.status() == 204 { return reviewer.get("/groups").int_at("groups.size") }
    (a, b) = (question.text_at("a.id"), question.text_at("b.id"))
    verdict = if a[1..] == b[1..] { "same" } else { "different" }
    expect say(reviewer, a, b, verdict).text_at("status") == "accepted"
  }
}

test "other sizes and colors crowd out a match only if they have its catalog" {
  set_time_limit(120s)
  with_server(() => {
    root = log_in("root")
    if each(false, true) {
      for name in ["north", "south"] { _ = add_catalog(root, name, false) }
      upload_northway_twice(root, "north", "south")
      expect review_shirts(root) == 36
    } else {
      upload_northway_twice(root, none, none)
      expect review_shirts(root) == 10
    }
  })
}

test "two clean catalogs of 36 T-shirts take 36 questions" {
  with_server(() => {
    root = log_in("root")
    for name in ["north", "south"] { _ = add_catalog(root, name) }
    upload_northway_twice(root, "north", "south")
    ann = hire(root, "ann")
    expect pairs_open(ann) == 36
    expect_only_matching_shirts(ann, 333)
  })
}

// Returns how many records north and south have.
fn catalog_sizes(member: TestClient) -> List<Int> {
  listed = member.get("/catalogs")
  List.filled_by(2, n => listed.int_at("catalogs.{n}.records"))
}

// Returns the reply's body.
fn move_and_wait(admin: TestClient, ids: [Text], name: Str) -> Text {
  reply = move(admin, ids, name)
  expect reply.status() == 200
  wait_for_pairs(admin)
  reply.body
}

test "records that are moved into a clean catalog count as its own" {
  with_server(() => {
    (root, team) = two_catalogs(is_loose: true)
    expect move_and_wait(root, ["n1", "n2"], "north") == `{"moved":2,"unchanged":0}`
    expect pairs_open(root) == 5
    _ = move_and_wait(root, ["s1", "s2"], "south")
    expect pairs_open(root) == 4 and pair_count(root) == 6 and catalog_sizes(root) == [2, 2]

    question = team.ann.post("/next", "")
    expect question.json_at("a") == `{"id":"n1","text":"Acme kettle red","catalog":"north"}`
    expect question.json_at("b") == `{"id":"s1","text":"Red kettle (Acme)","catalog":"south"}`
    expect team.ann.get("/verdict?a=n1&b=n2").body
      == "\{\"verdict\":\"different\",\"because\":[],\"clean_catalog\":{norths_reason}}"
  })
}

test "a move keeps the answers and groups, and more follows from them" {
  with_server(() => {
    (root, team) = two_catalogs(is_loose: true)
    given = say(team.ann, "n1", "s1", "same")
    expect given.text_at("status") == "accepted" and pairs_open(root) == 5
    _ = move_and_wait(root, ["n1", "n2"], "north")
    _ = move_and_wait(root, ["s1", "s2"], "south")
    expect team.ann.get("/answers").json_at("answers.0") == given.body
    expect team.ann.get("/groups").json_at("groups") == `[["n1","s1"]]`
    expect pairs_open(root) == 1 and next(team.ann) == "n2s2"
  })
}

test "a move out of the wrong catalog reopens its pairs, and its dispute still waits" {
  with_server(() => {
    (root, team) = two_catalogs(is_loose: true)
    _ = move_and_wait(root, ["n1", "n2", "s2"], "north")
    expect pairs_open(root) == 3
    disputed = say(team.ann, "n2", "s2", "same")
    expect disputed.text_at("status") == "disputed"

    expect move_and_wait(root, ["s1", "s2"], "south") == `{"moved":2,"unchanged":0}`
    expect catalog_sizes(root) == [2, 2] and pairs_open(root) == 4
    expect team.ann.get("/verdict?a=n2&b=s2").body == `{"verdict":null,"because":[]}`
    listed = team.sue.get("/disputes")
    expect listed.json_at("disputes.0.answer") == disputed.body
    expect not listed.contains("clean_catalog")
    expect team.sue.post("/disputes/{disputed.text_at("id")}/accept", "").status() == 200
  })
}

test "a move is safe to repeat, and an upload has to name the record's new catalog" {
  with_server(() => {
    (root, _) = two_catalogs(is_loose: true)
    expect move_and_wait(root, ["n1", "n1", "n2"], "north") == `{"moved":2,"unchanged":1}`
    expect move_and_wait(root, ["n1", "n1", "n2"], "north") == `{"moved":0,"unchanged":3}`
    expect move_and_wait(root, [], "north") == `{"moved":0,"unchanged":0}`

    n1: (Text, Text) = ("n1", "Acme kettle red")
    expect upload(root, [n1], "north").body == `{"added":0,"unchanged":1}`
    clash = upload(root, [n1])
    expect clash.status() == 409 and clash.text_at("error") == "id_taken"
  })
}

test "a move is refused for its length, then its catalog, then an id, and moves nothing" {
  with_server(() => {
    (root, team) = two_catalogs(is_loose: true)
    for name in ["north", "west"] {
      expect move(root, List.filled(10_001, "n1"), name).status() == 400
    }

    for unknown in [move(root, ["n1"], "west"), move(root, ["zz"], "West"), move(root, [], "x")] {
      expect unknown.status() == 404 and unknown.text_at("error") == "no_catalog"
    }

    for id in ["zz", "", "z".repeat(10_000)] {
      unknown = move(root, ["n1", id], "north")
      expect unknown.status() == 404 and unknown.text_at("error") == "no_record"
      expect unknown.text_at("field") == "ids[1]"
    }

    expect root.post("/catalogs/north/records", `{}`).status() == 400
    expect move(team.sue, ["n1"], "north").status() == 403
    expect catalog_sizes(root) == [0, 0]
  })
}

test "a move that would give a group two records of a clean catalog moves nothing" {
  with_server(() => {
    (root, team) = two_catalogs(is_loose: true)
    for id in ["n1", "s1"] { _ = say(team.ann, id, "s2", "same") }
    if each(false, true) { _ = move_and_wait(root, ["n1"], "north") }
    sizes = catalog_sizes(root)
    refused = move(root, ["n2", "s1", "n1"], "north")
    expect refused.status() == 409 and refused.text_at("error") == "not_clean"
    expect refused.text_at("a") == "n1" and refused.text_at("b") == "s1"
    expect move(root, ["s1", "n1", "zz"], "north").status() == 404
    expect catalog_sizes(root) == sizes

    _ = set_clean(root, "north", false)
    _ = move_and_wait(root, ["n2", "s1", "n1"], "north")
    expect catalog_sizes(root) == [3, 0]
    expect root.get("/groups").json_at("groups") == `[["n1","s1","s2"]]`
  })
}

test "a move adds no pair twice, and a later record finds the moved one and the copies that it left" {
  with_server(() => {
    (root, _) = two_catalogs(is_loose: true)
    upload_and_wait(root, List.filled_by(12, n => "c{(n + 1).zero_pad(2)}"), "Steel toaster")
    expect pair_count(root) == 72
    _ = move_and_wait(root, ["c01"], "north")
    expect pair_count(root) == 72
    upload_and_wait(root, ["t"], "Steel toaster large")
    expect pair_count(root) == 83

    asked = List.filled_by(83, _ => answer_next(root, "unsure"))
    expect asked.filter(question => question.contains(" t "))
      == List.filled_by(11, n => "c{(n + 1).zero_pad(2)} t 666")
  })
}

test "a move brings back the matches that were crowded out, even after a kill" {
  set_time_limit(120s)
  is_killed = each(false, true)
  with_server(() => {
    root = log_in("root")
    north = upload_shirts(root, "n", "Acme classic cotton crew shirt COLOR SIZE")
    south = upload_shirts(root, "s", "Acme cotton crew tee mens short sleeve COLOR SIZE")
    expect pair_count(root) == 665
    for (name, ids) in [("north", north), ("south", south)] {
      _ = add_catalog(root, name)
      expect move(root, ids, name).int_at("moved") == 36
      if is_killed {
        kill()
        start([])
      }

      wait_for_pairs(root)
    }

    expect_only_matching_shirts(hire(root, "ann"), 454)
  })
}

test "records that wait are still paired after a move, without delay" {
  with_server(() => {
    (root, _) = two_catalogs(is_loose: true)
    toasters = List.filled_by(60, n => "c{n.zero_pad(2)}")
    upload_and_wait(root, toasters, "Steel toaster")
    before = pair_count(root)

    mugs = List.filled_by(200, n => "m{n.zero_pad(3)}")
    _ = upload(root, mugs.map(id => (id, "mug")), "south")
    expect move(root, toasters, "north").int_at("moved") == 60
    expect pair_count(root) < before + 2_725  // So the move came while some mugs were waiting.
    expect becomes_true(2s, () => root.get("/progress").int_at("records_waiting") == 0)
    expect pair_count(root) == before + 2_725 and pairs_open(root) == 6
  })
}

test "a move and an answer that would join two records of its clean catalog can't both count" {
  with_server(() => {
    (root, team) = two_catalogs(is_loose: true)
    replies = simulate(only: [], () => tasks.map_index(2, i => {
      if i == 0 { move(root, ["n1", "n2"], "north") } else { say(team.ann, "n1", "n2", "same") }
    }))

    is_moved = replies[1].text_at("status") == "disputed"
    expect replies[0].status() == if is_moved { 200 } else { 409 }
    expect catalog_sizes(root) == if is_moved { [2, 0] } else { [0, 0] }
    wait_for_pairs(root)
    expect pairs_open(root) == 5
  })
}

test "whatever fails, moves at the same time are each whole or absent, and the queue catches up" {
  set_time_limit(120s)
  with_server(() => {
    (root, _) = two_catalogs(is_loose: true)
    replies = simulate(() => tasks.map_index(2, i => {
      if i == 0 {
        move(root, ["n1", "n2", "s2"], "north")
      } else {
        move(root, ["s1", "s2"], "south")
      }
    }))

    sizes = catalog_sizes(root)
    wait_for_pairs(root)
    expect [([0, 0], 6), ([3, 0], 3), ([0, 2], 5), ([3, 1], 3), ([2, 2], 4)].any(
      ((expected, open)) => sizes == expected and pairs_open(root) == open
    )
    for i, reply in replies {
      if reply.end is :status(200) { expect sizes[i] > 0 }
    }
  })
}

test "whatever fails, a moved record has been searched for again once nothing waits" {
  set_time_limit(120s)
  with_server(() => {
    root = log_in("root")
    _ = add_catalog(root, "north")
    mugs = List.filled_by(12, n => ("m{n.zero_pad(2)}", "Acme blue mug {n}"))
    _ = upload(root, mugs)
    wait_for_pairs(root)
    expect pair_count(root) == 65  // The last two aren't a pair.

    reply = simulate(() => {
      sent = move(root, mugs[6..].map(mug => mug.0), "north")
      wait(1s)
      sent
    })

    is_moved = root.get("/catalogs").int_at("catalogs.0.records") == 6
    expect is_moved or reply.end is not :status(200)
    wait_for_pairs(root)
    expect pair_count(root) == if is_moved { 66 } else { 65 }
  })
}

test "a move of 10,000 records outlasts a kill, and the queue then catches up" {
  set_time_limit(5m)
  with_server(() => {
    (root, _) = two_catalogs(is_loose: true)
    items = List.filled_by(10_000, n => ("r{n + 1}", "Item number {n + 1}"))
    expect upload(root, items).int_at("added") == 10_000
    wait_for_pairs(root)
    expect move(root, items.map(item => item.0), "north").int_at("moved") == 10_000

    kill()
    start([])
    expect catalog_sizes(root) == [10_000, 0]
    wait_for_pairs(root)
    expect pairs_open(root) == 6
  })
}

// slow/many_pairs.stet does this with a million pairs.
test "an answer that settles 11,000 pairs is withdrawn, given again and overruled" {
  set_time_limit(120s)
  with_server(() => {
    root = log_in("root")
    Team { ann, bob, sue } = hire_team(root)
    _ = add_catalog(root, "south")
    upload_and_wait(root, List.filled_by(10, n => "d{n}"), "Item number 0")
    items = List.filled_by(1_101, n => ("s{n}", "Item number {n}"))
    _ = upload(root, items, "south")
    wait_for_pairs(root)

    for n in 1..10 { expect answer_next(ann, "same") == "d0 d{n} 1000" }
    expect answer_next(ann, "same") == "d0 s0 1000"
    expect ann.get("/groups").int_at("groups.0.size") == 11 and next(bob) == ""
    wait_for_pairs(root)
    expect pairs_open(root) == 0

    expect ann.delete("/answers/{ann.get("/answers").text_at("answers.0.id")}").status() == 200
    expect ann.get("/groups").int_at("groups.0.size") == 10
    kill()
    start([])
    wait_for_pairs(root)
    expect pairs_open(root) == 11_010

    again = say(ann, "d0", "s0", "same").text_at("id")
    dispute = say(sue, "d0", "s0", "different").text_at("id")
    expect next(bob) == "" and overrule(sue, dispute, [again]).status() == 200
    wait_for_pairs(root)
    expect pairs_open(root) == 11_000
  })
}

// The whole server is one team, so a "customer" here is just some more of its members.
fn set_up_team(name: Str) -> Customer {
  admin = upload_kettles()
  (senior, reviewer) = (hire(admin, "{name}_senior", "senior"), hire(admin, name))
  _ = add_catalog(admin, name)
  _ = upload(admin, [("{name}1", "{name} mug"), ("{name}2", "{name} big mug")])
  _ = upload(admin, [("{name}3", "{name} red mug"), ("{name}4", "{name} blue mug")], name)
  _ = set_clean(admin, name, true)
  _ = move(admin, ["{name}1"], name)
  _ = next(reviewer)
  for (pair, verdict) in triangle { _ = answer(reviewer, pair, verdict) }
  _ = reviewer.get("/verdict?a=a&b=c")
  _ = say(reviewer, "{name}1", "{name}2", "unsure")

  // This leaves a disputed answer that can be accepted, and one that can't.
  blocker = answer(reviewer, "cd", "different").text_at("id")
  _ = answer(senior, "cd", "same")
  _ = reviewer.delete("/answers/{blocker}")

  // The search can't make up a password.
  passwords =
    json.object().put("old_password", "{name}_spare password").put("password", "another password")
  spare = hire(admin, "{name}_spare").post("/password", passwords.finish()).text_at("id")
  _ = admin.post("/members/{spare}/password", new_password)

  Customer {
    people: [admin, senior, reviewer],
    refused: [
      (senior, "/records"),
      (senior, "POST PATCH /catalogs/*"),
      (senior, "/members/*"),
      (reviewer, "/records"),
      (reviewer, "POST PATCH /catalogs/*"),
      (reviewer, "/members/*"),
      (reviewer, "/disputes/*"),
      (reviewer, "/unsure"),
    ],
  }
}

test "each route refuses strangers, and the roles below its own" {
  set_time_limit(5m)
  access_test.run(with_server, set_up_team, [:shared("/*")])
}

test "no sequence of requests breaks a rule" (seed: request_search.Seed) {
  set_time_limit(120s)
  request_search.run(with_server, seed, set_up_team)
}
