// Answers that contradict each other, and a senior's rulings on them.
import tasks
import server/scenarios { TestClient, power_loss, start }
import ./client {
  answer, hire, hire_team, log_in, next, overrule, pairs_open, path_of, Team, upload_and_wait,
  verdict_on, with_server,
}
import ./samples { three_kettles, triangle, upload_kettles, upload_twin_kettles }

with scenarios

test "a contradictory chain goes to a senior, who breaks it and accepts the new answer" {
  with_server(() => {
    admin = upload_kettles()
    (ann, bo, sue) = (hire(admin, "ann"), hire(admin, "bo"), hire(admin, "sue", "senior"))
    (ab, bc) = (answer(ann, "ab", "same").text_at("id"), answer(ann, "bc", "same").text_at("id"))
    id = answer(bo, "ac", "different").text_at("id")
    expect bo.get("/disputes").status() == 403
      and bo.post("/disputes/{id}/reject", "").status() == 403
    expect bo.get("/progress").int_at("disputes") == 1
    expect bo.get("/verdict?a=a&b=c").text_at("because.1.id") == bc

    listed = sue.get("/disputes")
    expect listed.text_at("disputes.0.answer.id") == id
      and listed.int_at("disputes.0.records.size") == 3
    expect listed.text_at("disputes.0.against.0.id") == ab
      and listed.text_at("disputes.0.against.1.id") == bc
    expect sue.post("/disputes/{id}/accept", "").text_at("error") == "contradicted"

    _ = sue.delete("/answers/{bc}")
    expect sue.get("/disputes").int_at("disputes.0.against.size") == 0
    expect verdict_on(sue, "ac") == "null"

    expect sue.post("/disputes/{id}/accept", "").text_at("status") == "accepted"
    expect verdict_on(sue, "bc") == "different"
      and sue.get("/disputes").int_at("disputes.size") == 0
    expect pairs_open(sue) == 3
  })
}

test "a rejected answer stays rejected" {
  with_server(() => {
    admin = upload_kettles()
    (ann, bo) = (hire(admin, "ann"), hire(admin, "bo"))
    first = answer(ann, "ab", "different").text_at("id")
    id = answer(bo, "ab", "same").text_at("id")
    expect admin.post("/disputes/{id}/reject", "").text_at("status") == "rejected"
    _ = ann.delete("/answers/{first}")
    expect admin.post("/disputes/{id}/accept", "").text_at("error") == "not_disputed"
    expect admin.post("/disputes/nothing/accept", "").status() == 404
    expect verdict_on(admin, "ab") == "null"
  })
}

test "a rejected answer can't be withdrawn, but its reviewer may answer again" {
  with_server(() => {
    Team { ann, bob, sue } = hire_team(upload_twin_kettles())
    _ = answer(ann, "ab", "same")
    first = answer(bob, "ab", "different")
    expect first.text_at("status") == "disputed"
    rejected = sue.post("/disputes/{first.text_at("id")}/reject", "")
    expect rejected.text_at("status") == "rejected"
    refused = bob.delete("/answers/{first.text_at("id")}")
    expect refused.status() == 409 and refused.text_at("error") == "not_standing"

    second = answer(bob, "ab", "different")
    expect second.status() == 201 and second.text_at("status") == "disputed"
    expect bob.get("/answers").json_at("answers") == "[{second.body},{rejected.body}]"
  })
}

test "disputes are listed in pages, each with its own chain" {
  with_server(() => {
    admin = upload_kettles()
    chain = [("ab", "same"), ("bc", "different"), ("cd", "same")].map(
      ((pair, verdict)) => answer(admin, pair, verdict).body
    )
    for pair in ["ad", "bd"] { _ = answer(admin, pair, "same") }

    first = admin.get("/disputes?limit=1")
    expect first.int_at("disputes.size") == 1 and first.int_at("disputes.0.records.size") == 4
    expect first.json_at("disputes.0.against") == "[{chain.join(",")}]"

    second = admin.get("/disputes?from={first.text_at("next")}")
    expect second.int_at("disputes.size") == 1 and second.int_at("disputes.0.records.size") == 3
    expect second.json_at("disputes.0.against") == "[{chain[1..].join(",")}]"
  })
}

test "a group is in dispute while it holds either record of a disputed answer" {
  with_server(() => {
    admin = upload_kettles()
    upload_and_wait(admin, ["e"], "mug")
    for pair in ["ab", "cd"] { _ = answer(admin, pair, "same") }
    _ = answer(admin, "de", "different")
    id = answer(admin, "ce", "same").text_at("id")
    expect admin.get("/groups").body == `{"groups":[["a","b"],["c","d"]],"in_dispute":[["c","d"]]}`

    _ = if each(false, true) {
      admin.delete("/answers/{id}")
    } else {
      admin.post("/disputes/{id}/reject", "")
    }

    expect admin.get("/groups").json_at("in_dispute") == "[]"
  })
}

test "a demoted senior decides nothing, and a disabled member's answers still count" {
  with_server(() => {
    admin = upload_kettles()
    sue = hire(admin, "sue", "senior")
    sue_id = answer(sue, "ab", "same").text_at("reviewer")
    id = answer(admin, "ab", "different").text_at("id")
    expect admin.patch("/members/{sue_id}", `{"role":"reviewer"}`).status() == 200
    expect sue.post("/disputes/{id}/reject", "").status() == 403
    expect sue.delete("/answers/{id}").status() == 403

    expect admin.patch("/members/{sue_id}", `{"disabled":true}`).status() == 200
    expect admin.get("/groups").json_at("groups") == `[["a","b"]]`
  })
}

test "withdrawals, rulings, holds and the queue outlast a power failure" {
  with_server(() => {
    admin = upload_kettles()
    sue = hire(admin, "sue", "senior")
    ids = triangle.map(((pair, verdict)) => answer(sue, pair, verdict).text_at("id"))
    withdrawn = admin.delete("/answers/{ids[1]}")
    accepted = sue.post("/disputes/{ids[2]}/accept", "")  // It's her own answer.
    expect accepted.text_at("decided_by") == accepted.text_at("reviewer")
    expect withdrawn.text_at("decided_by") != withdrawn.text_at("reviewer")
    expect next(sue) == "cd"

    power_loss()
    start([])
    listed = sue.get("/answers")
    expect listed.json_at("answers.0") == accepted.body
    expect listed.json_at("answers.1") == withdrawn.body
    expect pairs_open(sue) == 3
    expect next(admin) == "bd" and next(sue) == "cd"
  })
}

// Whichever answer of the triangle comes last is disputed, and the others make the groups.
fn expect_one_dispute(senior: TestClient) {
  disputes = senior.get("/disputes")
  expect disputes.int_at("disputes.size") == 1
  groups = match disputes.text_at("disputes.0.answer.a") + disputes.text_at("disputes.0.answer.b") {
    "ab" => `[["b","c"]]`
    "bc" => `[["a","b"]]`
    else => `[["a","b","c"]]`
  }

  expect senior.get("/groups").json_at("groups") == groups
}

test "of three answers at the same time that can't all hold, one is disputed" {
  with_server(() => {
    admin = upload_kettles()
    team = [hire(admin, "ann"), hire(admin, "bo"), admin]
    _ = simulate(
      only: [],
      () => tasks.map_index(3, i => answer(team[i], triangle[i].0, triangle[i].1)),
    )
    expect_one_dispute(admin)
  })
}

test "of two seniors who rule on one dispute at the same time, one is refused" {
  with_server(() => {
    admin = upload_kettles()
    seniors = [admin, hire(admin, "sue", "senior")]
    ids = triangle.map(((pair, verdict)) => answer(admin, pair, verdict).text_at("id"))
    _ = admin.delete("/answers/{ids[0]}")
    paths = ["/disputes/{ids[2]}/accept", "/disputes/{ids[2]}/reject"]
    statuses =
      simulate(only: [], () => tasks.map_index(2, i => seniors[i].post(paths[i], "").status()))
    expect statuses.sorted() == [200, 409]
    expect verdict_on(admin, "ac") == if statuses[0] == 200 { "different" } else { "null" }
  })
}

test "an acceptance and an answer that contradicts it can't both count" {
  with_server(() => {
    admin = upload_kettles()
    ann = hire(admin, "ann")
    ids = triangle.map(((pair, verdict)) => answer(admin, pair, verdict).text_at("id"))
    _ = admin.delete("/answers/{ids[0]}")
    replies = simulate(only: [], () => tasks.map_index(2, i => {
      if i == 0 { admin.post("/disputes/{ids[2]}/accept", "") } else { answer(ann, "ab", "same") }
    }))

    expect replies[0].status() == if replies[1].text_at("status") == "disputed" { 200 } else { 409 }
    expect_one_dispute(admin)
  })
}

test "whatever fails, a confirmed answer is kept, and a retry doesn't save it twice" {
  set_time_limit(120s)
  with_server(() => {
    admin = upload_kettles()
    clients = List.filled_by(3, i => admin.with_header("idempotency-key", "key-{i}"))
    replies =
      simulate(() => tasks.map_index(3, i => answer(clients[i], triangle[i].0, triangle[i].1)))

    saved = admin.get("/answers")
    for i, reply in replies {
      if reply.end is :status(201) { expect saved.contains(reply.text_at("id")) }
      expect answer(clients[i], triangle[i].0, triangle[i].1).status() == 201
    }

    expect admin.get("/answers").int_at("answers.size") == 3
    expect_one_dispute(admin)
  })
}

// Returns the ids of Ann's "same" about ab and bc, and of Bob's disputed "different" about ac.
fn disagree(team: Team) -> (Text, Text, Text) {
  x = answer(team.ann, "ab", "same").text_at("id")
  y = answer(team.ann, "bc", "same").text_at("id")
  (x, y, answer(team.bob, "ac", "different").text_at("id"))
}

test "a senior overrules in one step" {
  with_server(() => {
    team = three_kettles()
    (_, y, d) = disagree(team)
    expect team.ann.get("/groups").body == `{"groups":[["a","b","c"]],"in_dispute":[["a","b","c"]]}`
    expect overrule(team.sue, d, [y, "nothing"]).status() == 404
    expect overrule(team.bob, d, [y]).status() == 403
    expect team.ann.get("/answers").text_at("answers.0.status") == "accepted"

    accepted = overrule(team.sue, d, [y])
    expect accepted.status() == 200 and accepted.text_at("status") == "accepted"
    if each(false, true) {
      power_loss()
      start([])
    }

    listed = team.ann.get("/answers")
    expect listed.text_at("answers.0.status") == "withdrawn"
    expect "/members/{listed.text_at("answers.0.decided_by")}" == path_of(log_in("root"), "sue")
    expect team.ann.get("/groups").body == `{"groups":[["a","b"]],"in_dispute":[]}`
    expect next(team.ann) == ""
  })
}

test "an overruling that would leave a contradiction shows it, and changes nothing" {
  with_server(() => {
    Team { ann, bob, sue } = three_kettles()
    x = answer(ann, "ab", "same")
    y = answer(ann, "bc", "same").text_at("id")
    z = answer(bob, "bc", "same")
    d = answer(bob, "ac", "different").text_at("id")
    refused = overrule(sue, d, [y])
    expect refused.status() == 409
    expect refused.body
      == `{"error":"contradicted",`
        + `"message":"accepted answers still contradict this one",`
        + "\"against\":[{x.body},{z.body}]}"
    expect ann.get("/answers").text_at("answers.0.status") == "accepted"
    expect bob.get("/answers").text_at("answers.0.status") == "disputed"

    with_itself = overrule(sue, d, [y, z.text_at("id"), d])
    expect with_itself.status() == 409 and with_itself.text_at("error") == "not_accepted"
    expect overrule(sue, d, [y, z.text_at("id"), y]).status() == 200
    expect ann.get("/groups").json_at("groups") == `[["a","b"]]`
  })
}

test "an acceptance withdraws nothing unless it's given a list, of up to 100 ids" {
  with_server(() => {
    team = three_kettles()
    (_, y, d) = disagree(team)
    against = team.sue.get("/disputes").json_at("disputes.0.against")
    for body in ["", `{}`, `{"withdraw":[]}`, `{"withdraw":null}`] {
      expect team.sue.post("/disputes/{d}/accept", body).json_at("against") == against
    }

    expect team.sue.post("/disputes/{d}/accept", "\{\"withdraw\":\"{y}\"}").status() == 400
    expect overrule(team.sue, d, List.filled(101, y)).status() == 400
    expect overrule(team.sue, d, List.filled(100, y)).status() == 200
  })
}

test "of two seniors who overrule one dispute at the same time, one withdraws nothing" {
  with_server(() => {
    team = three_kettles()
    (x, y, d) = disagree(team)
    (seniors, wrong) = ([team.sue, log_in("root")], [x, y])
    statuses = simulate(
      only: [],
      () => tasks.map_index(2, i => overrule(seniors[i], d, [wrong[i]]).status()),
    )
    expect statuses.sorted() == [200, 409]
    expect team.ann.get("/groups").json_at("groups")
      == if statuses[0] == 200 { `[["b","c"]]` } else { `[["a","b"]]` }
  })
}

test "whatever fails, an overruling is whole or absent, and no reviewer is asked in between" {
  set_time_limit(120s)
  with_server(() => {
    team = three_kettles()
    (_, y, d) = disagree(team)
    replies = simulate(() => tasks.map_index(2, i => {
      if i == 0 { overrule(team.sue, d, [y]) } else { team.bob.post("/next", "") }
    }))

    expect replies[1].end is not :status(200)
    statuses = [team.ann, team.bob].map(one => one.get("/answers").text_at("answers.0.status"))
    groups = team.ann.get("/groups").json_at("groups")
    if replies[0].end is :status(200) or statuses[0] == "withdrawn" {
      expect statuses == ["withdrawn", "accepted"] and groups == `[["a","b"]]`
    } else {
      expect statuses == ["accepted", "disputed"] and groups == `[["a","b","c"]]`
    }
  })
}
