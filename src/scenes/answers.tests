// Giving and withdrawing answers, and the groups and unsure pairs that they leave.
import server/scenarios { kill, start }
import ./client {
  add_catalog, answer, answer_next, hire, hire_team, log_in, next, overrule, pairs_on, pairs_open,
  say, Team, upload, upload_and_wait, verdict_on, wait_for_pairs, with_server,
}
import ./samples { three_kettles, upload_kettles, upload_twin_kettles }

with scenarios

test "further answers follow from those that were given" {
  with_server(() => {
    ann = hire(upload_kettles(), "ann")
    expect answer(ann, "ab", "same").text_at("status") == "accepted"
    expect verdict_on(ann, "ac") == "null"
    _ = answer(ann, "cb", "same")
    _ = answer(ann, "cd", "different")
    expect verdict_on(ann, "ac") == "same" and verdict_on(ann, "da") == "different"
    expect answer(ann, "ad", "same").text_at("status") == "disputed"
  })
}

test "an answer is about two known records, and a reviewer gives one for each pair" {
  with_server(() => {
    ann = hire(upload_kettles(), "ann")
    expect answer(ann, "aa", "same").status() == 400
    expect answer(ann, "ax", "same").status() == 404
    expect answer(ann, "ab", "maybe").status() == 400
    expect answer(ann, "ab", "same").status() == 201
    expect answer(ann, "ba", "different").text_at("error") == "already_answered"
  })
}

test "a refusal says that the two ids are one record, or which of them is unknown" {
  with_server(() => {
    ann = hire(upload_twin_kettles(), "ann")
    twice = say(ann, "a", "a", "same")
    expect twice.status() == 400 and twice.text_at("error") == "one_record"
    for (reply, field) in [
      (say(ann, "a", "zz", "same"), "b"),
      (ann.get("/verdict?a=zz&b=zz"), "a"),
    ] {
      expect reply.status() == 404 and reply.text_at("error") == "no_record"
      expect reply.text_at("field") == field
    }
  })
}

test "a reviewer's answers are listed in pages, newest first" {
  with_server(() => {
    admin = upload_kettles()
    ann = hire(admin, "ann")
    for pair in ["ab", "bc", "cd"] { _ = answer(ann, pair, "unsure") }
    first = ann.get("/answers?limit=2")
    expect first.int_at("answers.size") == 2 and first.text_at("answers.0.a") == "c"
    expect ann.get("/answers?from={first.text_at("next")}").text_at("answers.0.a") == "a"
    expect admin.get("/answers").int_at("answers.size") == 0
    reviewer = first.text_at("answers.0.reviewer")
    expect admin.get("/answers?reviewer={reviewer}").int_at("answers.size") == 3
  })
}

test "withdrawing an answer brings back the pairs that it settled" {
  with_server(() => {
    ann = hire(upload_kettles(), "ann")
    _ = answer(ann, "ab", "same")
    id = answer(ann, "bc", "same").text_at("id")
    _ = answer(ann, "cd", "different")
    expect ann.delete("/answers/{id}").text_at("status") == "withdrawn"
    expect verdict_on(ann, "ab") == "same" and verdict_on(ann, "ad") == "null"
    expect pairs_open(ann) == 4
    expect next(ann) == "bc" and answer(ann, "bc", "different").text_at("status") == "accepted"
  })
}

test "only its author or a senior withdraws an answer, and only once" {
  with_server(() => {
    admin = upload_kettles()
    (ann, bo, sue) = (hire(admin, "ann"), hire(admin, "bo"), hire(admin, "sue", "senior"))
    id = answer(ann, "ab", "same").text_at("id")
    expect bo.delete("/answers/{id}").status() == 403
    expect sue.delete("/answers/{id}").status() == 200
    expect ann.delete("/answers/{id}").status() == 409
    expect ann.delete("/answers/nothing").status() == 404
  })
}

// slow/many_pairs.stet does this with a million pairs.
test "an answer that settles 11,000 pairs is withdrawn, given again and overruled" {
  set_time_limit(120s)
  with_server(() => {
    root = log_in("root")
    Team { ann, bob, sue } = hire_team(root)
    _ = add_catalog(root, "south")
    upload_and_wait(root, List.filled_by(10, n => "d{n}"), "Item number 0")
    items = List.filled_by(1_101, n => ("s{n}", "Item number {n}"))
    _ = upload(root, items, "south")
    wait_for_pairs(root)

    for n in 1..10 { expect answer_next(ann, "same") == "d0 d{n} 1000" }
    expect answer_next(ann, "same") == "d0 s0 1000"
    expect ann.get("/groups").int_at("groups.0.size") == 11 and next(bob) == ""
    wait_for_pairs(root)
    expect pairs_open(root) == 0

    expect ann.delete("/answers/{ann.get("/answers").text_at("answers.0.id")}").status() == 200
    expect ann.get("/groups").int_at("groups.0.size") == 10
    kill()
    start([])
    wait_for_pairs(root)
    expect pairs_open(root) == 11_010

    again = say(ann, "d0", "s0", "same").text_at("id")
    dispute = say(sue, "d0", "s0", "different").text_at("id")
    expect next(bob) == "" and overrule(sue, dispute, [again]).status() == 200
    wait_for_pairs(root)
    expect pairs_open(root) == 11_000
  })
}

test "the export has the groups that the standing answers support" {
  with_server(() => {
    ann = hire(upload_kettles(), "ann")
    expect ann.get("/groups").body == `{"groups":[],"in_dispute":[]}`
    _ = answer(ann, "cd", "same")
    _ = answer(ann, "ab", "same")
    id = answer(ann, "bc", "same").text_at("id")
    _ = answer(ann, "ad", "different")
    expect ann.get("/groups").body
      == `{"groups":[["a","b","c","d"]],"in_dispute":[["a","b","c","d"]]}`
    _ = ann.delete("/answers/{id}")
    expect ann.get("/groups").body
      == `{"groups":[["a","b"],["c","d"]],"in_dispute":[["a","b"],["c","d"]]}`
  })
}

test "a senior sees what reviewers were unsure of, until it's settled" {
  with_server(() => {
    Team { ann, bob, sue } = three_kettles()
    (first, second) = (answer(ann, "bc", "unsure"), answer(bob, "cb", "unsure"))
    listed = sue.get("/unsure")
    expect listed.int_at("pairs.size") == 1
    expect listed.json_at("pairs.0.a") == `{"id":"b","text":"Kettle, red (Acme)"}`
    expect listed.json_at("pairs.0.b") == `{"id":"c","text":"Acme red kettle 2L"}`
    expect listed.json_at("pairs.0.answers") == "[{first.body},{second.body}]"
    expect ann.get("/unsure").status() == 403

    _ = answer(sue, "ab", "same")
    id = answer(sue, "ac", "same").text_at("id")
    expect sue.get("/unsure").body == `{"pairs":[]}`
    _ = sue.delete("/answers/{id}")
    expect sue.get("/unsure").body == listed.body

    _ = ann.delete("/answers/{first.text_at("id")}")
    expect sue.get("/unsure").json_at("pairs.0.answers") == "[{second.body}]"
  })
}

test "unsure pairs are listed once each, likely or not, even if they change between pages" {
  with_server(() => {
    Team { ann, bob, sue } = three_kettles()
    upload_and_wait(log_in("root"), ["m"], "mug")
    ids = ["cm", "bc", "am", "ab", "bm"].map(pair => answer(ann, pair, "unsure").text_at("id"))
    _ = answer(sue, "cm", "different")
    first = sue.get("/unsure?limit=2")
    expect pairs_on(first) == ["ab", "am"]

    _ = answer(bob, "am", "unsure")
    _ = ann.delete("/answers/{ids[2]}")
    second = sue.get("/unsure?limit=2&from={first.text_at("next")}")
    expect pairs_on(second) == ["bc", "bm"] and not second.contains(`"next"`)
    expect pairs_on(sue.get("/unsure?from=nonsense")) == ["ab", "am", "bc", "bm"]
    for limit in [0, 201] { expect sue.get("/unsure?limit={limit}").status() == 400 }
  })
}
