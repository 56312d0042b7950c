// Uploads, and the likely pairs that are found in them.
import json
import tasks
import server/scenarios { TestClient, anonymous, kill, power_loss, start }
import ./client {
  answer, answer_next, hire, log_in, next, pair_count, pairs_open, say, upload, upload_and_wait,
  wait_for_pairs, with_server,
}
import ./samples { kettles }

with scenarios

test "an upload survives a crash, and is safe to send again" {
  with_server(() => {
    admin = log_in("root")
    expect upload(admin, [("a", "red kettle")]).body == `{"added":1,"unchanged":0}`

    kill()
    start([])
    expect upload(admin, [("a", "red kettle"), ("b", "tea")]).body == `{"added":1,"unchanged":1}`
  })
}

test "an upload with one bad record saves nothing" {
  with_server(() => {
    admin = log_in("root")
    clash = upload(admin, [("a", "red kettle"), ("a", "blue kettle")])
    expect clash.status() == 409 and clash.text_at("field") == "records[1].id"
    for bad in [("", "tea"), ("b".repeat(101), "tea"), ("b", " "), ("b", "x".repeat(1_001))] {
      expect upload(admin, [("a", "red kettle"), (bad.0, bad.1)]).status() == 400
    }

    expect upload(anonymous(), [("a", "red kettle")]).status() == 401
    expect upload(admin, [("a", "green kettle")]).int_at("added") == 1
  })
}

test "even an empty upload's catalog has to be known, and a null is no catalog" {
  with_server(() => {
    root = log_in("root")
    unknown = upload(root, [], "west")
    expect unknown.status() == 404 and unknown.text_at("error") == "no_catalog"
    expect unknown.text_at("field") == "catalog"

    with_null = `{"records":[{"id":"a","text":"mug"}],"catalog":null}`
    expect root.post("/records", with_null).body == `{"added":1,"unchanged":0}`
    wait_for_pairs(root)
    expect upload(root, [("a", "mug")]).body == `{"added":0,"unchanged":1}`
  })
}

test "pairs are found within an upload and between uploads, even after a crash" {
  with_server(() => {
    admin = log_in("root")
    _ = upload(admin, [("a", "red kettle"), ("b", "Kettle, red"), ("c", "blue mug")])
    wait_for_pairs(admin)
    expect pair_count(admin) == 1

    _ = upload(admin, [("d", "large blue mug")])
    kill()
    start([])
    wait_for_pairs(admin)
    expect pair_count(admin) == 2
  })
}

test "whatever fails, uploads at the same time end with every pair found once" {
  set_time_limit(120s)
  with_server(() => {
    admin = log_in("root")
    replies = simulate(() => tasks.map_index(4, i => upload(admin, [kettles[i]])))
    for i, reply in replies {
      if reply.end is not :status(200) { _ = upload(admin, [kettles[i]]) }
    }

    wait_for_pairs(admin)
    expect pairs_open(admin) == 6
  })
}

test "a hyphen or an apostrophe doesn't hide a match" {
  with_server(() => {
    root = log_in("root")
    _ = upload(root, [("a", "WH-1000XM4 Sony"), ("b", "Sony WH1000XM4")])
    _ = upload(root, [("c", "Levi’s 501"), ("d", "Levis 501")])
    wait_for_pairs(root)
    expect pair_count(root) == 2

    _ = upload(root, [("e", "Blue - ray"), ("f", "Blueray blue")])
    wait_for_pairs(root)
    expect List.filled_by(3, _ => answer_next(root, "same")) == ["a b 500", "c d 500", "e f 333"]
    expect pair_count(root) == 3
  })
}

test "records with no words aren't paired, but an answer can still join them" {
  with_server(() => {
    root = log_in("root")
    _ = upload(root, [("a", "?"), ("b", "?"), ("c", "2-4 kg"), ("d", "24 kg")])
    wait_for_pairs(root)
    ann = hire(root, "ann")
    expect pair_count(ann) == 1 and next(ann) == "cd"
    expect ann.post("/next", "").int_at("similarity") == 500

    expect answer(ann, "ab", "same").text_at("status") == "accepted"
    expect ann.get("/groups").json_at("groups") == `[["a","b"]]`
    expect pair_count(ann) == 1 and pairs_open(ann) == 1
  })
}

// Uploads d0 to d9, and returns the administrator.
fn upload_ten_copies() -> TestClient {
  admin = log_in("root")
  upload_and_wait(admin, List.filled_by(10, n => "d{n}"), "Acme steel kettle red 2L")
  admin
}

test "ten copies of one product don't hide a duplicate" {
  with_server(() => {
    admin = upload_ten_copies()
    upload_and_wait(admin, ["t"], "Acme kettle 1L cordless")
    upload_and_wait(admin, ["u"], "Acme steel kettle red 1L")
    expect pair_count(admin) == 56

    ann = hire(admin, "ann")
    for n in 1..10 { expect answer_next(ann, "same") == "d0 d{n} 1000" }
    expect answer_next(ann, "different") == "d0 u 666"
    expect answer_next(ann, "same") == "t u 500"
    expect next(ann) == ""
    expect ann.get("/groups").json_at("groups")
      == `[["d0","d1","d2","d3","d4","d5","d6","d7","d8","d9"],["t","u"]]`
  })
}

test "a wording is paired by its lowest id, even after a restart" {
  with_server(() => {
    admin = upload_ten_copies()
    for id in ["t2", "t1"] { upload_and_wait(admin, [id], "Acme kettle 1L cordless") }
    if each(false, true) {
      power_loss()
      start([])
    }

    upload_and_wait(admin, ["u"], "Acme steel kettle red 1L")
    expect pair_count(admin) == 57

    // "unsure" settles nothing, so this goes through every pair.
    asked = List.filled_by(57, _ => answer_next(admin, "unsure"))
    expect asked.filter(question => question.contains(" u "))
      == List.filled_by(10, n => "d{n} u 666") + ["t1 u 500"]
  })
}

fn copy_ids(count: Int) -> List<Text> { List.filled_by(count, n => "d{n.zero_pad(2)}") }

test "identical records that are two products end up in two groups" {
  with_server(() => {
    root = log_in("root")
    upload_and_wait(root, copy_ids(14), "Acme red kettle")
    expect pair_count(root) == 91

    ann = hire(root, "ann")
    for _ in 0..16 {
      question = ann.post("/next", "")
      (a, b) = (question.text_at("a.id"), question.text_at("b.id"))
      verdict = if (a < "d10") == (b < "d10") { "same" } else { "different" }
      expect say(ann, a, b, verdict).text_at("status") == "accepted"
    }

    expect next(ann) == ""
    expect ann.get("/groups").json_at("groups") == json.encode([copy_ids(10), copy_ids(14)[10..]])
  })
}

test "the first 50 identical records are all paired, and later ones with ten" {
  with_server(() => {
    root = log_in("root")
    upload_and_wait(root, copy_ids(60), "Acme red kettle")
    expect pair_count(root) == 1_325
  })
}
