// Moving records into a catalog.
import tasks
import server/scenarios { TestClient, becomes_true, kill, start, wait }
import ./client {
  add_catalog, answer_next, hire, log_in, move, next, pair_count, pairs_open, say, set_clean,
  upload, upload_and_wait, wait_for_pairs, with_server,
}
import ./samples { expect_only_matching_shirts, norths_reason, two_catalogs, upload_shirts }

with scenarios

// Returns how many records north and south have.
fn catalog_sizes(member: TestClient) -> List<Int> {
  listed = member.get("/catalogs")
  List.filled_by(2, n => listed.int_at("catalogs.{n}.records"))
}

// Returns the reply's body.
fn move_and_wait(admin: TestClient, ids: [Text], name: Str) -> Text {
  reply = move(admin, ids, name)
  expect reply.status() == 200
  wait_for_pairs(admin)
  reply.body
}

test "records that are moved into a clean catalog count as its own" {
  with_server(() => {
    (root, team) = two_catalogs(is_loose: true)
    expect move_and_wait(root, ["n1", "n2"], "north") == `{"moved":2,"unchanged":0}`
    expect pairs_open(root) == 5
    _ = move_and_wait(root, ["s1", "s2"], "south")
    expect pairs_open(root) == 4 and pair_count(root) == 6 and catalog_sizes(root) == [2, 2]

    question = team.ann.post("/next", "")
    expect question.json_at("a") == `{"id":"n1","text":"Acme kettle red","catalog":"north"}`
    expect question.json_at("b") == `{"id":"s1","text":"Red kettle (Acme)","catalog":"south"}`
    expect team.ann.get("/verdict?a=n1&b=n2").body
      == "\{\"verdict\":\"different\",\"because\":[],\"clean_catalog\":{norths_reason}}"
  })
}

test "a move keeps the answers and groups, and more follows from them" {
  with_server(() => {
    (root, team) = two_catalogs(is_loose: true)
    given = say(team.ann, "n1", "s1", "same")
    expect given.text_at("status") == "accepted" and pairs_open(root) == 5
    _ = move_and_wait(root, ["n1", "n2"], "north")
    _ = move_and_wait(root, ["s1", "s2"], "south")
    expect team.ann.get("/answers").json_at("answers.0") == given.body
    expect team.ann.get("/groups").json_at("groups") == `[["n1","s1"]]`
    expect pairs_open(root) == 1 and next(team.ann) == "n2s2"
  })
}

test "a move out of the wrong catalog reopens its pairs, and its dispute still waits" {
  with_server(() => {
    (root, team) = two_catalogs(is_loose: true)
    _ = move_and_wait(root, ["n1", "n2", "s2"], "north")
    expect pairs_open(root) == 3
    disputed = say(team.ann, "n2", "s2", "same")
    expect disputed.text_at("status") == "disputed"

    expect move_and_wait(root, ["s1", "s2"], "south") == `{"moved":2,"unchanged":0}`
    expect catalog_sizes(root) == [2, 2] and pairs_open(root) == 4
    expect team.ann.get("/verdict?a=n2&b=s2").body == `{"verdict":null,"because":[]}`
    listed = team.sue.get("/disputes")
    expect listed.json_at("disputes.0.answer") == disputed.body
    expect not listed.contains("clean_catalog")
    expect team.sue.post("/disputes/{disputed.text_at("id")}/accept", "").status() == 200
  })
}

test "a move is safe to repeat, and an upload has to name the record's new catalog" {
  with_server(() => {
    (root, _) = two_catalogs(is_loose: true)
    expect move_and_wait(root, ["n1", "n1", "n2"], "north") == `{"moved":2,"unchanged":1}`
    expect move_and_wait(root, ["n1", "n1", "n2"], "north") == `{"moved":0,"unchanged":3}`
    expect move_and_wait(root, [], "north") == `{"moved":0,"unchanged":0}`

    n1: (Text, Text) = ("n1", "Acme kettle red")
    expect upload(root, [n1], "north").body == `{"added":0,"unchanged":1}`
    clash = upload(root, [n1])
    expect clash.status() == 409 and clash.text_at("error") == "id_taken"
  })
}

test "a move is refused for its length, then its catalog, then an id, and moves nothing" {
  with_server(() => {
    (root, team) = two_catalogs(is_loose: true)
    for name in ["north", "west"] {
      expect move(root, List.filled(10_001, "n1"), name).status() == 400
    }

    for unknown in [move(root, ["n1"], "west"), move(root, ["zz"], "West"), move(root, [], "x")] {
      expect unknown.status() == 404 and unknown.text_at("error") == "no_catalog"
    }

    for id in ["zz", "", "z".repeat(10_000)] {
      unknown = move(root, ["n1", id], "north")
      expect unknown.status() == 404 and unknown.text_at("error") == "no_record"
      expect unknown.text_at("field") == "ids[1]"
    }

    expect root.post("/catalogs/north/records", `{}`).status() == 400
    expect move(team.sue, ["n1"], "north").status() == 403
    expect catalog_sizes(root) == [0, 0]
  })
}

test "a move that would give a group two records of a clean catalog moves nothing" {
  with_server(() => {
    (root, team) = two_catalogs(is_loose: true)
    for id in ["n1", "s1"] { _ = say(team.ann, id, "s2", "same") }
    if each(false, true) { _ = move_and_wait(root, ["n1"], "north") }
    sizes = catalog_sizes(root)
    refused = move(root, ["n2", "s1", "n1"], "north")
    expect refused.status() == 409 and refused.text_at("error") == "not_clean"
    expect refused.text_at("a") == "n1" and refused.text_at("b") == "s1"
    expect move(root, ["s1", "n1", "zz"], "north").status() == 404
    expect catalog_sizes(root) == sizes

    _ = set_clean(root, "north", false)
    _ = move_and_wait(root, ["n2", "s1", "n1"], "north")
    expect catalog_sizes(root) == [3, 0]
    expect root.get("/groups").json_at("groups") == `[["n1","s1","s2"]]`
  })
}

test "a move adds no pair twice, and a later record finds the moved one and the copies that it left" {
  with_server(() => {
    (root, _) = two_catalogs(is_loose: true)
    upload_and_wait(root, List.filled_by(12, n => "c{(n + 1).zero_pad(2)}"), "Steel toaster")
    expect pair_count(root) == 72
    _ = move_and_wait(root, ["c01"], "north")
    expect pair_count(root) == 72
    upload_and_wait(root, ["t"], "Steel toaster large")
    expect pair_count(root) == 83

    asked = List.filled_by(83, _ => answer_next(root, "unsure"))
    expect asked.filter(question => question.contains(" t "))
      == List.filled_by(11, n => "c{(n + 1).zero_pad(2)} t 666")
  })
}

test "a move brings back the matches that were crowded out, even after a kill" {
  set_time_limit(120s)
  is_killed = each(false, true)
  with_server(() => {
    root = log_in("root")
    north = upload_shirts(root, "n", "Acme classic cotton crew shirt COLOR SIZE")
    south = upload_shirts(root, "s", "Acme cotton crew tee mens short sleeve COLOR SIZE")
    expect pair_count(root) == 665
    for (name, ids) in [("north", north), ("south", south)] {
      _ = add_catalog(root, name)
      expect move(root, ids, name).int_at("moved") == 36
      if is_killed {
        kill()
        start([])
      }

      wait_for_pairs(root)
    }

    expect_only_matching_shirts(hire(root, "ann"), 454)
  })
}

test "records that wait are still paired after a move, without delay" {
  with_server(() => {
    (root, _) = two_catalogs(is_loose: true)
    toasters = List.filled_by(60, n => "c{n.zero_pad(2)}")
    upload_and_wait(root, toasters, "Steel toaster")
    before = pair_count(root)

    mugs = List.filled_by(200, n => "m{n.zero_pad(3)}")
    _ = upload(root, mugs.map(id => (id, "mug")), "south")
    expect move(root, toasters, "north").int_at("moved") == 60
    expect pair_count(root) < before + 2_725  // So the move came while some mugs were waiting.
    expect becomes_true(2s, () => root.get("/progress").int_at("records_waiting") == 0)
    expect pair_count(root) == before + 2_725 and pairs_open(root) == 6
  })
}

test "a move and an answer that would join two records of its clean catalog can't both count" {
  with_server(() => {
    (root, team) = two_catalogs(is_loose: true)
    replies = simulate(only: [], () => tasks.map_index(2, i => {
      if i == 0 { move(root, ["n1", "n2"], "north") } else { say(team.ann, "n1", "n2", "same") }
    }))

    is_moved = replies[1].text_at("status") == "disputed"
    expect replies[0].status() == if is_moved { 200 } else { 409 }
    expect catalog_sizes(root) == if is_moved { [2, 0] } else { [0, 0] }
    wait_for_pairs(root)
    expect pairs_open(root) == 5
  })
}

test "whatever fails, moves at the same time are each whole or absent, and the queue catches up" {
  set_time_limit(120s)
  with_server(() => {
    (root, _) = two_catalogs(is_loose: true)
    replies = simulate(() => tasks.map_index(2, i => {
      if i == 0 {
        move(root, ["n1", "n2", "s2"], "north")
      } else {
        move(root, ["s1", "s2"], "south")
      }
    }))

    sizes = catalog_sizes(root)
    wait_for_pairs(root)
    expect [([0, 0], 6), ([3, 0], 3), ([0, 2], 5), ([3, 1], 3), ([2, 2], 4)].any(
      ((expected, open)) => sizes == expected and pairs_open(root) == open
    )
    for i, reply in replies {
      if reply.end is :status(200) { expect sizes[i] > 0 }
    }
  })
}

test "whatever fails, a moved record has been searched for again once nothing waits" {
  set_time_limit(120s)
  with_server(() => {
    root = log_in("root")
    _ = add_catalog(root, "north")
    mugs = List.filled_by(12, n => ("m{n.zero_pad(2)}", "Acme blue mug {n}"))
    _ = upload(root, mugs)
    wait_for_pairs(root)
    expect pair_count(root) == 65  // The last two aren't a pair.

    reply = simulate(() => {
      sent = move(root, mugs[6..].map(mug => mug.0), "north")
      wait(1s)
      sent
    })

    is_moved = root.get("/catalogs").int_at("catalogs.0.records") == 6
    expect is_moved or reply.end is not :status(200)
    wait_for_pairs(root)
    expect pair_count(root) == if is_moved { 66 } else { 65 }
  })
}

test "a move of 10,000 records outlasts a kill, and the queue then catches up" {
  set_time_limit(5m)
  with_server(() => {
    (root, _) = two_catalogs(is_loose: true)
    items = List.filled_by(10_000, n => ("r{n + 1}", "Item number {n + 1}"))
    expect upload(root, items).int_at("added") == 10_000
    wait_for_pairs(root)
    expect move(root, items.map(item => item.0), "north").int_at("moved") == 10_000

    kill()
    start([])
    expect catalog_sizes(root) == [10_000, 0]
    wait_for_pairs(root)
    expect pairs_open(root) == 6
  })
}
