// Which pair a reviewer is handed, and how long they hold it.
import tasks
import server/scenarios { wait }
import ./client { answer, hire, hire_team, log_in, login_status, next, path_of, Team, with_server }
import ./samples { upload_kettles, upload_twin_kettles }

with scenarios

test "the most similar pair comes first, and settled pairs are skipped" {
  with_server(() => {
    ann = hire(upload_kettles(), "ann")
    first = ann.post("/next", "")
    expect first.text_at("a.text") == "acme red steel kettle 2 l"
      and first.int_at("similarity") == 857
    for (pair, verdict) in [("ab", "same"), ("bc", "same"), ("cd", "different")] {
      expect next(ann) == pair
      expect answer(ann, pair, verdict).status() == 201
    }

    expect next(ann) == ""
    progress = ann.get("/progress")
    expect progress.int_at("pairs") == 6 and progress.int_at("pairs_open") == 0
  })
}

test "a pair that one reviewer is unsure of goes to another" {
  with_server(() => {
    admin = upload_kettles()
    (ann, bo) = (hire(admin, "ann"), hire(admin, "bo"))
    expect next(ann) == "ab"
    _ = answer(ann, "ab", "unsure")
    expect next(bo) == "ab"
    wait(1h)
    expect next(ann) == "bc"
  })
}

test "reviewers who ask at the same time get different pairs" {
  with_server(() => {
    admin = upload_kettles()
    team = [hire(admin, "ann"), hire(admin, "bo"), admin]
    pairs = simulate(only: [], () => tasks.map_index(3, i => next(team[i])))
    expect pairs.sorted() == ["ab", "bc", "cd"]
  })
}

test "a pair is held for one reviewer for 15 minutes" {
  with_server(() => {
    admin = upload_kettles()
    (ann, bo, cy) = (hire(admin, "ann"), hire(admin, "bo"), hire(admin, "cy"))
    expect next(ann) == "ab"
    wait(14m)
    expect next(ann) == "ab" and next(bo) == "bc"
    wait(1m)
    expect next(cy) == "ab" and next(ann) == "cd"
  })
}

test "logging out neither ends a hold nor extends it" {
  with_server(() => {
    Team { ann, bob, .. } = hire_team(upload_twin_kettles())
    first = ann.post("/next", "")
    expect first.text_at("a.id") == "a" and first.text_at("b.id") == "b"
    expect ann.post("/logout", "").status() == 204
    expect next(bob) == ""

    wait(1m)
    expect log_in("ann").post("/next", "").body == first.body
  })
}

test "a held pair isn't handed out again once it's settled, even for a repeated request" {
  with_server(() => {
    admin = upload_kettles()
    ann = hire(admin, "ann").with_header("idempotency-key", "k")
    expect next(ann) == "ab"
    _ = answer(admin, "ac", "same")
    _ = answer(admin, "bc", "same")
    expect next(ann) == "cd"
  })
}

test "disabling a member ends their hold, and enabling them doesn't bring it back" {
  with_server(() => {
    root = upload_twin_kettles()
    (ann, bob) = (hire(root, "ann"), hire(root, "bob"))
    expect next(ann) == "ab" and next(bob) == ""
    for change in [`{"disabled":true}`, `{"disabled":false}`] {
      expect root.patch(path_of(root, "ann"), change).status() == 200
    }

    expect next(bob) == "ab" and next(log_in("ann")) == ""
  })
}

test "a pair is kept for a member exactly if they can still come back to answer it" {
  set_time_limit(120s)
  with_server(() => {
    root = upload_kettles()
    (ann, bob) = (hire(root, "ann"), hire(root, "bob"))
    expect next(ann) == "ab" and next(bob) == "bc"
    path = path_of(root, "ann")
    role = each("null", `"senior"`, `"admin"`)
    _ = root.patch(path, "\{\"role\":{role},\"disabled\":{each("null", "false", "true")}}")
    if each(false, true) {
      _ = root.post("{path}/password", `{"password":"ann password"}`)
    }

    can_answer = login_status("ann", "ann password") == 200
    expect next(root) == if can_answer { "cd" } else { "ab" }
    expect next(bob) == "bc"
  })
}

test "a member who is disabled as they ask for a pair holds none" {
  with_server(() => {
    root = upload_kettles()
    (ann, path) = (hire(root, "ann"), path_of(root, "ann"))
    _ = simulate(only: [], () => tasks.map_index(2, i => {
      if i == 0 { root.patch(path, `{"disabled":true}`) } else { ann.post("/next", "") }
    }))

    expect next(root) == "ab"
  })
}
