// Starting on data that an earlier release left.
import server/members
import server/rules
import server/saved_state
import server/scenarios { kill, start }
import ../main
import ../state { database }
import ./client { admin_settings, hire_team, next, path_of, Team }
import ./samples { upload_twin_kettles }

with scenarios

// Disables the member as an earlier release did, which left them their hold.
fn disable_as_before(id: Text) {
  with saved_state.Store = database.open(saved_state.Options {}) {
    database.change(rules.no_caller(), (_, tx) => {
      members.disable(edit tx, id, members.allowed_by_app(), database)
    })
  }
}

// That's done before the start, to the member whose id is in DISABLE.
fn main_after_old_release() -> u8 {
  if Env.get("DISABLE") is some(id) {
    disable_as_before(copy Str(id)) catch _ { panic("the data wasn't changed") }
  }

  main.main()
}

test "a start ends the hold of a member who was disabled before that ended one" {
  scenarios.run(main_after_old_release, settings: admin_settings, () => {
    root = upload_twin_kettles()
    Team { ann, bob, .. } = hire_team(root)
    expect next(ann) == "ab" and next(bob) == ""
    id = path_of(root, "ann").trim_prefix("/members/")

    kill()
    start(["DISABLE={id}"])
    expect ann.get("/progress").status() == 401
    expect next(bob) == "ab"

    // The others keep theirs.
    kill()
    start([])
    expect next(root) == ""
  })
}
