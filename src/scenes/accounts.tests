// Members, their roles and their passwords.
import tasks
import server/scenarios { anonymous, kill, start }
import ./client {
  add_member, hire, hire_team, log_in, login_status, new_password, path_of, upload, with_server,
}

with scenarios

test "only an administrator adds members and records" {
  with_server(() => {
    admin = log_in("root")
    for member in [hire(admin, "ann"), hire(admin, "sue", "senior")] {
      expect add_member(member, "eve", "reviewer").status() == 403
      expect upload(member, [("a", "red kettle")]).status() == 403
    }

    expect add_member(admin, "ann", "senior").status() == 409
    expect admin.get("/members").int_at("members.size") == 3
  })
}

test "an administrator changes a member's role, and disables them" {
  with_server(() => {
    admin = log_in("root")
    id = add_member(admin, "ann", "reviewer").text_at("id")
    ann = log_in("ann")
    expect ann.patch("/members/{id}", `{"role":"admin"}`).status() == 403
    expect admin.patch("/members/{id}", `{"role":"senior"}`).text_at("role") == "senior"
    expect admin.patch("/members/{id}", `{"disabled":true}`).status() == 200
    expect ann.post("/logout", "").status() == 401
    expect admin.patch("/members/{id}", `{"disabled":false}`).status() == 200
    expect log_in("ann").post("/logout", "").status() == 204
    expect admin.patch("/members/nobody", `{"role":"senior"}`).status() == 404
  })
}

test "administrators change each other, but not themselves" {
  with_server(() => {
    root = log_in("root")
    first_session = hire(root, "ada", "admin")
    (root_path, ada_path) = (path_of(root, "root"), path_of(root, "ada"))
    expect root.patch(ada_path, `{"disabled":true}`).status() == 200
    expect first_session.get("/members").status() == 401
    expect root.patch(ada_path, `{"disabled":false}`).status() == 200

    ada = log_in("ada")
    expect ada.patch(root_path, `{"role":"reviewer"}`).status() == 200
    expect root.get("/members").status() == 403
    team = ada.get("/members").body
    for change in [`{"disabled":true}`, `{"role":"senior"}`, `{"role":"admin","disabled":false}`] {
      expect ada.patch(ada_path, change).status() == 403
    }

    expect ada.get("/members").body == team
  })
}

test "a disabled member who becomes an administrator stays disabled until they're enabled" {
  with_server(() => {
    admin = log_in("root")
    path = "/members/{add_member(admin, "ann", "senior").text_at("id")}"
    expect admin.patch(path, `{"disabled":true}`).status() == 200
    expect admin.patch(path, `{"role":"admin"}`).json_at("disabled") == "true"
    expect admin.patch(path, `{"disabled":false}`).status() == 200
    expect log_in("ann").get("/members").status() == 200
  })
}

test "whatever is done to a member, they can be let in again" {
  set_time_limit(120s)
  with_server(() => {
    admin = log_in("root")
    path = "/members/{add_member(admin, "ann", "reviewer").text_at("id")}"
    if each(false, true) {
      expect admin.patch(path, `{"disabled":true}`).status() == 200
    }

    role = each("null", `"reviewer"`, `"senior"`, `"admin"`)
    _ = admin.patch(path, "\{\"role\":{role},\"disabled\":{each("null", "false", "true")}}")

    _ = admin.patch(path, `{"disabled":false}`)
    expect anonymous().post("/login", `{"name":"ann","password":"ann password"}`).status() == 200
  })
}

const removals: List<Text> = [`{"disabled":true}`, `{"role":"reviewer"}`]

test "of two administrators who remove each other at the same time, one stays" {
  set_time_limit(120s)
  with_server(() => {
    root = log_in("root")
    admins = [root, hire(root, "ada", "admin")]
    paths = [path_of(root, "ada"), path_of(root, "root")]
    changes = [each(removals), each(removals)]
    statuses = simulate(
      only: [],
      () => tasks.map_index(2, i => admins[i].patch(paths[i], changes[i]).status()),
    )

    winner = if statuses[0] == 200 { 0 } else { 1 }
    refusal = if changes[winner].contains("disabled") { 401 } else { 403 }
    expect statuses[winner] == 200 and statuses[1 - winner] == refusal
    expect admins[winner].get("/members").status() == 200
    expect admins[1 - winner].get("/members").status() == refusal
  })
}

test "whatever fails, three administrators who each remove the next leave one" {
  set_time_limit(120s)
  with_server(() => {
    root = log_in("root")
    admins = [root, hire(root, "ada", "admin"), hire(root, "al", "admin")]
    paths = ["ada", "al", "root"].map(name => path_of(root, name))
    _ = simulate(() => tasks.map_index(3, i => admins[i].patch(paths[i], removals[i % 2])))
    expect admins.any(admin => admin.get("/members").status() == 200)
  })
}

test "a member replaces the password that they were given" {
  with_server(() => {
    ann = hire(log_in("root"), "ann")
    passwords = `{"old_password":"ann password","password":"only ann knows"}`
    expect ann.post("/password", passwords).status() == 200
    expect anonymous().post("/login", `{"name":"ann","password":"ann password"}`).status() == 401
    expect anonymous().post("/login", `{"name":"ann","password":"only ann knows"}`).status() == 200
  })
}

test "an administrator sets another member's password, which ends their sessions" {
  with_server(() => {
    root = log_in("root")
    ann = hire(root, "ann", each("reviewer", "admin"))
    reply = root.post("{path_of(root, "ann")}/password", new_password)
    expect reply.status() == 200 and reply.body == root.get("/members").json_at("members.1")
    expect ann.get("/progress").status() == 401
    expect login_status("ann", "ann password") == 401
    expect login_status("ann", "a brand new password") == 200
  })
}

test "a password that's refused changes nothing" {
  with_server(() => {
    root = log_in("root")
    (ann, sue) = (hire(root, "ann"), hire(root, "sue", "senior"))
    path = "{path_of(root, "ann")}/password"
    expect root.post(path, `{"password":"abc"}`).status() == 400
    expect sue.post(path, new_password).status() == 403
    expect root.post("{path_of(root, "root")}/password", new_password).status() == 403
    expect root.post("/members/nobody/password", new_password).status() == 404
    for (name, member) in [("ann", ann), ("root", root)] {
      expect member.get("/progress").status() == 200
      expect login_status(name, "{name} password") == 200
    }
  })
}

test "a disabled member who gets a new password stays disabled" {
  with_server(() => {
    root = log_in("root")
    path = "/members/{add_member(root, "ann", "reviewer").text_at("id")}"
    _ = root.patch(path, `{"disabled":true}`)
    expect root.post("{path}/password", new_password).json_at("disabled") == "true"
    expect login_status("ann", "a brand new password") == 403
    _ = root.patch(path, `{"disabled":false}`)
    expect login_status("ann", "a brand new password") == 200
  })
}

test "whoever runs the service gets back in by starting it with a new name" {
  with_server(() => {
    kill()
    start(["ADMIN_NAME=rescue", "ADMIN_PASSWORD=rescue password"])
    rescue = log_in("rescue")
    expect rescue.post("{path_of(rescue, "root")}/password", new_password).status() == 200
    expect login_status("root", "a brand new password") == 200
  })
}

test "starting with a name that's been used changes no password, and adds nobody" {
  with_server(() => {
    root = log_in("root")
    _ = hire_team(root)
    team = root.get("/members").body
    kill()
    start(["ADMIN_NAME=root", "ADMIN_PASSWORD=another password"])
    expect login_status("root", "another password") == 401
    expect login_status("root", "root password") == 200
    expect log_in("root").get("/members").body == team
  })
}
