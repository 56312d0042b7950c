// Logging in and out, and the team's accounts. Nobody can sign up by themselves.
import error
import json { Json }
import server/account
import server/http { Anyone, NoLimit, Request, Response, SignedIn }
import server/members
import server/verbs { Verbs }
import ./access { Admin, Role }
import ./state { database }

pub fn add_routes(edit router: http.Router<Text>) {
  router.write("POST /logout", log_out)
  router.read("GET /members", list)
  router.write("PATCH /members/:id", change_access)

  // These hash a password, so they get a longer time limit.
  router.with(members.slow, group => {
    group.write("POST /login", log_in)
    group.write("POST /password", change_password)
    group.write("POST /members", add)
    group.write("POST /members/:id/password", set_password)
  })
}

data MemberView is Json { id: Text, name: Text, role: Role, disabled: Bool }

fn view(member: members.Member) -> MemberView {
  MemberView {
    id: member.id,
    name: member.name,
    role: Role.of_rank(member.role),
    disabled: member.disabled,
  }
}

// server/members limits this route itself.
fn log_in(_: Anyone<NoLimit>, request: Request) -> Response {
  login = members.login_in(request, "name")
  members.log_in(request, login, database, (_, member) => http.json_of(200, view(member)))
}

fn log_out(caller: SignedIn<Text>, request: Request) -> Response {
  members.log_out(request, caller, database)
}

data Passwords is Json { old_password: account.Password, password: account.Password }

fn change_password(caller: SignedIn<Text>, request: Request, sent: Passwords) -> Response {
  members.new_password(request, caller, sent.old_password, sent.password, database, (_, member) => {
    http.json_of(200, view(member))
  })
}

data NewMember is Json { name: Text, password: Text, role: Role }

fn add(admin: Admin, request: Request, new: NewMember) -> Response {
  password = members.hash_password(new.password, database)
  database.write(request, admin, (_, tx) => {
    id = members.add_account(edit tx, new.name, password, database).to_member().id
    members.set_role(edit tx, id, new.role.rank, members.as_staff(admin), database)
    http.json_of(201, view(error.found(tx.members.get(id))))
  })
}

data Team is Json { members: List<MemberView> }

fn list(_: Admin) -> Team { Team { members: database.members().list().items.map(view) } }

// An administrator may change anyone but themselves, which `as_staff` refuses with 403. So one is
// always left: the store checks a change's caller again in that change.
fn permission_over(id: Str, admin: Admin) -> members.Permission {
  if id == admin.id { members.as_staff(admin) } else { members.allowed_by_app() }
}

data Access is Json { role: Role?, disabled: Bool? }

// Accounts are disabled and never deleted, so that every answer keeps its author.
fn change_access(admin: Admin, request: Request, id: Str, wanted: Access) -> Response {
  database.write(request, admin, (state, tx) => {
    permission = permission_over(id, admin)
    if wanted.disabled == true {
      members.disable(edit tx, id, permission, database)
      state.questions.end_any_hold(id)
    }

    if wanted.disabled == false { members.enable(edit tx, id, permission, database) }
    if wanted.role is some(role) {
      members.set_role(edit tx, id, role.rank, permission, database)
    }

    http.json_of(200, view(error.found(tx.members.get(id))))
  })
}

data NewPassword is Json { password: Text }

fn set_password(admin: Admin, request: Request, id: Str, new: NewPassword) -> Response {
  password = members.hash_password(new.password, database)
  database.write(request, admin, (_, tx) => {
    members.set_password(edit tx, id, password, permission_over(id, admin), database)
    http.json_of(200, view(error.found(tx.members.get(id))))
  })
}
