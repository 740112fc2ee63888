// Accounts and their roles. Anyone may join, but can't work until the admin gives them a role.
// Accounts aren't deleted, since the books refer to them.
import error
import json { Json }
import server/account
import server/http { Anyone, NoLimit, Request, Response }
import server/members
import server/verbs { Verbs }
import ./access { Admin, Member, Role }
import ./inputs { NoInput, OnlyBody, OnlyQuery }
import ./paging { Paging }
import ./state { database }

pub fn add_routes(edit router: http.Router<Text>) {
  router.read("GET /me", show_me)
  router.write("POST /logout", log_out)
  router.read("GET /members", list)
  router.write("PUT /members/:id/role", set_role)

  // These hash a password, so they get a longer time limit.
  router.with(members.slow, group => {
    group.write("POST /join", join)
    group.write("POST /login", log_in)
    group.write("POST /password", change_password)
  })
}

// server/members limits the rate of these two itself.
fn join(_: Anyone<NoLimit>, request: Request) -> Response {
  members.sign_up_and_log_in(request, members.login_in(request, "name"), database, (_, member) => {
    http.json_of(201, view(member.to_member()))
  })
}

fn log_in(_: Anyone<NoLimit>, request: Request) -> Response {
  members.log_in(
    request,
    members.login_in(request, "name"),
    database,
    (_, member) => http.json_of(200, view(member)),
  )
}

fn log_out(caller: Member, request: Request) -> Response {
  members.log_out(request, caller, database)
}

data MemberView is Json { id: Text, name: Text, role: Role }

fn view(member: members.Member) -> MemberView {
  MemberView { id: member.id, name: member.name, role: access.role_of_rank(member.role) }
}

fn show_me(caller: Member, _: NoInput) -> MemberView {
  view(error.found(database.members().get(caller.id)))
}

data PasswordChange is Json { old_password: account.Password, new_password: account.Password }

// This ends the member's other sessions, such as the one on a stolen phone.
fn change_password(caller: Member, request: Request, change: PasswordChange) -> Response {
  members.new_password(
    request,
    caller,
    change.old_password,
    change.new_password,
    database,
    (_, member) => { http.json_of(200, view(member)) },
  )
}

data MemberList { members: List<MemberView>, next: Text? }
MemberList is Json { writes_null = true }

fn list(_: Admin, wanted: Paging, _: OnlyQuery<Paging>) -> MemberList {
  page = database.members().list(wanted.from, wanted.limit)
  MemberList { members: page.items.map(member => view(member)), next: page.next }
}

data NewRole is Json { role: Role }

fn set_role(admin: Admin, request: Request, id: Str, new: NewRole, _: OnlyBody) -> Response {
  database.write(request, admin, (_, tx) => {
    members.set_role(edit tx, id, new.role.rank, members.as_staff(admin), database)
    http.json_of(200, view(error.found(tx.members.get(id))))
  })
}
