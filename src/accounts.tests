import server/scenarios { anonymous }
import ./scenes { hire, sign_up, new_session, open_shift, appoint, with_server }

with scenarios

test "a newcomer can't ride until the admin gives them the role" {
  with_server(() => {
    asep = sign_up("asep")
    expect asep.get("/me").text_at("role") == "newcomer"
    expect open_shift(asep, 100_000).status() == 403
    appoint(asep, "rider")
    expect open_shift(asep, 100_000).status() == 201
  })
}

test "only the admin lists members and gives roles" {
  with_server(() => {
    citra = hire("citra", "cashier")
    id = sign_up("asep").get("/me").text_at("id")
    expect citra.get("/members").status() == 403
    expect citra.put("/members/{id}/role", `{"role":"rider"}`).status() == 403

    admin = new_session("admin")
    first = admin.get("/members?limit=2")
    expect first.int_at("members.size") == 2
    expect admin.get("/members?from={first.text_at("next")}").int_at("members.size") == 1
    expect admin.put("/members/nobody/role", `{"role":"rider"}`).status() == 404
  })
}

test "a new password ends the session on a lost phone" {
  with_server(() => {
    lost_phone = sign_up("asep")
    change = `{"old_password":"asep password","new_password":"another password"}`
    expect new_session("asep").post("/password", change).status() == 200
    expect lost_phone.get("/me").status() == 401
  })
}

test "joining and logging in name the role" {
  with_server(() => {
    login = `{"name":"asep","password":"asep password"}`
    for path in ["/join", "/login"] {
      expect anonymous().post(path, login).text_at("role") == "newcomer"
    }
  })
}
