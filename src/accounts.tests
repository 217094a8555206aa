import server/scenarios { anonymous, as_user }
import ./scenes { add_account, add_operator, hire, with_server }

test "only an admin adds accounts, and only an operator's names an operator" with scenarios {
  with_server(() => {
    (admin, chief, north) =
      (scenes.log_in("root"), hire("cho", :chief_engineer), add_operator("north"))
    for client in [chief, north] {
      body = `{"name":"eve","password":"eve password","role":"engineer"}`
      expect client.post("/accounts", body).status() == 403
    }

    for role in [`"operator"`, `"operator","operator":"NOBODY"`, `"engineer","operator":"NORTH"`] {
      body = `{"name":"eve","password":"eve password","role":` + role + "}"
      expect admin.post("/accounts", body).status() == 400
    }

    accounts = admin.get("/accounts")
    expect accounts.int_at("items.size") == 3 and accounts.contains(`"operator":"NORTH"`)
    expect chief.get("/operators").status() == 200 and north.get("/operators").status() == 403
  })
}

test "a new password replaces the one that the admin chose" with scenarios {
  with_server(() => {
    eve = hire("eve", :engineer)
    changed = eve.post("/password", `{"old_password":"eve password","password":"only eve knows"}`)
    expect as_user("eve").with_login(changed).get("/operators").status() == 200
    expect eve.get("/operators").status() == 401
    expect anonymous().post("/login", "name=eve&password=eve+password", :form).status() == 401
  })
}

test "logging out ends just that session" with scenarios {
  scenes.with_published([], (_, first) => {
    second = scenes.log_in("north")
    expect first.post("/logout", "").status() == 204
    expect first.get("/units/7").status() == 401
    expect second.get("/units/7").status() == 200
  })
}

test "a disabled account is shut out, but the last admin can't be" with scenarios {
  with_server(() => {
    id = add_account("ada", :admin)
    (root, ada) = (scenes.log_in("root"), scenes.log_in("ada"))
    expect ada.post("/accounts/{id}/disable", "").status() == 409
    expect root.post("/accounts/{id}/disable", "").status() == 204
    expect ada.get("/accounts").status() == 401
    expect root.post("/accounts/nobody/disable", "").status() == 404
  })
}
