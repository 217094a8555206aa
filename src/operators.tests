import server/scenarios { anonymous, kill, start }
import ./scenes { log_in, with_server }

test "an admin adds an operator once, and it outlasts a crash" with scenarios {
  with_server(() => {
    admin = log_in("root")
    north = `{"code":"NORTH","name":"North Sea Air"}`
    expect anonymous().post("/operators", north).status() == 401
    expect admin.post("/operators", `{"code":"north","name":"North"}`).status() == 400
    expect admin.post("/operators", north).status() == 201

    kill()
    start([])
    expect admin.post("/operators", north).status() == 409
    expect admin.get("/operators").json_at("items.0") == north
  })
}
