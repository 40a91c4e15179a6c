// These tests run the real server on a simulated network, disk and clock.
import server/scenarios { TestClient, anonymous, as_user }

fn with_server(scene: fn()) {
  scenarios.run(main, settings: ["OWNER_NAME=olga", "OWNER_PASSWORD=olga password"], scene)
}

fn sign_up(name: Str) -> TestClient {
  as_user(name).with_login(anonymous().post("/join", "name={name}&password={name}+password", :form))
}

fn log_in(name: Str) -> TestClient {
  as_user(name)
    .with_login(anonymous().post("/login", "name={name}&password={name}+password", :form))
}

const small_hoop = `{"width_mm":100,"height_mm":60}`

// ## The catalog

test "only the owner adds a hoop, and it has to have a size" with scenarios {
  with_server(() => {
    owner = log_in("olga")
    expect owner.put("/hoops/small", small_hoop).status() == 200
    expect owner.put("/hoops/small", `{"width_mm":0,"height_mm":60}`).status() == 400
    expect owner.put("/hoops/small", `{"width_mm":99.95,"height_mm":60}`).status() == 400
    expect sign_up("ann").put("/hoops/small", small_hoop).status() == 403
    expect anonymous().put("/hoops/small", small_hoop).status() == 401
  })
}
