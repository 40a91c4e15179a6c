// These tests run the real server on a simulated network, disk and clock.
import json
import server/scenarios { TestClient, anonymous, as_user }
import ./samples

fn with_server(scene: fn()) {
  scenarios.run(main, settings: ["OWNER_NAME=olga", "OWNER_PASSWORD=olga password"], scene)
}

fn sign_up(name: Str) -> TestClient {
  as_user(name).with_login(anonymous().post("/join", "name={name}&password={name}+password", :form))
}

fn log_in(name: Str) -> TestClient {
  as_user(name)
    .with_login(anonymous().post("/login", "name={name}&password={name}+password", :form))
}

const small_hoop = `{"width_mm":100,"height_mm":60}`
const as_designer = `{"designer":true,"operator":false}`
const as_operator = `{"designer":false,"operator":true}`
const dismissed = `{"designer":false,"operator":false}`

// Enters the sample catalog, and returns the owner.
fn stock_the_shop() -> TestClient {
  owner = log_in("olga")
  expect owner.put("/hoops/small", small_hoop).status() == 200
  expect owner.put("/fabrics/denim", json.encode(samples.fabric)).status() == 200
  expect owner.put("/prices", json.encode(samples.prices)).status() == 200
  owner
}

// ## The catalog

test "only the owner adds a hoop, and it has to have a size" with scenarios {
  with_server(() => {
    owner = log_in("olga")
    expect owner.put("/hoops/small", small_hoop).status() == 200
    expect owner.put("/hoops/small", `{"width_mm":0,"height_mm":60}`).status() == 400
    expect owner.put("/hoops/small", `{"width_mm":99.95,"height_mm":60}`).status() == 400
    expect sign_up("ann").put("/hoops/small", small_hoop).status() == 403
    expect anonymous().put("/hoops/small", small_hoop).status() == 401
  })
}

test "the catalog shows what the owner has entered and not removed" with scenarios {
  with_server(() => {
    ann = sign_up("ann")
    expect ann.get("/catalog").body == `{"hoops":{},"fabrics":{},"prices":null}`

    owner = stock_the_shop()
    catalog = ann.get("/catalog")
    expect catalog.json_at("hoops.small") == json.encode(samples.hoop)
    expect catalog.json_at("fabrics.denim") == json.encode(samples.fabric)
    expect catalog.json_at("prices") == json.encode(samples.prices)

    for path in ["/hoops/small", "/fabrics/denim"] {
      expect ann.delete(path).status() == 403
      expect owner.delete(path).status() == 204
      expect owner.delete(path).status() == 404
    }

    expect ann.get("/catalog").body.starts_with(`{"hoops":{},"fabrics":{},`)
  })
}

// ## Staff

test "the owner appoints and dismisses staff" with scenarios {
  with_server(() => {
    (owner, dee) = (log_in("olga"), sign_up("dee"))
    expect dee.put("/staff/dee", as_designer).status() == 403
    expect owner.put("/staff/nobody", as_designer).status() == 404
    expect owner.put("/staff/dee", `{"designer":true}`).status() == 400

    for duties in [as_designer, as_operator] {
      expect owner.put("/staff/dee", duties).status() == 200
      expect owner.get("/staff").json_at("dee") == duties
    }

    expect dee.get("/staff").status() == 403
    expect owner.put("/staff/dee", dismissed).status() == 200
    expect owner.get("/staff").body == `{}`
  })
}
