// These tests run the real server on a simulated network, disk and clock.
import json
import server/scenarios { TestClient, anonymous, as_user }
import ./samples

fn with_server(scene: fn()) {
  scenarios.run(main, settings: ["OWNER_NAME=olga", "OWNER_PASSWORD=olga password"], scene)
}

fn sign_up(name: Str) -> TestClient {
  as_user(name).with_login(anonymous().post("/join", "name={name}&password={name}+password", :form))
}

fn log_in(name: Str) -> TestClient {
  as_user(name)
    .with_login(anonymous().post("/login", "name={name}&password={name}+password", :form))
}

const small_hoop = `{"width_mm":100,"height_mm":60}`
const as_designer = `{"designer":true,"operator":false}`
const as_operator = `{"designer":false,"operator":true}`
const dismissed = `{"designer":false,"operator":false}`

// Enters the sample catalog, and returns the owner.
fn stock_the_shop() -> TestClient {
  owner = log_in("olga")
  expect owner.put("/hoops/small", small_hoop).status() == 200
  expect owner.put("/fabrics/denim", json.encode(samples.fabric)).status() == 200
  expect owner.put("/prices", json.encode(samples.prices)).status() == 200
  owner
}

data Shop { owner: TestClient, designer: TestClient, operator: TestClient, ann: TestClient }

fn open_the_shop() -> Shop {
  shop = Shop {
    owner: stock_the_shop(),
    designer: sign_up("dee"),
    operator: sign_up("otto"),
    ann: sign_up("ann"),
  }

  expect shop.owner.put("/staff/dee", as_designer).status() == 200
  expect shop.owner.put("/staff/otto", as_operator).status() == 200
  shop
}

// Returns the order's path.
fn Shop.open_order(self, customer: Str = "ann") -> Text {
  body = json.object().put("customer", customer).put("title", "Jackets for {customer}").finish()
  "/orders/{@designer.post("/orders", body).text_at("id")}"
}

// ## The catalog

test "only the owner adds a hoop, and it has to have a size" with scenarios {
  with_server(() => {
    owner = log_in("olga")
    expect owner.put("/hoops/small", small_hoop).status() == 200
    expect owner.put("/hoops/small", `{"width_mm":0,"height_mm":60}`).status() == 400
    expect owner.put("/hoops/small", `{"width_mm":99.95,"height_mm":60}`).status() == 400
    expect sign_up("ann").put("/hoops/small", small_hoop).status() == 403
    expect anonymous().put("/hoops/small", small_hoop).status() == 401
  })
}

test "the catalog shows what the owner has entered and not removed" with scenarios {
  with_server(() => {
    ann = sign_up("ann")
    expect ann.get("/catalog").body == `{"hoops":{},"fabrics":{},"prices":null}`

    owner = stock_the_shop()
    catalog = ann.get("/catalog")
    expect catalog.json_at("hoops.small") == json.encode(samples.hoop)
    expect catalog.json_at("fabrics.denim") == json.encode(samples.fabric)
    expect catalog.json_at("prices") == json.encode(samples.prices)

    for path in ["/hoops/small", "/fabrics/denim"] {
      expect ann.delete(path).status() == 403
      expect owner.delete(path).status() == 204
      expect owner.delete(path).status() == 404
    }

    expect ann.get("/catalog").body.starts_with(`{"hoops":{},"fabrics":{},`)
  })
}

// ## Staff

test "the owner appoints and dismisses staff" with scenarios {
  with_server(() => {
    (owner, dee) = (log_in("olga"), sign_up("dee"))
    expect dee.put("/staff/dee", as_designer).status() == 403
    expect owner.put("/staff/nobody", as_designer).status() == 404
    expect owner.put("/staff/dee", `{"designer":true}`).status() == 400

    for duties in [as_designer, as_operator] {
      expect owner.put("/staff/dee", duties).status() == 200
      expect owner.get("/staff").json_at("dee") == duties
    }

    expect dee.get("/staff").status() == 403
    expect owner.put("/staff/dee", dismissed).status() == 200
    expect owner.get("/staff").body == `{}`
  })
}

// ## Orders

test "a designer opens an order for someone who has an account" with scenarios {
  with_server(() => {
    shop = open_the_shop()
    jackets = `{"customer":"Ann","title":"Jackets"}`
    for other in [shop.ann, shop.operator, shop.owner] {
      expect other.post("/orders", jackets).status() == 403
    }

    expect shop.designer.post("/orders", `{"customer":"bo","title":"Caps"}`).status() == 400
    opened = shop.designer.post("/orders", jackets)
    expect opened.status() == 201 and opened.text_at("customer") == "ann"
    expect shop.ann.get("/orders/{opened.text_at("id")}").body == opened.body
  })
}

test "customers see their own orders, and staff see all until they're dismissed" with scenarios {
  with_server(() => {
    (shop, bo) = (open_the_shop(), sign_up("bo"))
    anns = shop.open_order("ann")
    _ = shop.open_order("bo")
    expect bo.get(anns).status() == 404
    expect bo.get("/orders").int_at("orders.size") == 1

    for staff in [shop.owner, shop.designer, shop.operator] {
      first = staff.get("/orders?limit=1")
      expect first.text_at("orders.0.customer") == "bo"
      expect staff.get("/orders?from={first.text_at("next")}").text_at("orders.0.customer") == "ann"
    }

    expect shop.owner.put("/staff/dee", dismissed).status() == 200
    expect shop.designer.get(anns).status() == 404
    expect shop.designer.get("/orders").int_at("orders.size") == 0
  })
}
