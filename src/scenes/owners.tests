// A second owner, dismissing one, and what OWNER_NAME does at a start.
import json
import tasks
import server/scenarios { TestClient, anonymous, checkpoint, start, wait }
import ../main { with_server }
import ../samples
import ./shop {
  as_designer, as_operator, chest, dismissed, expect_conflict, expect_refused_start, listed, log_in,
  open_the_shop, restart_with_owner, yes,
}

with scenarios

const free_prices = `{"per_order":0,"per_garment":0,"per_thousand_stitches":0}`

fn expect_no_power(client: TestClient, anns_order: Str) {
  expect client.get(anns_order).status() == 404 and client.get("/orders").json_at("orders") == "[]"
  expect client.put("/prices", free_prices).status() == 403
  expect client.get("/staff").status() == 403
  expect client.post("/orders", `{"customer":"ann","title":"Caps"}`).status() == 403
}

test "an owner whom another dismisses is a customer for good" {
  with_server(() => {
    shop = open_the_shop()
    (olga, order) = (shop.owner, shop.open_order())
    expect olga.put("/staff/olga", as_designer).status() == 200
    restart_with_owner("olive")
    olive = log_in("olive")
    expect olive.put("/staff/olive", dismissed).status() == 200
    expect olive.get("/staff").status() == 200

    expect olive.put("/staff/olga", dismissed).status() == 200
    for client in [olga, log_in("olga")] { expect_no_power(client, order) }
    restart_with_owner("olive")
    for client in [olga, log_in("olga")] { expect_no_power(client, order) }
  })
}

test "the owner whom OWNER_NAME names can't be dismissed by another" {
  with_server(() => {
    olga = log_in("olga")
    start(["OWNER_NAME={each("olive", "Olive")}", "OWNER_PASSWORD=olive password"])
    olive = log_in("olive")
    expect olga.put("/staff/olive", as_operator).status() == 200
    before = olive.get("/staff").body
    for name in ["olive", "OLIVE"] {
      expect_conflict(olga.put("/staff/{name}", dismissed), "named_owner")
    }

    expect olive.get("/staff").body == before
  })
}

test "the server doesn't start if OWNER_NAME names someone who isn't an owner" {
  with_server(() => {
    shop = open_the_shop()
    _ = shop.ready_order(chest)
    before = (shop.owner.get("/orders").body, shop.owner.get("/staff").body)
    expect_refused_start(each("dee", "Dee", "ann"))

    restart_with_owner("olga")
    expect (shop.owner.get("/orders").body, shop.owner.get("/staff").body) == before
    for name in ["dee", "ann"] { expect log_in(name).get("/staff").status() == 403 }
  })
}

test "a restart doesn't bring back a dismissed owner" {
  with_server(() => {
    order = open_the_shop().open_order()
    restart_with_owner("olive")
    expect log_in("olive").put("/staff/olga", dismissed).status() == 200
    expect_refused_start("olga")

    restart_with_owner("olive")
    expect_no_power(log_in("olga"), order)
  })
}

test "a dismissed owner gets nothing from a retry, or from a write that was under way" {
  with_server(() => {
    shop = open_the_shop()
    expect shop.owner.put("/staff/olga", as_designer).status() == 200
    (keyed, caps) =
      (shop.owner.with_header("idempotency-key", "k"), `{"customer":"ann","title":"Caps"}`)
    expect keyed.post("/orders", caps).status() == 201
    restart_with_owner("olive")
    olive = log_in("olive")

    // If the body took more than a few seconds, the library has her send it again.
    (delay, refusal) = each((1s, 403), (10s, 503))
    slow = shop.owner.with_slow_body(delay)
    statuses = tasks.map_index(2, i => {
      if i == 0 { return slow.put("/prices", free_prices).status() }
      wait(100ms)
      olive.put("/staff/olga", dismissed).status()
    })

    expect statuses == [refusal, 200]
    expect olive.get("/catalog").json_at("prices") == json.encode(samples.prices)
    expect_conflict(keyed.post("/orders", caps), "role_lowered")
  })
}

test "a dismissed owner keeps her own order, and can be given another and a duty" {
  with_server(() => {
    shop = open_the_shop()
    (olga, hers, anns) = (shop.owner, shop.open_order("olga"), shop.open_order("ann"))
    expect shop.submit(hers, chest).status() == 201
    restart_with_owner("olive")
    olive = log_in("olive")
    expect olive.put("/staff/olga", as_designer).status() == 200
    expect olga.get("/staff").status() == 200
    expect shop.transfer(anns, "olga").status() == 400

    expect olive.put("/staff/olga", dismissed).status() == 200
    expect listed(olga, "limit=50") == [hers]
    expect olga.post("{hers}/revisions/1/approval", yes).status() == 200
    expect shop.transfer(anns, "olga").status() == 200

    expect olive.put("/staff/olga", as_designer).status() == 200
    expect olga.post("/orders", `{"customer":"ann","title":"Caps"}`).status() == 201
    expect olga.get("/staff").status() == 403
  })
}

test "a shop starts without a new owner whose password can't be used, and warns" {
  with_server(() => {
    olga = open_the_shop().owner
    since = checkpoint()
    start(["OWNER_NAME=pia", "OWNER_PASSWORD=short"])
    warnings = since.log_lines().filter(line => line.contains("WARNING"))
    expect warnings.any(line => line.contains("OWNER_PASSWORD"))
    expect anonymous().post("/login", `{"name":"pia","password":"short"}`).status() == 401
    expect olga.get("/staff").status() == 200

    restart_with_owner("pia")
    expect log_in("pia").get("/staff").status() == 200
  })
}
