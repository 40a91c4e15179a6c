// Opening an order, and who sees it.
import server/scenarios
import ../main { with_server }
import ../samples { leaf }
import ./shop { dismissed, open_the_shop, sign_up }

with scenarios

test "a designer opens an order for someone who has an account" {
  with_server(() => {
    shop = open_the_shop()
    jackets = `{"customer":"Ann","title":"Jackets"}`
    for other in [shop.ann, shop.operator, shop.owner] {
      expect other.post("/orders", jackets).status() == 403
    }

    expect shop.designer.post("/orders", `{"customer":"bo","title":"Caps"}`).status() == 400
    opened = shop.designer.post("/orders", jackets)
    expect opened.status() == 201 and opened.text_at("customer") == "ann"
    expect opened.text_at("title") == "Jackets" and opened.text_at("stage") == "needs_design"
    expect opened.text_at("opened_at").starts_with("2027-03-01T09:")
    expect shop.ann.get("/orders/{opened.text_at("id")}").body == opened.body
  })
}

test "customers see their own orders, and staff see all until they're dismissed" {
  with_server(() => {
    (shop, bo) = (open_the_shop(), sign_up("bo"))
    anns = shop.open_order("ann")
    _ = shop.open_order("bo")
    expect bo.get(anns).status() == 404
    expect bo.get("/orders").int_at("orders.size") == 1

    for staff in [shop.owner, shop.designer, shop.operator] {
      first = staff.get("/orders?limit=1")
      expect first.text_at("orders.0.customer") == "bo"
      expect staff.get("/orders?from={first.text_at("next")}").text_at("orders.0.customer") == "ann"
    }

    expect shop.owner.put("/staff/dee", dismissed).status() == 200
    expect shop.designer.get(anns).status() == 404
    expect shop.designer.get("/orders").int_at("orders.size") == 0
  })
}

test "someone who is dismissed can't see an order by repeating an old request" {
  with_server(() => {
    shop = open_the_shop()
    order = shop.ready_order()
    (keyed, path) =
      (shop.operator.with_header("idempotency-key", "k"), "{order}/revisions/1/production")
    expect keyed.post(path, "").text_at("title") == "Jackets for ann"
    expect keyed.post(path, "").text_at("title") == "Jackets for ann"

    expect shop.owner.put("/staff/otto", dismissed).status() == 200
    repeat = keyed.post(path, "")
    expect repeat.status() == 409 and not repeat.contains("Jackets")
  })
}

test "orders can be listed by the step that they wait for" {
  with_server(() => {
    shop = open_the_shop()
    _ = sign_up("bo")
    (ready, anns, bos) = (shop.ready_order(), shop.open_order("ann"), shop.open_order("bo"))
    for order in [anns, bos] { expect shop.submit(order, leaf).status() == 201 }

    expect shop.designer.get("/orders?stage=needs_design").int_at("orders.size") == 0
    expect shop.designer.get("/orders?stage=needs_customer").int_at("orders.size") == 2
    expect shop.ann.get("/orders?stage=needs_customer").json_at("orders")
      == "[{shop.ann.get(anns).body}]"
    expect shop.operator.get("/orders?stage=ready").json_at("orders")
      == "[{shop.ann.get(ready).body}]"
    expect shop.operator.get("/orders?stage=done").status() == 400
  })
}
