// What another customer can learn.
// These play a scene with and without a secret, and compare every reply to Bo and to a stranger.
import json
import server/scenarios { Reply, TestClient, anonymous }
import server/two_worlds
import ../main { with_server }
import ../samples { leaf }
import ./shop { Shop, no, open_the_shop, sign_up, yes }

with scenarios

test "Bo can't tell that Ann has an order, or how far it has got" {
  set_time_limit(5m)
  two_worlds.run(with_server, worlds => {
    (shop, bo) = (open_the_shop(), sign_up("bo"))
    earlier = shop.open_order("bo")
    _ = worlds.secretly(owner: shop.ann, outsiders: [bo, anonymous()], () => {
      order = shop.ready_order()
      expect shop.submit(order, leaf).status() == 201
      shop.operator.post("{order}/revisions/2/production", "")
    })

    // Bo's orders lie on both sides of Ann's, and have the same design.
    for order in [earlier, shop.open_order("bo")] {
      expect shop.submit(order, leaf).status() == 201
    }

    worlds.also_get(["/orders?limit=1", "/orders?stage=in_production"])
  })
}

test "Bo can't tell whether Ann approved or rejected" {
  set_time_limit(5m)
  two_worlds.run(with_server, worlds => {
    (shop, bo) = (open_the_shop(), sign_up("bo"))
    order = shop.open_order("ann")
    expect shop.submit(order, leaf).status() == 201
    approval = "{order}/revisions/1/approval"
    _ = worlds.secretly_either(
      owner: shop.ann,
      outsiders: [bo, anonymous()],
      () => shop.ann.post(approval, yes),
      () => shop.ann.post(approval, no),
    )

    for answer in [yes, no] { expect bo.post(approval, answer).status() == 404 }
    expect bo.post("{order}/revisions/1/production", `{}`).status() == 403
  })
}

test "once an order is Bo's, he can't tell who gave a verdict before him, or what they wrote" {
  set_time_limit(5m)
  is_approved = each(true, false)
  two_worlds.run(with_server, worlds => {
    (shop, bo, cy) = (open_the_shop(), sign_up("bo"), sign_up("cy"))
    order = shop.open_order("dee")
    expect shop.submit(order, leaf).status() == 201
    _ = worlds.secretly_either(
      owner: shop.designer,
      outsiders: [bo, anonymous()],
      () => shop.pass_through(order, shop.ann, is_approved, "Ship to 4 Elm St"),
      () => shop.pass_through(order, cy, is_approved, "Call 555-0100"),
    )

    expect bo.post("{order}/revisions/2/production", `{}`).status() == 403
    worlds.also_get(["{order}/revisions/1", "{order}/revisions/2"])
  })
}

// Gives the order to the customer for a verdict, submits it again, and then transfers it to Bo.
fn Shop.pass_through(
  self,
  order: Str,
  customer: TestClient,
  is_approved: Bool,
  note: Str,
) -> Reply {
  expect @transfer(order, customer.name).status() == 200
  answer = json.object().put("approved", is_approved).put("note", note).finish()
  expect customer.post("{order}/revisions/1/approval", answer).status() == 200
  expect @submit(order, leaf).status() == 201
  @transfer(order, "bo")
}
