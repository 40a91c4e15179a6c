// These tests run the real server on a simulated network, disk and clock.
import codec
import json
import server/access_test { Customer }
import server/request_search
import server/scenarios { Reply, TestClient, anonymous, as_user }
import server/two_worlds
import ./samples { leaf }
import ./scenes/shop {
  Shop, chest, expect_conflict, jacket, listed, log_in, no, no_hoop, of_placements, open_the_shop,
  puckered, restart_after_power_loss, sign_up, verdict_on, yes,
}

pub fn with_server(scene: fn()) {
  scenarios.run(main, settings: ["OWNER_NAME=olga", "OWNER_PASSWORD=olga password"], scene)
}

// ## Orders that were saved before there were placements

// The last build without placements wrote these files, in README.md's shop with a large hoop too.
const old_data = embed "../test/before_placements/"

// The scene gets the paths of two orders. The first is `chest` in the small hoop, and is ready. The
// second is `back`, which was rejected in the small hoop and then released in the large one.
fn with_old_orders(scene: fn(Shop, Text, Text)) {
  paths = old_data.map(((name, _)) => "data/{name}")
  files = List.filled_by(paths.size, at => (paths[at][..], old_data[at].1))
  scenarios.run(
    main,
    settings: ["OWNER_NAME=nora", "OWNER_PASSWORD=nora password"],
    files: files,
    () => {
      // No password that was saved outside a test works in one, so ann can't sign in, and a new
      // owner does all of the staff's work.
      nora = log_in("nora")
      expect nora.put("/staff/nora", `{"designer":true,"operator":true}`).status() == 200
      [sewn, ready] = listed(nora, "limit=2") else panic("there are two orders")
      scene(Shop { owner: nora, designer: nora, operator: nora, ann: as_user("ann") }, ready, sewn)
    },
  )
}

test "old orders keep their history, and go on from where they were" with scenarios {
  with_old_orders((shop, ready, sewn) => {
    first = shop.owner.get("{sewn}/revisions/1")
    expect first.text_at("hoop") == "small" and first.json_at("colors") == `["#ffffff"]`
    expect first.json_at("checks.hoop") == `{"needed_mm":[138.0,8.0],"limit_mm":[100.0,100.0]}`
    expect first.text_at("trial.status") == "rejected" and first.text_at("trial.note") == "Too wide"
    expect shop.owner.get("{sewn}/revisions/1/design").body.contains("stitch 69.0 4.0")
    expect shop.owner.get(sewn).json_at("production.price") == "105.20"
    expect shop.owner.get(sewn).int_at("production.stitches") == 4

    expect listed(shop.operator, "stage=ready") == [ready]
    expect shop.operator.post("{ready}/revisions/1/production", "").json_at("production.price")
      == "105.15"
  })
}

test "an old order is one placement named `main`, whose trial a jacket's chest keeps"
    with scenarios {
  with_old_orders((shop, order, _) => {
    first = shop.owner.get("{order}/revisions/1")
    expect of_placements(first, "name") == "main"
      and of_placements(first, "trial.note") == "Lies flat"
    expect shop.submit(order, "place main small\n{chest}", no_hoop).json_at("steps_left") == `[]`
    third = shop.submit(order, jacket, no_hoop)
    expect third.json_at("steps_left") == `["customer_approval","trial"]`
    expect of_placements(third, "trial.status") == "approved pending"
    expect third.json_at("placements.0.trial") == first.json_at("trial")

    restart_after_power_loss()
    expect shop.owner.get("{order}/revisions/1").body == first.body
    expect shop.owner.get("{order}/revisions/2").json_at("steps_left") == `[]`
    expect shop.owner.get("{order}/revisions/3").body == third.body
  })
}

test "an old order's trial can be taken back from a revision that kept it" with scenarios {
  with_old_orders((shop, order, _) => {
    expect shop.submit(order, jacket, no_hoop).status() == 201
    rejected = shop.operator.post("{order}/revisions/1/trial", puckered)
    expect of_placements(rejected, "trial.status") == "rejected pending"
  })
}

test "an old order can be moved, and keeps its trial" with scenarios {
  with_old_orders((shop, ready, sewn) => {
    bo = sign_up("bo")
    expect_conflict(shop.move_order(sewn, "bo"), "in_production")
    expect shop.move_order(ready, "bo").text_at("stage") == "needs_customer"
    expect bo.post("{ready}/revisions/1/approval", yes).text_at("trial.note") == "Lies flat"
    expect listed(bo, "stage=ready") == [ready]
  })
}

// ## Every route, as every kind of caller
// These find each route by themselves, including any that's added later.

fn with_open_shop(scene: fn()) {
  with_server(() => {
    _ = open_the_shop()
    scene()
  })
}

// The access test needs each customer's design to be their own. A design has no words, so this puts
// the name in a color.
fn design_for(name: Str) -> Text { leaf.replace("008000", codec.hex(name.bytes[..3])) }

// A customer who has one order in production, and another that's waiting for them.
fn set_up_customer(name: Str) -> Customer {
  passwords =
    json.object().put("old_password", "a first password").put("new_password", "{name} password")
  joined = anonymous().post("/join", "name={name}&password=a+first+password", :form)
  expect as_user(name).with_login(joined).post("/password", passwords.finish()).status() == 200

  shop = Shop {
    owner: log_in("olga"),
    designer: log_in("dee"),
    operator: log_in("otto"),
    ann: log_in("ann"),
  }

  customer = log_in(name)
  (sewn, waiting) = (shop.open_order(name), shop.open_order("olga"))
  expect shop.move_order(waiting, name).status() == 200
  expect shop.submit(sewn, design_for(name)).status() == 201
  placed = "place chest small\n{design_for(name)}place back small\n{design_for(name)}"
  expect shop.submit(waiting, placed, no_hoop).status() == 201
  for route in ["design", "picture"] {
    expect customer.get("{waiting}/revisions/1/{route}?placement=back").status() == 200
  }

  expect customer.post("{sewn}/revisions/1/approval", yes).status() == 200
  expect shop.operator.post("{sewn}/revisions/1/trial", verdict_on("main")).status() == 200
  expect shop.operator.post("{sewn}/revisions/1/production", "").status() == 200

  spare = log_in(name)
  Customer {
    people: [customer],
    staff: [shop.owner, shop.designer, shop.operator],
    staff_only: [
      "/hoops/*",
      "/fabrics/*",
      "/prices",
      "/staff/*",
      "POST /orders",
      "PUT /orders/:id/customer",
      "POST /orders/:id/revisions",
      "/orders/:id/revisions/:number/trial",
      "/orders/:id/revisions/:number/production",
    ],
    leavers: [(spare, spare.new_request("POST", "/logout", ""))],
  }
}

test "each route keeps customers apart" with scenarios {
  set_time_limit(5m)
  access_test.run(with_open_shop, set_up_customer, [:shared("/catalog")])
}

test "no sequence of requests breaks a rule" (seed: request_search.Seed) with scenarios {
  set_time_limit(5m)
  request_search.run(with_open_shop, seed, set_up_customer)
}

// ## What another customer can learn
// These play a scene with and without a secret, and compare every reply to Bo and to a stranger.

test "Bo can't tell that Ann has an order, or how far it has got" with scenarios {
  set_time_limit(5m)
  two_worlds.run(with_server, worlds => {
    (shop, bo) = (open_the_shop(), sign_up("bo"))
    earlier = shop.open_order("bo")
    _ = worlds.secretly(owner: shop.ann, outsiders: [bo, anonymous()], () => {
      order = shop.ready_order()
      expect shop.submit(order, leaf).status() == 201
      shop.operator.post("{order}/revisions/2/production", "")
    })

    // Bo's orders lie on both sides of Ann's, and have the same design.
    for order in [earlier, shop.open_order("bo")] {
      expect shop.submit(order, leaf).status() == 201
    }

    worlds.also_get(["/orders?limit=1", "/orders?stage=in_production"])
  })
}

test "Bo can't tell whether Ann approved or rejected" with scenarios {
  set_time_limit(5m)
  two_worlds.run(with_server, worlds => {
    (shop, bo) = (open_the_shop(), sign_up("bo"))
    order = shop.open_order("ann")
    expect shop.submit(order, leaf).status() == 201
    approval = "{order}/revisions/1/approval"
    _ = worlds.secretly_either(
      owner: shop.ann,
      outsiders: [bo, anonymous()],
      () => shop.ann.post(approval, yes),
      () => shop.ann.post(approval, no),
    )

    for answer in [yes, no] { expect bo.post(approval, answer).status() == 404 }
    expect bo.post("{order}/revisions/1/production", `{}`).status() == 403
  })
}

test "once an order is Bo's, he can't tell who gave a verdict before him, or what they wrote"
    with scenarios {
  set_time_limit(5m)
  is_approved = each(true, false)
  two_worlds.run(with_server, worlds => {
    (shop, bo, cy) = (open_the_shop(), sign_up("bo"), sign_up("cy"))
    order = shop.open_order("dee")
    expect shop.submit(order, leaf).status() == 201
    _ = worlds.secretly_either(
      owner: shop.designer,
      outsiders: [bo, anonymous()],
      () => shop.pass_through(order, shop.ann, is_approved, "Ship to 4 Elm St"),
      () => shop.pass_through(order, cy, is_approved, "Call 555-0100"),
    )

    expect bo.post("{order}/revisions/2/production", `{}`).status() == 403
    worlds.also_get(["{order}/revisions/1", "{order}/revisions/2"])
  })
}

// Gives the order to the customer for a verdict, submits it again, and then moves it to Bo.
fn Shop.pass_through(
  self,
  order: Str,
  customer: TestClient,
  is_approved: Bool,
  note: Str,
) -> Reply {
  expect @move_order(order, customer.name).status() == 200
  answer = json.object().put("approved", is_approved).put("note", note).finish()
  expect customer.post("{order}/revisions/1/approval", answer).status() == 200
  expect @submit(order, leaf).status() == 201
  @move_order(order, "bo")
}
