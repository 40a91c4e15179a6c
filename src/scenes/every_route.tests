// Every route, as every kind of caller.
// These find each route by themselves, including any that's added later.
import codec
import json
import server/access_test { Customer }
import server/request_search
import server/scenarios { anonymous, as_user }
import ../main { with_server }
import ../samples { leaf }
import ./shop { Shop, log_in, no_hoop, open_the_shop, verdict_on, yes }

with scenarios

fn with_open_shop(scene: fn()) {
  with_server(() => {
    _ = open_the_shop()
    scene()
  })
}

// The access test needs each customer's design to be their own. A design has no words, so this puts
// the name in a color.
fn design_for(name: Str) -> Text { leaf.replace("008000", codec.hex(name.bytes[..3])) }

// A customer who has one order in production, and another that's waiting for them.
fn set_up_customer(name: Str) -> Customer {
  passwords =
    json.object().put("old_password", "a first password").put("new_password", "{name} password")
  joined = anonymous().post("/join", "name={name}&password=a+first+password", :form)
  expect as_user(name).with_login(joined).post("/password", passwords.finish()).status() == 200

  shop = Shop {
    owner: log_in("olga"),
    designer: log_in("dee"),
    operator: log_in("otto"),
    ann: log_in("ann"),
  }

  customer = log_in(name)
  (sewn, waiting) = (shop.open_order(name), shop.open_order("olga"))
  expect shop.transfer(waiting, name).status() == 200
  expect shop.submit(sewn, design_for(name)).status() == 201
  placed = "place chest small\n{design_for(name)}place back small\n{design_for(name)}"
  expect shop.submit(waiting, placed, no_hoop).status() == 201
  for route in ["design", "picture"] {
    expect customer.get("{waiting}/revisions/1/{route}?placement=back").status() == 200
  }

  expect customer.post("{sewn}/revisions/1/approval", yes).status() == 200
  expect shop.operator.post("{sewn}/revisions/1/trial", verdict_on("main")).status() == 200
  expect shop.operator.post("{sewn}/revisions/1/production", "").status() == 200

  spare = log_in(name)
  Customer {
    people: [customer],
    staff: [shop.owner, shop.designer, shop.operator],
    staff_only: [
      "/hoops/*",
      "/fabrics/*",
      "/prices",
      "/staff/*",
      "POST /orders",
      "PUT /orders/:id/customer",
      "POST /orders/:id/revisions",
      "/orders/:id/revisions/:number/trial",
      "/orders/:id/revisions/:number/production",
    ],
    leavers: [(spare, spare.new_request("POST", "/logout", ""))],
  }
}

test "each route keeps customers apart" {
  set_time_limit(5m)
  access_test.run(with_open_shop, set_up_customer, [:shared("/catalog")])
}

test "no sequence of requests breaks a rule" (seed: request_search.Seed) {
  set_time_limit(5m)
  request_search.run(with_open_shop, seed, set_up_customer)
}
