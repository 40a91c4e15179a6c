// What the scenes in this folder share. A scene runs the real server, and each of the other files
// has one subject's. A helper that only one subject needs is in that subject's file.
import json
import server/scenarios {
  Reply, TestClient, anonymous, as_user, becomes_true, power_loss, send_sigterm, start,
  start_command,
}
import ../catalog { Fabric }
import ../samples { leaf }

// ## The server and its accounts

pub fn restart_with_owner(name: Str) {
  start(["OWNER_NAME={name}", "OWNER_PASSWORD={name} password"])
}

// Stops the server, and expects that it won't start under this name.
pub fn expect_refused_start(name: Str) {
  send_sigterm()
  server = start_command("OWNER_NAME={name} OWNER_PASSWORD=anothers-password")
  expect becomes_true(10s, () => server.exit_code() is not none)
  expect server.exit_code() == 2 and server.stdout().is_empty()
  expect server.stderr().contains("OWNER_NAME: it needs another name")
}

pub fn restart_after_power_loss() {
  power_loss()
  start([])
}

pub fn sign_up(name: Str) -> TestClient {
  as_user(name).with_login(anonymous().post("/join", "name={name}&password={name}+password", :form))
}

pub fn log_in(name: Str) -> TestClient {
  as_user(name)
    .with_login(anonymous().post("/login", "name={name}&password={name}+password", :form))
}

// ## The shop

pub const as_designer = `{"designer":true,"operator":false}`
pub const as_operator = `{"designer":false,"operator":true}`
pub const dismissed = `{"designer":false,"operator":false}`

pub const denim = Fabric {
  max_design_mm: 300,
  max_stitch_mm: 7,
  max_stitches_per_patch: 20,
  max_sewing_minutes: 90,
  stitches_per_minute: 750,
}

// Each of these is signed in. `ann` is ann's own account, whoever has the order.
pub data Shop { owner: TestClient, designer: TestClient, operator: TestClient, ann: TestClient }

// The shop in README.md, whose hoop `small` is 100 by 100, with a hoop `large` of 200 by 200 too.
pub fn open_the_shop(has_large_hoop: Bool = true) -> Shop {
  shop = Shop {
    owner: log_in("olga"),
    designer: sign_up("dee"),
    operator: sign_up("otto"),
    ann: sign_up("ann"),
  }

  expect shop.owner.put("/staff/dee", as_designer).status() == 200
  expect shop.owner.put("/staff/otto", as_operator).status() == 200
  shop.set_square_hoop("small", 100)
  if has_large_hoop { shop.set_square_hoop("large", 200) }
  shop.set_fabric("denim", denim)
  expect shop.owner.put("/prices", json.encode(samples.prices)).status() == 200
  shop
}

pub fn Shop.set_square_hoop(self, name: Str, side_mm: Int) {
  hoop = json.object().put("width_mm", side_mm).put("height_mm", side_mm).finish()
  expect @owner.put("/hoops/{name}", hoop).status() == 200
}

pub fn Shop.set_fabric(self, name: Str, fabric: Fabric) {
  expect @owner.put("/fabrics/{name}", json.encode(fabric)).status() == 200
}

pub fn Shop.raise_prices(self) {
  dearer = `{"per_order":30,"per_garment":3,"per_thousand_stitches":2.50}`
  expect @owner.put("/prices", dearer).status() == 200
}

// ## Designs
// Each of these passes the checks on denim. Only `back` needs the large hoop.

pub const chest = "thread #1f3a93\nstitch 0 0\nstitch 3 4\nstitch 6 0\n"
pub const red_chest = chest.replace("#1f3a93", "#c0392b")
pub const wide_chest = chest.replace("stitch 3 4", "stitch 3 5")

// This needs 92 mm of a hoop.
pub const chevron = "thread #1f3a93\nstitch 40 0\nstitch 43 4\nstitch 46 0\n"

pub const back = "thread #ffffff\nstitch 60 0\nstitch 63 4\nstitch 66 0\nstitch 69 4\n"
pub const jacket = "place chest small\n" + chest + "place back large\n" + back

// What the designer chooses with a design. One that has `place` lines takes `no_hoop`.
pub const usual_choices = "fabric=denim&hoop=small&garments=40"
pub const in_large = "fabric=denim&hoop=large&garments=40"
pub const no_hoop = "fabric=denim&garments=40"

// ## Verdicts

pub const yes = `{"approved":true}`
pub const no = `{"approved":false,"note":"Too dark"}`
pub const puckered = `{"approved":false,"note":"Puckered in the wash"}`

pub fn verdict_on(name: Str, is_approved: Bool = true) -> Text {
  json.object().put("approved", is_approved).put("placement", name).finish()
}

// ## Taking an order through its steps

// Returns the order's path.
pub fn Shop.open_order(self, customer: Str = "ann") -> Text {
  body = json.object().put("customer", customer).put("title", "Jackets for {customer}").finish()
  "/orders/{@designer.post("/orders", body).text_at("id")}"
}

pub fn Shop.submit(self, order: Str, text: Str, choices: Str = usual_choices) -> Reply {
  @designer.post("{order}/revisions?{choices}", text, :text)
}

// Returns the new revision as it was before it got the approvals that it lacked.
pub fn Shop.submit_and_approve(self, order: Str, text: Str, choices: Str = usual_choices) -> Reply {
  shown = @submit(order, text, choices)
  expect shown.status() == 201
  revision = "{order}/revisions/{shown.int_at("number")}"
  if shown.text_at("customer_approval.status") == "pending" {
    expect @ann.post("{revision}/approval", yes).status() == 200
  }

  for at in 0..shown.int_at("placements.size") {
    if shown.text_at("placements.{at}.trial.status") == "pending" {
      answer = verdict_on(shown.text_at("placements.{at}.name"))
      expect @operator.post("{revision}/trial", answer).status() == 200
    }
  }

  expect @stage(order) == "ready"
  shown
}

// Returns the path of an order whose first revision nobody has decided.
pub fn Shop.submitted_order(self, text: Str, choices: Str = usual_choices) -> Text {
  order = @open_order()
  expect @submit(order, text, choices).status() == 201
  order
}

// Returns the path of an order whose first revision has every approval.
pub fn Shop.ready_order(self, text: Str = leaf, choices: Str = usual_choices) -> Text {
  order = @open_order()
  _ = @submit_and_approve(order, text, choices)
  order
}

pub fn Shop.transfer(self, order: Str, customer: Str) -> Reply {
  @designer.put("{order}/customer", json.object().put("customer", customer).finish())
}

// ## Reading replies

pub fn Shop.stage(self, order: Str) -> Text { @owner.get(order).text_at("stage") }

// Follows the pages of a list, and returns the paths of its orders.
pub fn listed(reader: TestClient, query: Str) -> List<Text> {
  var paths = List<Text>(), cursor = ""
  loop {
    page = reader.get("/orders?{query}&from={cursor}")
    for i in 0..page.int_at("orders.size") { paths.push("/orders/{page.text_at("orders.{i}.id")}") }
    if page.json_at("next") == "null" { return paths }
    cursor = page.text_at("next")
  }
}

// A field of each of a revision's placements, with spaces between them.
pub fn of_placements(revision: Reply, field: Str) -> Text {
  List
    .filled_by(
      revision.int_at("placements.size"),
      at => revision.text_at("placements.{at}.{field}"),
    )
    .join(" ")
}

pub fn expect_conflict(reply: Reply, code: Str) {
  expect reply.status() == 409 and reply.text_at("error") == code
}
