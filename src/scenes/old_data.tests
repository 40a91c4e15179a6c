// Orders that were saved before there were placements.
import server/scenarios { as_user }
import ../main { with_server }
import ./shop {
  Shop, chest, expect_conflict, jacket, listed, log_in, no_hoop, of_placements, puckered,
  restart_after_power_loss, sign_up, yes,
}

with scenarios

// The last build without placements wrote these files, in README.md's shop with a large hoop too.
const old_data = embed "../../test/before_placements/"

// The scene gets the paths of two orders. The first is `chest` in the small hoop, and is ready. The
// second is `back`, which was rejected in the small hoop and then released in the large one.
fn with_old_orders(scene: fn(Shop, Text, Text)) {
  paths = old_data.map(((name, _)) => "data/{name}")
  files = List.filled_by(paths.size, at => (paths[at][..], old_data[at].1))
  with_server(owner: "nora", files: files, () => {
    // No password that was saved outside a test works in one, so ann can't sign in, and a new owner
    // does all of the staff's work.
    nora = log_in("nora")
    expect nora.put("/staff/nora", `{"designer":true,"operator":true}`).status() == 200
    [sewn, ready] = listed(nora, "limit=2") else panic("there are two orders")
    scene(Shop { owner: nora, designer: nora, operator: nora, ann: as_user("ann") }, ready, sewn)
  })
}

test "old orders keep their history, and go on from where they were" {
  with_old_orders((shop, ready, sewn) => {
    first = shop.owner.get("{sewn}/revisions/1")
    expect first.text_at("hoop") == "small" and first.json_at("colors") == `["#ffffff"]`
    expect first.json_at("checks.hoop") == `{"needed_mm":[138.0,8.0],"limit_mm":[100.0,100.0]}`
    expect first.text_at("trial.status") == "rejected" and first.text_at("trial.note") == "Too wide"
    expect shop.owner.get("{sewn}/revisions/1/design").body.contains("stitch 69.0 4.0")
    expect shop.owner.get(sewn).json_at("production.price") == "105.20"
    expect shop.owner.get(sewn).int_at("production.stitches") == 4

    expect listed(shop.operator, "stage=ready") == [ready]
    expect shop.operator.post("{ready}/revisions/1/production", "").json_at("production.price")
      == "105.15"
  })
}

test "an old order is one placement named `main`, whose trial a jacket's chest keeps" {
  with_old_orders((shop, order, _) => {
    first = shop.owner.get("{order}/revisions/1")
    expect of_placements(first, "name") == "main"
      and of_placements(first, "trial.note") == "Lies flat"
    expect shop.submit(order, "place main small\n{chest}", no_hoop).json_at("steps_left") == `[]`
    third = shop.submit(order, jacket, no_hoop)
    expect third.json_at("steps_left") == `["customer_approval","trial"]`
    expect of_placements(third, "trial.status") == "approved pending"
    expect third.json_at("placements.0.trial") == first.json_at("trial")

    restart_after_power_loss()
    expect shop.owner.get("{order}/revisions/1").body == first.body
    expect shop.owner.get("{order}/revisions/2").json_at("steps_left") == `[]`
    expect shop.owner.get("{order}/revisions/3").body == third.body
  })
}

test "an old order's trial can be taken back from a revision that kept it" {
  with_old_orders((shop, order, _) => {
    expect shop.submit(order, jacket, no_hoop).status() == 201
    rejected = shop.operator.post("{order}/revisions/1/trial", puckered)
    expect of_placements(rejected, "trial.status") == "rejected pending"
  })
}

test "an old order can be transferred, and keeps its trial" {
  with_old_orders((shop, ready, sewn) => {
    bo = sign_up("bo")
    expect_conflict(shop.transfer(sewn, "bo"), "in_production")
    expect shop.transfer(ready, "bo").text_at("stage") == "needs_customer"
    expect bo.post("{ready}/revisions/1/approval", yes).text_at("trial.note") == "Lies flat"
    expect listed(bo, "stage=ready") == [ready]
  })
}
