// Orders whose hoop or fabric the owner has changed since they were checked.
import server/scenarios
import ../catalog { Fabric }
import ../main { with_server }
import ../samples { leaf }
import ./shop {
  Shop, chevron, denim, expect_conflict, in_large, listed, no, open_the_shop,
  restart_after_power_loss, sign_up, yes,
}

with scenarios

fn Shop.steps_left(self, order: Str, number: Int = 1) -> Text {
  @ann.get("{order}/revisions/{number}").json_at("steps_left")
}

test "an order whose hoop has shrunk isn't tried until that's undone" {
  with_server(() => {
    shop = open_the_shop()
    order = shop.submitted_order(chevron)
    (trial, release) = ("{order}/revisions/1/trial", "{order}/revisions/1/production")
    expect shop.ann.post("{order}/revisions/1/approval", yes).status() == 200
    checks = shop.ann.get("{order}/revisions/1").json_at("checks")

    shop.set_square_hoop("small", 80)
    expect_conflict(shop.operator.post(trial, yes), "outdated")
    expect_conflict(shop.operator.post(release, ""), "outdated")
    expect shop.stage(order) == "outdated" and shop.steps_left(order) == `["shop_checks","trial"]`
    expect shop.ann.get("{order}/revisions/1").json_at("checks") == checks
    expect listed(shop.designer, "stage=outdated") == [order]
    expect listed(shop.designer, "stage=needs_trial").is_empty()

    shop.set_square_hoop("small", 100)
    expect shop.stage(order) == "needs_trial" and shop.steps_left(order) == `["trial"]`
    expect shop.operator.post(trial, yes).status() == 200
    expect shop.operator.post(release, "").status() == 200

    shop.set_square_hoop("small", 80)
    expect shop.stage(order) == "in_production" and shop.steps_left(order) == `[]`
    expect listed(shop.designer, "stage=outdated").is_empty()
  })
}

test "the customer can reject an outdated order, but not approve it" {
  with_server(() => {
    shop = open_the_shop()
    order = shop.submitted_order(chevron)
    expect shop.owner.delete("/fabrics/denim").status() == 204
    expect shop.steps_left(order) == `["shop_checks","customer_approval","trial"]`
    expect_conflict(shop.ann.post("{order}/revisions/1/approval", yes), "outdated")

    rejected = shop.ann.post("{order}/revisions/1/approval", no)
    expect rejected.status() == 200
    expect rejected.json_at("steps_left") == `["shop_checks","customer_approval","trial"]`
    expect shop.stage(order) == "rejected" and shop.ann.get(order).json_at("outdated") == "true"
    expect listed(shop.designer, "stage=rejected") == [order]
    expect listed(shop.designer, "stage=outdated").is_empty()
  })
}

test "an outdated order isn't listed as ready until it's submitted again" {
  with_server(() => {
    shop = open_the_shop()
    order = shop.ready_order(chevron)
    shop.set_fabric("denim", Fabric { ..denim, max_sewing_minutes: 120 })
    if each(false, true) { restart_after_power_loss() }

    expect listed(shop.operator, "stage=ready").is_empty()
    expect shop.stage(order) == "outdated" and shop.steps_left(order) == `["shop_checks"]`

    expect shop.submit(order, chevron).json_at("steps_left") == `[]`
    expect shop.steps_left(order, 1) == `[]` and shop.steps_left(order, 2) == `[]`
    expect shop.stage(order) == "ready" and listed(shop.operator, "stage=ready") == [order]
  })
}

test "an outdated order that failed its checks keeps that stage" {
  with_server(() => {
    shop = open_the_shop()
    order = shop.submitted_order("thread #1f3a93\nstitch 60 0\n")
    shop.set_square_hoop("small", 200)
    expect shop.stage(order) == "failed_checks"
    expect shop.ann.get(order).json_at("outdated") == "true"
    expect shop.steps_left(order) == `["shop_checks","customer_approval","trial"]`
  })
}

test "an earlier revision of an outdated order doesn't ask for the shop checks" {
  with_server(() => {
    shop = open_the_shop()
    order = shop.ready_order(chevron)
    expect shop.submit(order, chevron).status() == 201
    shop.set_square_hoop("small", 80)
    expect shop.steps_left(order, 1) == `[]` and shop.steps_left(order, 2) == `["shop_checks"]`
    expect_conflict(shop.operator.post("{order}/revisions/1/production", ""), "superseded")
  })
}

test "outdated orders are listed newest first, in pages, whatever they waited for" {
  with_server(() => {
    shop = open_the_shop()
    (a, b) = (shop.ready_order(chevron), shop.ready_order(chevron, in_large))
    (c, d) = (shop.submitted_order(chevron), shop.submitted_order(chevron))
    expect shop.ann.post("{d}/revisions/1/approval", yes).status() == 200
    (e, f) = (shop.submitted_order(chevron, in_large), shop.ready_order(chevron))
    expect shop.owner.delete("/hoops/small").status() == 204

    for reader in [shop.designer, shop.ann] {
      expect listed(reader, "stage=ready&limit=1") == [b]
      expect listed(reader, "stage=needs_customer&limit=1") == [e]
      expect listed(reader, "stage=outdated&limit=2") == [f, d, c, a]
      expect listed(reader, "limit=2") == [f, e, d, c, b, a]
    }

    expect listed(sign_up("bo"), "stage=outdated&limit=2").is_empty()
  })
}

test "a hoop that turns out to be smaller stops an order that was ready" {
  with_server(() => {
    shop = open_the_shop()
    order = shop.ready_order()
    expect shop.owner.put("/hoops/small", `{"width_mm":10,"height_mm":6}`).status() == 200
    expect shop.ann.get(order).json_at("outdated") == "true"
    expect shop.operator.post("{order}/revisions/1/production", "").text_at("error") == "outdated"
    expect shop.submit(order, leaf).json_at("checks.failed") == `["hoop"]`
  })
}

test "after a fabric's limits change, the same design is checked again and keeps its approvals" {
  with_server(() => {
    shop = open_the_shop()
    order = shop.ready_order()
    shop.set_fabric("denim", Fabric { ..denim, max_stitch_mm: 3 })
    expect shop.operator.post("{order}/revisions/1/production", "").text_at("error") == "outdated"
    expect shop.submit(order, leaf).json_at("steps_left") == "[]"
    expect shop.operator.post("{order}/revisions/2/production", "").status() == 200

    expect shop.owner.delete("/fabrics/denim").status() == 204
    expect shop.ann.get(order).json_at("outdated") == "false"
  })
}
