// Taking back an approval that a later revision kept.
import server/scenarios { move_clock }
import ../main { with_server }
import ./shop {
  chest, expect_conflict, in_large, no, no_hoop, of_placements, open_the_shop, puckered, red_chest,
  sign_up, verdict_on, wide_chest, yes,
}

with scenarios

test "a late rejection of a trial stops the revision that kept it" {
  with_server(() => {
    shop = open_the_shop()
    order = shop.ready_order(chest)
    (first, second) = ("{order}/revisions/1", "{order}/revisions/2")
    expect shop.submit(order, red_chest).status() == 201
    expect shop.ann.post("{second}/approval", yes).status() == 200
    before = shop.ann.get(first)

    keyed = shop.operator.with_header("idempotency-key", "k")
    rejected = keyed.post("{first}/trial", puckered)
    expect rejected.status() == 200 and rejected.int_at("number") == 2
    expect rejected.text_at("trial.status") == "rejected" and rejected.int_at("trial.revision") == 2
    expect rejected.text_at("trial.note") == "Puckered in the wash"
    expect shop.stage(order) == "rejected"
    expect_conflict(shop.operator.post("{second}/production", ""), "rejected")
    expect shop.ann.get(first).body == before.body and before.text_at("trial.status") == "approved"

    expect keyed.post("{first}/trial", puckered).body == rejected.body
    expect_conflict(shop.operator.post("{first}/trial", puckered), "superseded")
    expect shop.submit(order, red_chest).json_at("steps_left") == `["trial"]`
  })
}

test "the customer can take back an approval at any revision that kept it" {
  with_server(() => {
    (shop, bo) = (open_the_shop(), sign_up("bo"))
    order = shop.submitted_order(chest)
    expect shop.ann.post("{order}/revisions/1/approval", yes).status() == 200
    expect shop.submit(order, chest, in_large).status() == 201
    expect shop.submit(order, chest).int_at("customer_approval.revision") == 1

    approval = "{order}/revisions/{each(1, 2)}/approval"
    expect_conflict(shop.ann.post(approval, yes), "superseded")
    expect bo.post(approval, no).status() == 404
    expect shop.designer.post(approval, no).status() == 403
    rejected = shop.ann.post(approval, no)
    expect rejected.status() == 200 and rejected.int_at("number") == 3
    expect rejected.int_at("customer_approval.revision") == 3 and shop.stage(order) == "rejected"
  })
}

test "a late rejection reaches every placement that kept the trial, and no other" {
  with_server(() => {
    shop = open_the_shop()
    (order, same_back) = (shop.open_order(), "place back large\n{wide_chest}")
    _ = shop.submit_and_approve(order, "place chest small\n{chest}{same_back}", no_hoop)
    cuffs = "place left small\n{chest}place right small\n{chest}"
    expect shop.submit(order, cuffs + same_back, no_hoop).status() == 201

    trial = "{order}/revisions/1/trial"
    expect shop.operator.post(trial, verdict_on("left", false)).status() == 400
    rejected = shop.operator.post(trial, verdict_on("chest", false))
    expect rejected.status() == 200 and rejected.int_at("number") == 2
    expect of_placements(rejected, "trial.status") == "rejected rejected approved"
  })
}

test "a late rejection leaves a twin its own trial, though both were approved at one moment" {
  with_server(() => {
    shop = open_the_shop()
    (left, right) = ("place left small\n{chest}", "place right small\n{chest}")
    move_clock(-30s)  // The store's time then stands still.
    (both, fewer) = (shop.open_order(), shop.open_order())
    for order in [both, fewer] { _ = shop.submit_and_approve(order, left + right, no_hoop) }
    first = shop.ann.get("{both}/revisions/1")
    expect first.json_at("placements.0.trial") == first.json_at("placements.1.trial")

    expect shop.submit(both, right + left, no_hoop).status() == 201
    rejected = shop.operator.post("{both}/revisions/1/trial", verdict_on("left", false))
    expect of_placements(rejected, "trial.status") == "approved rejected"

    expect shop.submit(fewer, right, no_hoop).status() == 201
    refused = shop.operator.post("{fewer}/revisions/1/trial", verdict_on("left", false))
    expect_conflict(refused, "superseded")
  })
}

test "a late rejection is refused if the approval wasn't kept, or the order is in production" {
  with_server(() => {
    shop = open_the_shop()
    (changed, restored, sewn) =
      (shop.ready_order(chest), shop.ready_order(chest), shop.ready_order(chest))
    for order in [changed, restored] { expect shop.submit(order, wide_chest).status() == 201 }
    _ = shop.submit_and_approve(restored, chest)
    _ = shop.submit_and_approve(sewn, red_chest)
    expect shop.operator.post("{sewn}/revisions/2/production", "").status() == 200

    cases: List<(Text, Int, Text)> = [
      (changed, 2, "needs_customer"),
      (restored, 3, "ready"),
      (sewn, 2, "in_production"),
    ]
    for (order, latest, stage) in cases {
      paths = ["{order}/revisions/1", "{order}/revisions/{latest}"]
      before = paths.map(path => shop.ann.get(path).body)
      expect_conflict(shop.ann.post("{order}/revisions/1/approval", no), "superseded")
      expect_conflict(shop.operator.post("{order}/revisions/1/trial", no), "superseded")
      expect paths.map(path => shop.ann.get(path).body) == before and shop.stage(order) == stage
    }
  })
}

test "a late rejection names a placement as the earlier revision has it" {
  with_server(() => {
    shop = open_the_shop()
    order = shop.ready_order(chest)
    both = "place chest small\n{chest}place back large\n{wide_chest}"
    expect shop.submit(order, both, no_hoop).status() == 201
    (first, second) = ("{order}/revisions/1/trial", "{order}/revisions/2/trial")
    expect shop.operator.post(first, verdict_on("chest", false)).status() == 400
    expect shop.operator.post(second, no).status() == 400

    rejected = shop.operator.post(first, no)
    expect rejected.status() == 200 and rejected.int_at("number") == 2
    expect of_placements(rejected, "trial.status") == "rejected pending"
  })
}

test "a late rejection of a twin that wasn't tried itself takes nothing back" {
  with_server(() => {
    shop = open_the_shop()
    cuffs = "place left small\n{chest}place right small\n{chest}"
    order = shop.submitted_order(cuffs, no_hoop)
    trial = "{order}/revisions/1/trial"
    expect shop.ann.post("{order}/revisions/1/approval", yes).status() == 200
    expect shop.operator.post(trial, verdict_on("left")).status() == 200
    expect shop.submit(order, cuffs, no_hoop).json_at("steps_left") == `[]`

    expect_conflict(shop.operator.post(trial, verdict_on("right", false)), "superseded")
    expect shop.stage(order) == "ready"
    rejected = shop.operator.post(trial, verdict_on("left", false))
    expect rejected.status() == 200 and rejected.int_at("number") == 2
    expect of_placements(rejected, "trial.status") == "rejected rejected"
  })
}

test "once an order has another customer, only its trial can be taken back at an earlier revision" {
  with_server(() => {
    (shop, bo) = (open_the_shop(), sign_up("bo"))
    order = shop.ready_order(chest)
    expect shop.submit(order, chest).status() == 201
    expect shop.transfer(order, "bo").status() == 200
    expect bo.post("{order}/revisions/2/approval", yes).status() == 200

    expect_conflict(bo.post("{order}/revisions/1/approval", no), "superseded")
    expect shop.ann.post("{order}/revisions/1/approval", no).status() == 404
    expect shop.stage(order) == "ready"

    rejected = shop.operator.post("{order}/revisions/1/trial", no)
    expect rejected.status() == 200 and rejected.int_at("number") == 2
    expect shop.stage(order) == "rejected"
    expect rejected.text_at("customer_approval.status") == "approved"
    expect rejected.text_at("customer_approval.by") == "bo"
  })
}

test "a late rejection of an outdated order is taken, and stands when the hoop is restored" {
  with_server(() => {
    shop = open_the_shop()
    order = shop.ready_order(chest)
    expect shop.submit(order, chest).status() == 201
    shop.set_square_hoop("small", 90)
    expect shop.stage(order) == "outdated"

    rejected = shop.ann.post("{order}/revisions/1/approval", no)
    expect rejected.status() == 200 and rejected.int_at("number") == 2
    expect rejected.json_at("steps_left") == `["shop_checks","customer_approval"]`
    expect shop.stage(order) == "rejected" and shop.ann.get(order).json_at("outdated") == "true"

    shop.set_square_hoop("small", 100)
    expect shop.stage(order) == "rejected" and shop.ann.get(order).json_at("outdated") == "false"
    expect shop.submit(order, chest).json_at("steps_left") == `["customer_approval"]`
  })
}
