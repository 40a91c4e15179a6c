// People who act at the same time.
// With `only: []` there are no faults, and just the order of the server's tasks changes.
// A shorter scene is run in more orders, so these leave out the large hoop unless they need it.
import tasks
import server/scenarios { start }
import ../main { with_server }
import ../samples { leaf }
import ./shop {
  as_operator, chevron, dismissed, expect_conflict, jacket, listed, log_in, no, no_hoop,
  of_placements, open_the_shop, restart_with_owner, sign_up, verdict_on, yes,
}

with scenarios

test "an approval that races with a change of color never covers the new color" {
  with_server(() => {
    shop = open_the_shop(has_large_hoop: false)
    order = shop.open_order()
    expect shop.submit(order, leaf).status() == 201
    statuses = simulate(only: [], () => tasks.map_index(2, i => match i {
      0 => shop.ann.post("{order}/revisions/1/approval", yes).status()
      else => shop.submit(order, leaf.replace("#008000", "#0000ff")).status()
    }))

    first = shop.ann.get("{order}/revisions/1").text_at("customer_approval.status")
    expect statuses == if first == "approved" { [200, 201] } else { [409, 201] }
    expect shop.stage(order) == "needs_customer"
  })
}

test "when a release races with a withdrawal or a revision, just one of them happens" {
  with_server(() => {
    shop = open_the_shop(has_large_hoop: false)
    order = shop.ready_order()
    statuses = simulate(only: [], () => tasks.map_index(3, i => match i {
      0 => shop.operator.post("{order}/revisions/1/production", "").status()
      1 => shop.ann.post("{order}/revisions/1/approval", no).status()
      else => shop.submit(order, leaf + "stitch 9 1").status()
    }))

    if shop.stage(order) == "in_production" {
      expect statuses == [200, 409, 409]
    } else {
      expect statuses[0] == 409 and statuses[2] == 201 and shop.stage(order) == "needs_customer"
    }
  })
}

test "a no that races with a revision and its release is refused only if that came first" {
  with_server(() => {
    shop = open_the_shop(has_large_hoop: false)
    order = shop.ready_order()
    (decider, step) = each((shop.ann, "approval"), (shop.operator, "trial"))
    statuses = simulate(only: [], () => tasks.map_index(2, i => {
      if i == 0 {
        return decider.post("{order}/revisions/1/{step}", no).status()
      }

      expect shop.submit(order, leaf).status() == 201
      shop.operator.post("{order}/revisions/2/production", "").status()
    }))

    expect statuses == if shop.stage(order) == "in_production" { [409, 200] } else { [200, 409] }
  })
}

test "a step that races with a smaller hoop is taken before it or not at all" {
  with_server(() => {
    shop = open_the_shop(has_large_hoop: false)
    (untried, ready) = (shop.submitted_order(chevron), shop.ready_order(chevron))
    expect shop.ann.post("{untried}/revisions/1/approval", yes).status() == 200
    replies = simulate(only: [], () => tasks.map_index(4, i => match i {
      0 => shop.operator.post("{untried}/revisions/1/trial", yes)
      1 => shop.operator.post("{ready}/revisions/1/production", "")
      2 => shop.operator.get("/orders?stage=ready")
      else => shop.owner.put("/hoops/small", `{"width_mm":80,"height_mm":80}`)
    }))

    (is_tried, is_sewn) = (replies[0].status() == 200, replies[1].status() == 200)
    if is_tried {
      expect replies[0].json_at("steps_left") == `[]`
    } else {
      expect_conflict(replies[0], "outdated")
    }

    if not is_sewn { expect_conflict(replies[1], "outdated") }
    expect replies[2].status() == 200 and not replies[2].contains(`"outdated":true`)
    expect listed(shop.operator, "stage=outdated")
      == if is_sewn { [untried] } else { [ready, untried] }

    shop.set_square_hoop("small", 100)
    expect shop.stage(untried) == if is_tried { "ready" } else { "needs_trial" }
    expect shop.stage(ready) == if is_sewn { "in_production" } else { "ready" }
  })
}

test "verdicts on two placements that race are both kept, and a release waits for both" {
  with_server(() => {
    shop = open_the_shop()
    order = shop.submitted_order(jacket, no_hoop)
    expect shop.ann.post("{order}/revisions/1/approval", yes).status() == 200
    is_back_good = each(true, false)
    statuses = simulate(only: [], () => tasks.map_index(3, i => match i {
      0 => shop.operator.post("{order}/revisions/1/trial", verdict_on("chest")).status()
      1 => shop.operator.post("{order}/revisions/1/trial", verdict_on("back", is_back_good))
        .status()
      else => shop.operator.post("{order}/revisions/1/production", "").status()
    }))

    trials = of_placements(shop.ann.get("{order}/revisions/1"), "trial.status")
    if is_back_good {
      expect trials == "approved approved"
      expect statuses
        == if shop.stage(order) == "ready" { [200, 200, 409] } else { [200, 200, 200] }
    } else {
      expect shop.stage(order) == "rejected"
      expect (trials, statuses)
        == if statuses[0] == 200 {
          ("approved rejected", [200, 200, 409])
        } else {
          ("pending rejected", [409, 200, 409])
        }
    }
  })
}

test "an approval that races with a transfer never counts for the new customer" {
  with_server(() => {
    (shop, bo) = (open_the_shop(has_large_hoop: false), sign_up("bo"))
    order = shop.submitted_order(leaf)
    statuses = simulate(only: [], () => tasks.map_index(2, i => match i {
      0 => shop.ann.post("{order}/revisions/1/approval", yes).status()
      else => shop.transfer(order, "bo").status()
    }))

    expect statuses == [200, 200] or statuses == [404, 200]
    expect bo.get(order).text_at("stage") == "needs_customer"
  })
}

test "a transfer that races with an appointment is taken before it or not at all" {
  with_server(() => {
    (shop, _) = (open_the_shop(has_large_hoop: false), sign_up("bo"))
    order = shop.submitted_order(leaf)
    statuses = simulate(only: [], () => tasks.map_index(2, i => match i {
      0 => shop.owner.put("/staff/bo", as_operator).status()
      else => shop.transfer(order, "bo").status()
    }))

    is_transferred = shop.owner.get(order).text_at("customer") == "bo"
    expect statuses == if is_transferred { [200, 200] } else { [200, 400] }
  })
}

test "when two owners dismiss each other at once, one of them is left" {
  with_server(() => {
    restart_with_owner("olive")
    start(["OWNER_NAME="])  // so that neither is the named one
    owners = [log_in("olga"), log_in("olive")]
    statuses = simulate(only: [], () => tasks.map_index(2, i => {
      owners[i].put("/staff/{owners[1 - i].name}", dismissed).status()
    }))

    expect statuses.sorted() == [200, 403]
    expect owners.map(owner => owner.get("/staff").status()) == statuses
  })
}

test "when a release races with a transfer, just one of them happens" {
  with_server(() => {
    (shop, bo) = (open_the_shop(has_large_hoop: false), sign_up("bo"))
    order = shop.ready_order()
    statuses = simulate(only: [], () => tasks.map_index(2, i => match i {
      0 => shop.operator.post("{order}/revisions/1/production", "").status()
      else => shop.transfer(order, "bo").status()
    }))

    if shop.stage(order) == "in_production" {
      expect statuses == [200, 409] and shop.ann.get(order).status() == 200
    } else {
      expect statuses == [409, 200] and bo.get(order).text_at("stage") == "needs_customer"
    }
  })
}
