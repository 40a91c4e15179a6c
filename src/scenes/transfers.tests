// Transferring an order to another customer.
import json
import server/scenarios { Reply, anonymous, wait }
import ../main { with_server }
import ./shop {
  as_operator, chest, dismissed, expect_conflict, jacket, listed, no, no_hoop, open_the_shop,
  red_chest, restart_after_power_loss, sign_up, yes,
}

with scenarios

const to_bo = `{"customer":"bo"}`

test "a transferred order is the new customer's, and is otherwise as it was" {
  with_server(() => {
    (shop, bo) = (open_the_shop(), sign_up("bo"))
    order = shop.open_order()
    before = shop.ann.get(order).body
    wait(1m)
    transferred = shop.transfer(order, each("bo", "Bo"))
    expect transferred.status() == 200 and transferred.text_at("stage") == "needs_design"
    expect transferred.body == before.replace(`"customer":"ann"`, `"customer":"bo"`)
    expect bo.get(order).body == transferred.body and shop.ann.get(order).status() == 404
  })
}

test "the new customer gets every revision at its old price, and the earlier one gets none" {
  with_server(() => {
    (shop, bo) = (open_the_shop(), sign_up("bo"))
    order = shop.submitted_order(chest.replace("#1f3a93", "#c0392b"))
    expect shop.submit(order, chest).status() == 201
    paths = ["1", "1/design", "1/picture", "2", "2/design", "2/picture"].map(
      end => "{order}/revisions/{end}"
    )
    before = paths.map(path => shop.ann.get(path).body)
    shop.raise_prices()

    transferred = shop.transfer(order, "bo")
    expect transferred.text_at("stage") == "needs_customer"
      and transferred.int_at("latest_revision") == 2
    expect paths.map(path => bo.get(path).body) == before
    for number in [1, 2] {
      expect bo.get("{order}/revisions/{number}").json_at("price") == "105.15"
    }

    for path in paths { expect shop.ann.get(path).status() == 404 }

    second = "{order}/revisions/2"
    expect shop.ann.post("{second}/approval", yes).status() == 404
    expect bo.post("{second}/approval", yes).status() == 200
    expect shop.operator.post("{second}/trial", yes).status() == 200
    released = shop.operator.post("{second}/production", "")
    expect released.status() == 200 and released.int_at("production.stitches") == 3
    expect released.json_at("production.price") == "105.15"
  })
}

test "a transferred order keeps its place in the lists" {
  with_server(() => {
    (shop, bo) = (open_the_shop(), sign_up("bo"))
    (x, y, z) = (shop.open_order("bo"), shop.open_order("ann"), shop.open_order("bo"))
    expect shop.transfer(y, "bo").status() == 200
    if each(false, true) { restart_after_power_loss() }

    for query in ["limit=50", "stage=needs_design", "limit=1"] {
      expect listed(bo, query) == [z, y, x] and listed(shop.designer, query) == [z, y, x]
      expect listed(shop.ann, query).is_empty()
    }
  })
}

test "only a designer transfers an order, and only to an account" {
  with_server(() => {
    (shop, bo) = (open_the_shop(), sign_up("bo"))
    order = shop.open_order()
    before = shop.ann.get(order).body
    mistakes: List<Text> = [
      `{"customer":"nobody"}`,
      `{}`,
      `{"customer":"bo","title":"Caps"}`,
      `{"customer":null}`,
      `{"customer":""}`,
      "",
    ]
    for body in mistakes + [to_bo, `{"customer":"ann"}`] {
      for other in [shop.ann, bo, shop.operator, shop.owner] {
        for path in [order, "/orders/none"] {
          expect other.put("{path}/customer", body).status() == 403
        }
      }

      expect shop.designer.put("/orders/none/customer", body).status() == 404
    }

    for body in mistakes {
      expect shop.designer.put("{order}/customer", body).status() == 400
    }

    expect anonymous().put("{order}/customer", to_bo).status() == 401
    expect shop.ann.get(order).body == before and bo.get(order).status() == 404
  })
}

test "a retry of a transfer gets its first reply, and doesn't transfer the order again" {
  with_server(() => {
    (shop, bo) = (open_the_shop(), sign_up("bo"))
    order = shop.submitted_order(chest)
    before = shop.ann.get(order).body
    unchanged = shop.transfer(order, "ann")
    expect unchanged.status() == 200 and unchanged.body == before

    keyed = shop.designer.with_header("idempotency-key", "k")
    first = keyed.put("{order}/customer", to_bo)
    expect first.text_at("customer") == "bo" and shop.transfer(order, "ann").status() == 200
    retry = keyed.put("{order}/customer", to_bo)
    expect retry.status() == 200 and retry.body == first.body
    expect shop.ann.get(order).body == before and bo.get(order).status() == 404
  })
}

test "an order that failed its checks or is outdated keeps that stage when it's transferred" {
  with_server(() => {
    (shop, bo) = (open_the_shop(), sign_up("bo"))
    (failed, outdated) = (shop.submitted_order(chest + "stitch 60 0"), shop.submitted_order(chest))
    shop.set_square_hoop("small", 150)
    for (order, stage) in [(failed, "failed_checks"), (outdated, "outdated")] {
      expect shop.transfer(order, "bo").text_at("stage") == stage
      expect listed(bo, "stage={stage}") == [order] and listed(shop.ann, "stage={stage}").is_empty()
    }
  })
}

test "a transferred order keeps its trials, but isn't sewn until the new customer approves" {
  with_server(() => {
    (shop, bo) = (open_the_shop(), sign_up("bo"))
    order = shop.ready_order(jacket, no_hoop)
    first = "{order}/revisions/1"
    before = shop.ann.get(first)
    expect shop.transfer(order, "ann").text_at("stage") == "ready"
    expect shop.ann.get(first).body == before.body

    expect shop.transfer(order, "bo").text_at("stage") == "needs_customer"
    expect bo.get(first).json_at("customer_approval") == `{"status":"pending"}`
    expect bo.get(first).json_at("placements") == before.json_at("placements")
    expect listed(shop.operator, "stage=ready").is_empty()
    expect_conflict(shop.operator.post("{first}/production", ""), "needs_customer")

    // Submitting it again doesn't bring Ann's approval back.
    expect shop.submit(order, jacket, no_hoop).json_at("steps_left") == `["customer_approval"]`
    expect bo.post("{order}/revisions/2/approval", yes).json_at("steps_left") == `[]`
    expect shop.operator.post("{order}/revisions/2/production", "").status() == 200
  })
}

// The revision as it's shown to a customer who didn't give its verdict.
fn unsigned(revision: Reply) -> Text {
  verdict = json.object()
    .put("status", revision.text_at("customer_approval.status"))
    .put("revision", revision.int_at("customer_approval.revision"))
    .put("at", revision.text_at("customer_approval.at"))
  revision.body.replace(revision.json_at("customer_approval"), verdict.finish())
}

test "a rejection outlasts a transfer, until the next revision" {
  with_server(() => {
    (shop, bo) = (open_the_shop(), sign_up("bo"))
    order = shop.submitted_order(chest)
    (decider, step) = each((shop.ann, "approval"), (shop.operator, "trial"))
    rejected = decider.post("{order}/revisions/1/{step}", no)
    expect shop.transfer(order, "bo").text_at("stage") == "rejected"
    expect shop.designer.get("{order}/revisions/1").body == rejected.body
    expect bo.get("{order}/revisions/1").body
      == if step == "trial" { rejected.body } else { unsigned(rejected) }
    expect_conflict(bo.post("{order}/revisions/1/approval", yes), "rejected")
    expect shop.submit(order, chest).status() == 201 and shop.stage(order) == "needs_customer"
  })
}

test "a customer doesn't see the name or the note on an earlier customer's verdict" {
  with_server(() => {
    (shop, bo) = (open_the_shop(), sign_up("bo"))
    order = shop.submitted_order(chest)
    (first, second, third) = ("{order}/revisions/1", "{order}/revisions/2", "{order}/revisions/3")
    approved = shop.ann.post("{first}/approval", `{"approved":true,"note":"Ship to 4 Elm St"}`)
    expect shop.submit(order, red_chest).status() == 201
    rejected =
      shop.ann.post("{second}/approval", `{"approved":false,"note":"Not mine. Call 555-0100"}`)
    expect approved.text_at("customer_approval.note") == "Ship to 4 Elm St"
    expect rejected.text_at("customer_approval.by") == "ann"
    anns = [(first, approved), (second, rejected)]

    expect shop.transfer(order, "bo").status() == 200
    for (path, whole) in anns {
      expect bo.get(path).body == unsigned(whole)
      for staff in [shop.designer, shop.operator, shop.owner] {
        expect staff.get(path).body == whole.body
      }
    }

    expect shop.submit(order, chest).status() == 201
    ours = bo.post("{third}/approval", `{"approved":true,"note":"Ours"}`)
    expect ours.text_at("customer_approval.note") == "Ours"
    expect shop.transfer(order, "ann").status() == 200
    for (path, whole) in anns { expect shop.ann.get(path).body == whole.body }
    expect shop.ann.get(third).json_at("customer_approval") == `{"status":"pending"}`
  })
}

test "a dismissed operator who is given an order can't read its verdicts by a retry" {
  with_server(() => {
    shop = open_the_shop()
    order = shop.submitted_order(chest)
    approved = shop.ann.post("{order}/revisions/1/approval", `{"approved":true,"note":"4 Elm St"}`)
    (keyed, trial) =
      (shop.operator.with_header("idempotency-key", "k"), "{order}/revisions/1/trial")
    tried = keyed.post(trial, yes)
    expect tried.json_at("customer_approval") == approved.json_at("customer_approval")
    expect shop.submit(order, chest).status() == 201

    expect shop.owner.put("/staff/otto", dismissed).status() == 200
    expect shop.transfer(order, "otto").status() == 200
    expect_conflict(keyed.post(trial, yes), "already_done")
    expect shop.operator.get("{order}/revisions/1").body == unsigned(tried)
  })
}

test "a designer can't approve for a customer by having the order first" {
  with_server(() => {
    shop = open_the_shop()
    order = shop.open_order("dee")
    expect shop.submit(order, chest).status() == 201
    expect shop.designer.post("{order}/revisions/1/approval", yes).status() == 200
    expect shop.transfer(order, "ann").text_at("stage") == "needs_customer"
  })
}

test "an order isn't transferred to anyone who is then staff" {
  with_server(() => {
    shop = open_the_shop()
    order = shop.submitted_order(chest)
    expect shop.ann.post("{order}/revisions/1/approval", yes).status() == 200
    for name in ["dee", "otto", "olga", "Olga"] {
      refused = shop.transfer(order, name)
      expect refused.status() == 400 and refused.text_at("field") == "customer"
      expect refused.contains("an order can't be moved to staff")
    }

    shown = shop.ann.get(order)
    expect shown.text_at("customer") == "ann" and shown.text_at("stage") == "needs_trial"

    expect shop.owner.put("/staff/otto", dismissed).status() == 200
    expect shop.transfer(order, "otto").text_at("customer") == "otto"
  })
}

test "an order can be opened for staff, and left with them or transferred to a customer" {
  with_server(() => {
    (shop, bo) = (open_the_shop(), sign_up("bo"))
    opened = shop.designer.post("/orders", `{"customer":"dee","title":"Aprons"}`)
    expect opened.status() == 201
    order = "/orders/{opened.text_at("id")}"
    unchanged = shop.transfer(order, "dee")
    expect unchanged.status() == 200 and unchanged.body == opened.body
    expect shop.transfer(order, "bo").status() == 200 and bo.get(order).status() == 200
    expect shop.transfer(order, "dee").status() == 400
  })
}

test "the earlier customer can't see a transferred order by repeating an old request" {
  with_server(() => {
    (shop, bo) = (open_the_shop(), sign_up("bo"))
    (order, kept) = (shop.submitted_order(chest), shop.submitted_order(chest))
    (approval, answer) = ("{order}/revisions/1/approval", each(yes, no))
    keyed = shop.ann.with_header("idempotency-key", "transferred")
    other_keyed = shop.ann.with_header("idempotency-key", "kept")
    expect keyed.post(approval, answer).json_at("price") == "105.15"
    other = other_keyed.post("{kept}/revisions/1/approval", answer)

    expect shop.transfer(order, "bo").status() == 200
    retry = keyed.post(approval, answer)
    expect retry.status() == 404
    expect retry.body == bo.post("{kept}/revisions/1/approval", answer).body

    // The transfer doesn't cost her the first reply about an order that's still hers.
    other_retry = other_keyed.post("{kept}/revisions/1/approval", answer)
    expect other_retry.status() == 200 and other_retry.body == other.body
  })
}

test "an order in production isn't transferred" {
  with_server(() => {
    (shop, bo) = (open_the_shop(), sign_up("bo"))
    order = shop.ready_order(chest)
    released = shop.operator.post("{order}/revisions/1/production", "")
    expect_conflict(shop.transfer(order, "bo"), "in_production")
    for name in ["nobody", "otto"] { expect shop.transfer(order, name).status() == 400 }
    unchanged = shop.transfer(order, "ann")
    expect unchanged.status() == 200 and unchanged.body == released.body
    expect shop.ann.get(order).body == released.body and bo.get(order).status() == 404
  })
}

test "a customer sees an earlier customer's name and note just while they're staff" {
  with_server(() => {
    (shop, bo) = (open_the_shop(), sign_up("bo"))
    order = shop.submitted_order(chest)
    first = "{order}/revisions/1"
    approved = shop.ann.post("{first}/approval", `{"approved":true,"note":"Ship to 4 Elm St"}`)
    expect approved.text_at("customer_approval.by") == "ann"
    expect approved.text_at("customer_approval.note") == "Ship to 4 Elm St"
    expect shop.submit(order, red_chest).status() == 201
    expect shop.transfer(order, "bo").status() == 200
    expect bo.get(first).body == unsigned(approved)

    expect shop.owner.put("/staff/bo", as_operator).status() == 200
    expect bo.get(first).body == approved.body
    expect shop.transfer(order, "bo").status() == 200

    expect shop.owner.put("/staff/bo", dismissed).status() == 200
    expect bo.get(first).body == unsigned(approved)
  })
}
