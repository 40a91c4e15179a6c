// The customer's verdict, the trial, and which of them a new revision repeats.
import server/scenarios
import ../main { with_server }
import ../samples { leaf }
import ./shop { denim, no, open_the_shop, sign_up, usual_choices, yes }

with scenarios

test "only the customer approves the look, and only an operator the trial" {
  with_server(() => {
    (shop, bo) = (open_the_shop(), sign_up("bo"))
    order = shop.open_order()
    expect shop.submit(order, leaf).text_at("customer_approval.status") == "pending"
    (approval, trial) = ("{order}/revisions/1/approval", "{order}/revisions/1/trial")

    expect shop.operator.post(trial, yes).text_at("error") == "needs_customer"
    for answer in [yes, no] {
      for staff in [shop.owner, shop.designer, shop.operator] {
        expect staff.post(approval, answer).status() == 403
      }

      expect bo.post(approval, answer).status() == 404
    }

    expect shop.ann.post(approval, `{}`).status() == 400
    expect shop.ann.post("{order}/revisions/2/approval", yes).status() == 404
    expect shop.ann.post(approval, yes).text_at("customer_approval.by") == "ann"
    expect shop.stage(order) == "needs_trial"

    for other in [shop.owner, shop.designer, shop.ann] {
      for answer in [yes, no] { expect other.post(trial, answer).status() == 403 }
    }

    tried = shop.operator.post(trial, `{"approved":true,"note":"Lies flat"}`)
    expect tried.text_at("trial.by") == "otto" and tried.text_at("trial.note") == "Lies flat"
    expect shop.stage(order) == "ready"

    expect shop.ann.post(approval, no).text_at("customer_approval.note") == "Too dark"
    expect shop.stage(order) == "rejected"
  })
}

test "a trial may name the only placement, and the customer's approval names none" {
  with_server(() => {
    shop = open_the_shop()
    order = shop.submitted_order(leaf)
    for_main = `{"approved":true,"placement":"main"}`
    expect shop.ann.post("{order}/revisions/1/approval", for_main).status() == 400
    expect shop.ann.post("{order}/revisions/1/approval", yes).status() == 200

    for name in ["chest", "Main", ""] {
      (trial, answer) = ("{order}/revisions/1/trial", for_main.replace("main", name))
      refused = shop.operator.post(trial, answer)
      expect refused.status() == 400 and refused.text_at("field") == "placement"
      expect shop.ann.post(trial, answer).status() == 403
    }

    expect shop.operator.post("{order}/revisions/1/trial", for_main).status() == 200
    expect shop.stage(order) == "ready"
  })
}

test "a revision says which steps have to be repeated" {
  with_server(() => {
    shop = open_the_shop()
    shop.set_fabric("twill", denim)
    shop.set_square_hoop("tiny", 10)

    cases: List<(Text, Text, Text)> = [
      (leaf, usual_choices, `[]`),
      (leaf.replace("#008000", "#0000ff"), usual_choices, `["customer_approval"]`),
      (leaf, "fabric=denim&hoop=small&garments=41", `["customer_approval"]`),
      (leaf, "fabric=denim&hoop=large&garments=40", `["trial"]`),
      (leaf, "fabric=denim&hoop=tiny&garments=40", `["shop_checks","trial"]`),
      (leaf, "fabric=twill&hoop=small&garments=40", `["customer_approval","trial"]`),
      (leaf + "stitch 9 1", usual_choices, `["customer_approval","trial"]`),
    ]

    for (text, choices, steps) in cases {
      expect shop.submit(shop.ready_order(), text, choices).json_at("steps_left") == steps
    }
  })
}
