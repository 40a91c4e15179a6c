// Revisions that hold several designs, such as a chest and a back.
import server/scenarios
import ../catalog { Fabric }
import ../main { with_server }
import ./shop {
  back, chest, denim, expect_conflict, jacket, listed, no, no_hoop, of_placements, open_the_shop,
  sign_up, usual_choices, verdict_on, yes,
}

with scenarios

test "a jacket has one price and one approval, and is released once both placements are tried" {
  with_server(() => {
    shop = open_the_shop()
    order = shop.open_order()
    shown = shop.submit(order, jacket, no_hoop)
    expect shown.status() == 201 and shown.int_at("stitches") == 7
    expect shown.json_at("price") == "105.35" and shown.json_at("hoop") == "null"
    expect shown.json_at("colors") == `["#1f3a93","#ffffff"]`
    expect shown.json_at("checks")
      == `{"failed":[],"sewing_time":{"seconds":42,"limit_seconds":5400}}`
    expect of_placements(shown, "name") == "chest back"
      and of_placements(shown, "hoop") == "small large"
    expect of_placements(shown, "stitches") == "3 4"
    expect of_placements(shown, "checks.sewing_time.seconds") == "21 21"
    expect shown.json_at("placements.1.checks.hoop.needed_mm") == "[138.0,8.0]"

    (trial, release) = ("{order}/revisions/1/trial", "{order}/revisions/1/production")
    expect shop.ann.post("{order}/revisions/1/approval", yes).status() == 200
    tried = shop.operator.post(trial, verdict_on("back"))
    expect tried.json_at("trial") == `{"status":"pending"}`
      and tried.json_at("steps_left") == `["trial"]`
    expect of_placements(tried, "trial.status") == "pending approved"
    expect shop.stage(order) == "needs_trial"
    expect_conflict(shop.operator.post(release, ""), "needs_trial")
    expect_conflict(shop.operator.post(trial, verdict_on("back")), "needs_trial")
    for answer in [yes, no, verdict_on("sleeve"), `{"approved":true,"placement":null}`] {
      expect shop.operator.post(trial, answer).status() == 400
    }

    expect shop.operator.post(trial, verdict_on("chest")).json_at("trial")
      == `{"status":"approved"}`
    for query in ["placement=chest", "approved=false"] {
      expect shop.operator.post("{release}?{query}", "").status() == 400
    }

    expect shop.stage(order) == "ready"
    released = shop.operator.post(release, "")
    expect released.status() == 200 and released.int_at("production.stitches") == 7
    expect released.json_at("production.price") == "105.35"
  })
}

test "a revision fails what a placement fails, and the time of all together" {
  with_server(() => {
    shop = open_the_shop()
    order = shop.open_order()
    cramped = shop.submit(order, jacket.replace("back large", "back small"), no_hoop)
    expect shop.stage(order) == "failed_checks" and cramped.json_at("checks.failed") == `["hoop"]`
    expect cramped.json_at("placements.0.checks.failed") == `[]`
    expect cramped.json_at("placements.1.checks.failed") == `["hoop"]`

    shop.set_fabric("denim", Fabric { ..denim, max_sewing_minutes: 1 })
    expect shop.submit(order, jacket, no_hoop).json_at("checks")
      == `{"failed":[],"sewing_time":{"seconds":42,"limit_seconds":60}}`
    slow = shop.submit(order, "{jacket}place sleeve small\n{chest}", no_hoop)
    expect slow.json_at("checks")
      == `{"failed":["sewing_time"],"sewing_time":{"seconds":63,"limit_seconds":60}}`
    for at in 0..3 { expect slow.json_at("placements.{at}.checks.failed") == `[]` }
    expect_conflict(shop.ann.post("{order}/revisions/3/approval", yes), "failed_checks")
  })
}

test "a submission with a mistake in its placements is refused, and leaves no revision" {
  with_server(() => {
    shop = open_the_shop()
    order = shop.open_order()
    late = "{chest}place back large\n{back}"
    cases: List<(Text, Text)> = [
      (jacket, usual_choices),
      (jacket, "{no_hoop}&hoop="),
      (chest, no_hoop),
      (late, usual_choices),
      (late, no_hoop),
      (jacket.replace("place back", "place chest"), no_hoop),
      (jacket.replace("place chest", "place Chest"), no_hoop),
      (List.filled_by(9, i => "place p{i} small\n{chest}").join(""), no_hoop),
      (jacket.replace("back large", "back huge"), no_hoop),
      (jacket.replace("thread #ffffff\n", ""), no_hoop),
      (jacket.replace(back, "thread #ffffff\njump 60 0\n"), no_hoop),
    ]

    for (text, choices) in cases { expect shop.submit(order, text, choices).status() == 400 }
    expect shop.submit(order, jacket).text_at("field") == "hoop"
    expect shop.submit(order, chest, no_hoop).text_at("field") == "hoop"
    expect shop.ann.get(order).json_at("latest_revision") == "null"
  })
}

test "each change to a jacket repeats only the steps that it bears on" {
  with_server(() => {
    shop = open_the_shop()
    order = shop.ready_order(jacket, no_hoop)
    red = back.replace("#ffffff", "#c0392b")
    recolored =
      shop.submit_and_approve(order, "place chest small\n{chest}place back large\n{red}", no_hoop)
    expect recolored.json_at("steps_left") == `["customer_approval"]`

    lowered = red.replace("69 4", "69 3")
    restitched = shop.submit_and_approve(
      order,
      "place chest small\n{chest}place back large\n{lowered}",
      no_hoop,
    )
    expect restitched.json_at("steps_left") == `["customer_approval","trial"]`
    expect of_placements(restitched, "trial.status") == "approved pending"
    expect restitched.int_at("placements.0.trial.revision") == 1

    rehooped = shop.submit_and_approve(
      order,
      "place chest large\n{chest}place back large\n{lowered}",
      no_hoop,
    )
    expect rehooped.json_at("steps_left") == `["trial"]`
    expect of_placements(rehooped, "trial.status") == "pending approved"

    reordered = shop.submit_and_approve(
      order,
      "place back large\n{lowered}place chest large\n{chest}",
      no_hoop,
    )
    expect reordered.json_at("steps_left") == `[]`
      and of_placements(reordered, "trial.revision") == "3 4"

    swapped = shop.submit_and_approve(
      order,
      "place chest large\n{lowered}place back large\n{chest}",
      no_hoop,
    )
    expect swapped.json_at("steps_left") == `["customer_approval"]`

    fewer = shop.submit_and_approve(order, "place back large\n{chest}", no_hoop)
    expect fewer.json_at("steps_left") == `["customer_approval"]`
    expect fewer.json_at("price") == "105.15" and fewer.text_at("hoop") == "large"
  })
}

test "a rejected back stops the order, and leaves the chest its trial" {
  with_server(() => {
    shop = open_the_shop()
    order = shop.submitted_order(jacket, no_hoop)
    expect shop.ann.post("{order}/revisions/1/approval", yes).status() == 200
    expect shop.operator.post("{order}/revisions/1/trial", verdict_on("chest")).status() == 200
    rejected = shop.operator.post("{order}/revisions/1/trial", verdict_on("back", false))
    expect shop.stage(order) == "rejected" and rejected.json_at("trial") == `{"status":"rejected"}`
    expect of_placements(rejected, "trial.status") == "approved rejected"
    expect_conflict(shop.operator.post("{order}/revisions/1/production", ""), "rejected")

    again = shop.submit(order, jacket, no_hoop)
    expect again.json_at("steps_left") == `["trial"]`
    expect of_placements(again, "trial.status") == "approved pending"
  })
}

test "two placements of one sewing are each tried, and one's rejection costs both" {
  with_server(() => {
    shop = open_the_shop()
    (order, one) = (shop.open_order(), "fabric=denim&garments=1")
    cuffs = "place left small\n{chest}place right small\n{chest}"
    expect shop.submit(order, cuffs, one).json_at("price") == "27.01"
    expect shop.ann.post("{order}/revisions/1/approval", yes).status() == 200
    tried = shop.operator.post("{order}/revisions/1/trial", verdict_on("left"))
    expect of_placements(tried, "trial.status") == "approved pending"
    expect shop.operator.post("{order}/revisions/1/trial", verdict_on("right", false)).status()
      == 200

    (color, steps) = each(("#1f3a93", `["trial"]`), ("#c0392b", `["customer_approval","trial"]`))
    again = shop.submit(order, cuffs.replace("#1f3a93", color), one)
    expect again.json_at("steps_left") == steps
    expect of_placements(again, "trial.status") == "pending pending"
  })
}

test "a change to the back's hoop outdates a jacket, and repeats only that trial" {
  with_server(() => {
    shop = open_the_shop()
    order = shop.ready_order(jacket, no_hoop)
    shop.set_square_hoop("large", 150)
    expect shop.stage(order) == "outdated" and listed(shop.designer, "stage=outdated") == [order]
    expect listed(shop.operator, "stage=ready").is_empty()
    expect_conflict(shop.operator.post("{order}/revisions/1/production", ""), "outdated")

    again = shop.submit(order, jacket, no_hoop)
    expect again.json_at("steps_left") == `["trial"]`
    expect of_placements(again, "trial.status") == "approved pending"
  })
}

test "a jacket's design and picture are given whole, or a placement at a time" {
  with_server(() => {
    (shop, bo) = (open_the_shop(), sign_up("bo"))
    order = shop.ready_order(jacket, no_hoop)
    alone = shop.submitted_order(back, "{no_hoop}&hoop=large")
    for route in ["design", "picture"] {
      path = "{order}/revisions/1/{route}"
      expect shop.ann.get("{path}?placement=back").body
        == shop.ann.get("{alone}/revisions/1/{route}").body
      expect shop.ann.get("{path}?placement=sleeve").status() == 404
      expect bo.get("{path}?placement=back").status() == 404
    }

    picture = shop.ann.get("{order}/revisions/1/picture").body
    for part in [">chest<", ">back<", "#1f3a93", "#ffffff"] { expect picture.contains(part) }
    whole = shop.ann.get("{order}/revisions/1/design").body
    expect shop.submit(order, whole, no_hoop).json_at("steps_left") == `[]`
  })
}

test "a lone placement is given with its name, unless that's `main`" {
  with_server(() => {
    shop = open_the_shop()
    name = each("main", "chest")
    order = shop.submitted_order("place {name} small\n{chest}", no_hoop)
    expect shop.ann.get("{order}/revisions/1/design").body.starts_with("place chest small\n")
      == (name == "chest")
    expect shop.ann.get("{order}/revisions/1/picture").body.contains("<text") == (name == "chest")
    expect shop.ann.post("{order}/revisions/1/approval", yes).status() == 200
    expect shop.operator.post("{order}/revisions/1/trial", yes).text_at("trial.by") == "otto"
  })
}
