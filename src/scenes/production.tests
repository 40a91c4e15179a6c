// Releasing an order for sewing.
import json
import server/scenarios { BodyType }
import ../main { with_server }
import ../samples { leaf }
import ./shop { Shop, chevron, no, open_the_shop, yes }

with scenarios

test "a recolored order is sewn at its approved price with no new trial, and is then final" {
  with_server(() => {
    shop = open_the_shop()
    order = shop.ready_order()
    expect shop.submit(order, leaf.replace("#008000", "#0000ff")).int_at("trial.revision") == 1
    second = "{order}/revisions/2"
    expect shop.operator.post("{order}/revisions/1/production", "").text_at("error") == "superseded"
    expect shop.operator.post("{second}/production", "").text_at("error") == "needs_customer"
    expect shop.ann.post("{second}/approval", yes).status() == 200

    shop.raise_prices()
    for other in [shop.owner, shop.designer, shop.ann] {
      expect other.post("{second}/production", "").status() == 403
    }

    released = shop.operator.post("{second}/production", "")
    expect released.text_at("stage") == "in_production"
    expect released.int_at("production.revision") == 2
      and released.int_at("production.stitches") == 4
    expect released.json_at("production.price") == "105.20"
    expect released.int_at("production.garments") == 40

    expect shop.submit(order, leaf).text_at("error") == "in_production"
    expect shop.ann.post("{second}/approval", no).text_at("error") == "in_production"
    expect shop.operator.post("{second}/trial", no).text_at("error") == "in_production"
    expect shop.operator.post("{second}/production", "").text_at("error") == "in_production"
  })
}

test "a verdict that's sent to the release is refused" {
  with_server(() => {
    shop = open_the_shop()
    order = shop.ready_order(chevron)
    release = "{order}/revisions/1/production"
    expect shop.operator.post(release, `{"approved":false,"note":"Puckers"}`).status() == 400
    expect shop.operator.post(release, yes).status() == 400
    expect shop.operator.post(release, "no", :text).status() == 400
    expect shop.stage(order) == "ready"

    released = shop.operator.post(release, `{}`)
    expect released.status() == 200 and released.json_at("production.price") == "105.15"
    expect shop.stage(order) == "in_production"

    other = shop.ready_order(chevron)
    expect shop.operator.post("{other}/revisions/1/production", "").status() == 200
    expect shop.stage(other) == "in_production"
  })
}

// Sends the body to each step of an order that's ready, as the one who takes that step.
fn Shop.expect_only_a_plain_release_to_sew(self, body: Str, body_type: BodyType) {
  is_plain = body == "" or body.words().list().join("") == `{}`
  for (who, step) in [(@ann, "approval"), (@operator, "trial"), (@operator, "production")] {
    order = @ready_order()
    revision = "{order}/revisions/1"
    before = (@ann.get(order).body, @ann.get(revision).body)
    status = who.post("{revision}/{step}", body, body_type).status()
    expect (@stage(order) == "in_production") == (step == "production" and is_plain)
    if step == "production" {
      expect status == if is_plain { 200 } else { 400 }
    }

    if status != 200 {
      expect (@ann.get(order).body, @ann.get(revision).body) == before
    }
  }
}

test "whatever JSON is sent to a step, only an empty release starts production" (
  sent: json.Sample,
) {
  with_server(() => {
    open_the_shop().expect_only_a_plain_release_to_sew(json.encode(sent.tree()), :json)
  })
}

test "only no body or an empty object is a release, whatever its content type" {
  bodies = [
    "",
    `{}`,
    " \{\r\n}\n",
    " ",
    `{`,
    `[]`,
    `{}{}`,
    `{} no`,
    `{"note":"Puckers"}`,
    `{"approved":null}`,
    `{"approved":false,"approved":true}`,
    "approved=false",
    no,
  ]

  with_server(() => {
    (shop, body_type) = (open_the_shop(), each(BodyType.json, :form, :text, :bytes))
    for body in bodies { shop.expect_only_a_plain_release_to_sew(body, body_type) }
  })
}

test "a release with any query is refused" {
  with_server(() => {
    shop = open_the_shop()
    order = shop.ready_order()
    release = "{order}/revisions/1/production"
    for query in ["approved=false", "placement=main", "no", "no=", "=", "&", "%", ""] {
      for body in ["", `{}`] {
        expect shop.operator.post("{release}?{query}", body).status() == 400
      }
    }

    expect shop.stage(order) == "ready"
    expect shop.operator.post(release, "").status() == 200
  })
}

test "a design that exceeds the hoop gets no further, even if it was approved in a larger one" {
  with_server(() => {
    shop = open_the_shop()
    order = shop.ready_order()
    expect shop.owner.put("/hoops/tiny", `{"width_mm":17.9,"height_mm":10}`).status() == 200
    expect shop.submit(order, leaf, "fabric=denim&hoop=tiny&garments=40").status() == 201
    expect shop.operator.post("{order}/revisions/2/trial", yes).text_at("error") == "failed_checks"
    expect shop.operator.post("{order}/revisions/2/production", "").text_at("error")
      == "failed_checks"
  })
}
