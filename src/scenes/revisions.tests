// Submitting a design, and getting back its measurements, its text and its picture.
import json
import server/scenarios
import ../main { with_server }
import ../samples { leaf }
import ./shop { open_the_shop, restart_after_power_loss, sign_up, usual_choices }

with scenarios

test "each revision is measured and priced, and keeps its price when the rates change" {
  with_server(() => {
    shop = open_the_shop()
    order = shop.open_order()
    first = shop.submit(order, leaf)
    expect first.status() == 201 and first.int_at("number") == 1 and first.int_at("stitches") == 4
    expect first.json_at("price") == "105.20" and first.json_at("checks.failed") == "[]"
    expect first.json_at("rates") == json.encode(samples.prices)

    shop.raise_prices()
    expect shop.submit(order, leaf + "stitch 9 1").json_at("price") == "150.50"
    expect shop.ann.get(order).int_at("latest_revision") == 2
    expect shop.ann.get("{order}/revisions/1").body == first.body
    for number in [0, 3] {
      expect shop.ann.get("{order}/revisions/{number}").status() == 404
    }
  })
}

test "a failed check says what was measured, and where" {
  with_server(() => {
    shop = open_the_shop()
    expect shop.owner.put("/hoops/small", json.encode(samples.hoop)).status() == 200
    shop.set_fabric("denim", samples.fabric)
    reply = shop.submit(shop.open_order(), leaf + "stitch 51 2\n".repeat(5))
    expect reply.json_at("checks.failed") == `["hoop","long_stitches","crowded_patches"]`
    expect reply.json_at("checks.hoop") == `{"needed_mm":[102.0,4.0],"limit_mm":[100.0,60.0]}`
    expect reply.json_at("checks.size") == `{"width_mm":51.0,"height_mm":2.0,"limit_mm":80.0}`
    expect reply.json_at("checks.sewing_time") == `{"seconds":49,"limit_seconds":120}`
    expect reply.json_at("checks.long_stitches.worst")
      == `[{"stitch":5,"length_mm":42.1,"from_mm":[9.0,0.0],"to_mm":[51.0,2.0]}]`
    expect reply.json_at("checks.crowded_patches.worst")
      == `[{"center_mm":[52.0,1.1],"stitches":5}]`
  })
}

test "a submission that can't be used is refused, and leaves no revision" {
  with_server(() => {
    shop = open_the_shop()
    order = shop.open_order()
    expect shop.submit(order, leaf + "stitch 1.25 0")
      .text_at("message")
      .starts_with("line 7: a position")
    expect shop.submit(order, leaf, "fabric=silk&hoop=small&garments=1").text_at("field")
      == "fabric"
    expect shop.submit(order, leaf, "fabric=denim&hoop=big&garments=1").text_at("field") == "hoop"
    expect shop.submit(order, leaf, "fabric=denim&hoop=small&garments=0").status() == 400
    expect shop.submit("/orders/none", leaf).status() == 404
    latin1 = concat([leaf, "// caf", [0xe9]])
    sent = shop.designer.call_with_bytes("POST", "{order}/revisions?{usual_choices}", latin1)
    expect sent.text_at("error") == "bad_design"
    for other in [shop.ann, shop.operator] {
      expect other.post("{order}/revisions?{usual_choices}", leaf, :text).status() == 403
    }

    expect shop.ann.get(order).json_at("latest_revision") == "null"
  })
}

test "each revision's design comes back in its own colors, after a power failure" {
  with_server(() => {
    shop = open_the_shop()
    order = shop.open_order()
    designs = [
      "thread #008000\njump -1.5 0.0\nstitch 0.0 2.0\ntrim\n",
      "thread #0000ff\njump -1.5 0.0\nstitch 0.0 2.0\ntrim\n",
      "thread #0000ff\nstitch 4.0 -0.1\n",
    ]

    for text in designs { expect shop.submit(order, text).status() == 201 }
    restart_after_power_loss()
    for at, text in designs {
      expect shop.operator.get("{order}/revisions/{at + 1}/design").body == text
    }

    expect sign_up("bo").get("{order}/revisions/1/design").status() == 404
  })
}

test "the customer gets a picture of the revision" {
  with_server(() => {
    shop = open_the_shop()
    order = shop.open_order()
    expect shop.submit(order, leaf).status() == 201
    picture = shop.ann.get("{order}/revisions/1/picture")
    expect picture.header("content-type").starts_with("image/svg+xml")
    expect picture.body.contains(`stroke="#a52a2a"`)
    expect sign_up("bo").get("{order}/revisions/1/picture").status() == 404
  })
}

test "a design without a `place` line can be asked for as `main`, and by no other name" {
  with_server(() => {
    shop = open_the_shop()
    order = shop.submitted_order(leaf)
    for path in ["{order}/revisions/1/design", "{order}/revisions/1/picture"] {
      expect shop.ann.get("{path}?placement=main").body == shop.ann.get(path).body
      for name in ["chest", "Main", ""] {
        expect shop.ann.get("{path}?placement={name}").status() == 404
      }
    }
  })
}
