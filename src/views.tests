// These compare whole replies. No two fields have the same value, so none can stand in for another.
import ./samples

fn signed(name: Str, minute: Int) -> Signature {
  Signature { name, at: Moment.from_seconds(minute * 60) }
}

// The third revision, whose trial was kept from the second and whose look was rejected.
fn revision_of(text: Str) -> Revision {
  Revision {
    number: 3,
    proposal: samples.proposal_of(text),
    submitted: signed("dee", 2),
    customer: :rejected(Decision { revision: 3, by: signed("ann", 3), note: "Too dark" }),
    trials: [:approved(Decision { revision: 2, by: signed("otto", 1), note: "Lies flat" })],
  }
}

// Joins lines of JSON that were split to be read.
fn one_line(lines: Str) -> Text { lines.lines().map(line => line.trim()).join("") }

test "a revision shows its terms, its price, its measurements and its verdicts" {
  shown = of_revision(
    revision_of(samples.leaf + "stitch 51 2\n".repeat(7) + "stitch 45 -1"),
    is_outdated: false,
  )
  expect json.encode(shown) == one_line(`
    {"number":3,"submitted":{"by":"dee","at":"1970-01-01T00:02:00.000Z"},
    "steps_left":["shop_checks","customer_approval"],
    "fabric":"denim","hoop":"small","garments":40,"colors":["#008000","#a52a2a"],"stitches":12,
    "price":105.60,"rates":{"per_order":25.00,"per_garment":2.00,"per_thousand_stitches":1.25},
    "checks":{"failed":["hoop","long_stitches","crowded_patches"],
      "hoop":{"needed_mm":[102.0,4.0],"limit_mm":[100.0,60.0]},
      "size":{"width_mm":51.0,"height_mm":3.0,"limit_mm":80.0},
      "long_stitches":{"longest_mm":42.1,"limit_mm":5.0,"count":2,"worst":[
        {"stitch":5,"length_mm":42.1,"from_mm":[9.0,0.0],"to_mm":[51.0,2.0]},
        {"stitch":12,"length_mm":6.8,"from_mm":[51.0,2.0],"to_mm":[45.0,-1.0]}]},
      "crowded_patches":{"most_stitches":7,"limit":4,"count":1,"worst":[
        {"center_mm":[52.0,1.1],"stitches":7}]},
      "sewing_time":{"seconds":52,"limit_seconds":120}},
    "customer_approval":{"status":"rejected","revision":3,
      "by":"ann","at":"1970-01-01T00:03:00.000Z","note":"Too dark"},
    "trial":{"status":"approved","revision":2,
      "by":"otto","at":"1970-01-01T00:01:00.000Z","note":"Lies flat"}}
    `)
}

test "a revision counts the faults that it doesn't list" {
  var text = "thread #000000\n"
  for i in 0..30 { text.add("stitch {i * 10} 0\n".repeat(5)) }
  shown = of_revision(revision_of(text), is_outdated: false).checks
  expect shown.long_stitches.count == 29 and shown.long_stitches.worst.size == 20
  expect shown.crowded_patches.count == 30 and shown.crowded_patches.worst.size == 20
}

test "an order in production shows what's being sewn, and what it costs" {
  ready = Order { ..samples.new_order(), latest: revision_of(samples.leaf) }
  expect of_production(ready) is none
  expect of_production(Order { ..ready, released: signed("olga", 4) }) == ProductionView {
    revision: 3,
    released: SignatureView { by: "olga", at: Moment.from_seconds(240) },
    garments: 40,
    stitches: 4,
    price: 105.20,
  }
}
