// These compare whole replies. No two fields have the same value, so none can stand in for another.
import ./samples { signed }
import ./state { seen_whole }

// The third revision, whose trial was kept from the second and whose look was rejected.
fn revision_of(text: Str) -> Revision {
  Revision {
    number: 3,
    proposal: samples.proposal_of(text),
    submitted: signed("dee", 2),
    customer: :rejected(Decision { revision: 3, by: signed("ann", 3), note: "Too dark" }),
    trials: [:approved(Decision { revision: 2, by: signed("otto", 1), note: "Lies flat" })],
  }
}

// Joins lines of JSON that were split to be read.
fn one_line(lines: Str) -> Text { lines.lines().map(line => line.trim()).join("") }

test "a revision shows its terms, its price, its measurements and its verdicts" {
  shown =
    of_revision(seen_whole(revision_of(samples.leaf + "stitch 51 2\n".repeat(7) + "stitch 45 -1")))
  checks = one_line(`
    {"failed":["hoop","long_stitches","crowded_patches"],
      "hoop":{"needed_mm":[102.0,4.0],"limit_mm":[100.0,60.0]},
      "size":{"width_mm":51.0,"height_mm":3.0,"limit_mm":80.0},
      "long_stitches":{"longest_mm":42.1,"limit_mm":5.0,"count":2,"worst":[
        {"stitch":5,"length_mm":42.1,"from_mm":[9.0,0.0],"to_mm":[51.0,2.0]},
        {"stitch":12,"length_mm":6.8,"from_mm":[51.0,2.0],"to_mm":[45.0,-1.0]}]},
      "crowded_patches":{"most_stitches":7,"limit":4,"count":1,"worst":[
        {"center_mm":[52.0,1.1],"stitches":7}]},
      "sewing_time":{"seconds":52,"limit_seconds":120}}
    `)
  trial = one_line(`
    {"status":"approved","revision":2,
      "by":"otto","at":"1970-01-01T00:01:00.000Z","note":"Lies flat"}
    `)
  expect json.encode(shown)
    == one_line(`
      {"number":3,"submitted":{"by":"dee","at":"1970-01-01T00:02:00.000Z"},
      "steps_left":["shop_checks","customer_approval"],
      "fabric":"denim","hoop":"small","garments":40,"colors":["#008000","#a52a2a"],"stitches":12,
      "price":105.60,"rates":{"per_order":25.00,"per_garment":2.00,"per_thousand_stitches":1.25},
      "checks":CHECKS,
      "customer_approval":{"status":"rejected","revision":3,
        "by":"ann","at":"1970-01-01T00:03:00.000Z","note":"Too dark"},
      "trial":TRIAL,
      "placements":[{"name":"main","hoop":"small","colors":["#008000","#a52a2a"],"stitches":12,
        "checks":CHECKS,"trial":TRIAL}]}
      `)
      .replace("CHECKS", checks)
      .replace("TRIAL", trial)
}

const long_leaf = samples.leaf + "stitch 15 0"
const wide_leaf = samples.leaf + samples.dot

// The first has a long stitch, and the second leaves its hoop.
fn two_placements(take trials: List<Verdict>) -> Revision {
  proposed = samples.placed([("back", 40, long_leaf), ("chest", 30, wide_leaf)])
  Revision { ..revision_of(samples.leaf), proposal: proposed, trials }
}

test "a revision with several placements shows their totals, and each as it would be alone" {
  revision = two_placements([:pending, revision_of(samples.leaf).trials[0]])
  shown = of_revision(seen_whole(revision))
  expect json.encode(RevisionView { ..shown, placements: [] }) == one_line(`
    {"number":3,"submitted":{"by":"dee","at":"1970-01-01T00:02:00.000Z"},
    "steps_left":["shop_checks","customer_approval","trial"],
    "fabric":"denim","hoop":null,"garments":40,
    "colors":["#008000","#a52a2a","#008000","#a52a2a","#000000"],"stitches":10,
    "price":105.50,"rates":{"per_order":25.00,"per_garment":2.00,"per_thousand_stitches":1.25},
    "checks":{"failed":["hoop","long_stitches"],"sewing_time":{"seconds":110,"limit_seconds":120}},
    "customer_approval":{"status":"rejected","revision":3,
      "by":"ann","at":"1970-01-01T00:03:00.000Z","note":"Too dark"},
    "trial":{"status":"pending"},"placements":[]}
    `)

  alone = [samples.placed([("back", 40, long_leaf)]), samples.placed([("chest", 30, wide_leaf)])]
  for at, proposed in alone {
    by_itself = Revision { ..revision, proposal: proposed, trials: [revision.trials[at]] }
    expect of_revision(seen_whole(by_itself)).placements == [shown.placements[at]]
  }
}

test "several trials are rejected if any is, or else pending if any is" {
  decision = samples.decided(3)
  (no, waiting, yes) = (Verdict.rejected(decision), Verdict.pending, Verdict.approved(decision))
  cases = [
    (no, no, "rejected"),
    (no, waiting, "rejected"),
    (no, yes, "rejected"),
    (waiting, waiting, "pending"),
    (waiting, yes, "pending"),
    (yes, yes, "approved"),
  ]
  is_swapped = each(false, true)
  for (one, other, status) in cases {
    shown =
      of_revision(seen_whole(two_placements(if is_swapped { [other, one] } else { [one, other] })))
    expect json.encode(shown.trial) == json.object().put("status", status).finish()
  }
}

test "a revision counts the faults that it doesn't list" {
  var text = "thread #000000\n"
  for i in 0..30 { text.add("stitch {i * 10} 0\n".repeat(5)) }
  shown = of_revision(seen_whole(revision_of(text))).placements[0].checks
  expect shown.long_stitches?.count == 29 and shown.long_stitches?.worst.size == 20
  expect shown.crowded_patches?.count == 30 and shown.crowded_patches?.worst.size == 20
}

test "an order in production shows what's being sewn, and what it costs" {
  ready = Order { ..samples.new_order(), latest: revision_of(samples.leaf) }
  expect of_production(ready) is none
  expect of_production(Order { ..ready, released: signed("olga", 4) }) == ProductionView {
    revision: 3,
    released: SignatureView { by: "olga", at: Moment.from_seconds(240) },
    garments: 40,
    stitches: 4,
    price: 105.20,
  }
}
