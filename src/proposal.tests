import ./samples { dot, leaf, placed, proposal_of, terms }

test "every stitch is priced, and the order's total is rounded once" {
  expect price(8_000, terms) == 505.00  // 25 + 40 * (2 + 8 * 1.25)
  expect price(8_001, terms) == 505.05
  expect price(3, Terms { ..terms, garments: 1 }) == 27.00
  expect price(4, Terms { ..terms, garments: 1 }) == 27.01  // Half a cent goes up.
}

test "the dearest order can be priced" {
  prices = Prices { per_order: 100_000, per_garment: 100_000, per_thousand_stitches: 100_000 }
  expect price(500_000, Terms { ..terms, prices, garments: 100_000 }) == 5_010_000_100_000
}

// Says which approvals of the leaf would still hold after a change.
fn still_covered(
  text: Str,
  new_terms: Terms = terms,
  hoop_name: Str = "small",
  size: Hoop = samples.hoop,
) -> Text {
  before = proposal_of(leaf)
  after = proposal_of(text, new_terms, hoop_name, size)
  match (after.has_same_look_and_price(before), after.sewing(0) == before.sewing(0)) {
    (true, true) => "both"
    (true, false) => "customer"
    (false, true) => "trial"
    (false, false) => "neither"
  }
}

test "how a design is written doesn't matter" {
  expect still_covered("// Again\n" + leaf.replace("3 0", "3.0  0").replace("a52a", "A52A"))
    == "both"
}

test "a change of color alone keeps the trial" {
  expect still_covered(leaf.replace("#a52a2a", "#a52a2b")) == "trial"
  expect still_covered(leaf.replace("#a52a2a", "#008000")) == "trial"
}

test "any change of the moves keeps nothing, even moving a change of thread" {
  expect still_covered(leaf.replace("9 0", "9 0.1")) == "neither"
  expect still_covered(leaf.replace("9 0", "0 9")) == "neither"
  expect still_covered(leaf + "trim") == "neither"
  expect still_covered(leaf + "jump 0 0") == "neither"
  expect still_covered(leaf.replace("stitch 3 0\nthread #a52a2a", "thread #a52a2a\nstitch 3 0"))
    == "neither"
}

test "a change of terms keeps the approvals that it has no bearing on" {
  expect still_covered(leaf, Terms { ..terms, fabric_name: "silk" }) == "neither"
  expect still_covered(leaf, Terms { ..terms, garments: 41 }) == "trial"
  expect still_covered(leaf, Terms { ..terms, prices: Prices { ..terms.prices, per_order: 26 } })
    == "trial"

  expect still_covered(leaf, hoop_name: "magnetic") == "customer"
  expect still_covered(leaf, size: Hoop { width_mm: 90, height_mm: 60 }) == "customer"

  faster = Fabric { ..terms.fabric, stitches_per_minute: 900 }
  expect still_covered(leaf, Terms { ..terms, fabric: faster }) == "customer"
  stricter = Fabric { ..terms.fabric, max_stitch_mm: 4 }
  expect still_covered(leaf, Terms { ..terms, fabric: stricter }) == "both"
}

test "each placement is checked in its own hoop" {
  expect placed([("chest", 18, leaf), ("back", 40, dot)]).passes_checks()
  swapped = placed([("chest", 40, leaf), ("back", 18, dot)])
  expect Check.all.filter(check => not swapped.passes(check)) == [:hoop]
}

test "the placements' times together may reach the limit, but not pass it" {
  minute = dot + "jump 0 0\n".repeat(39)
  expect placed([("left", 40, minute), ("right", 40, minute)]).passes_checks()
  longer = placed([("left", 40, minute), ("right", 40, minute + "jump 0 0")])
  expect Check.all.filter(check => not longer.passes(check)) == [:sewing_time]
}

test "the placements' stitches are priced together, and rounded once" {
  one_garment = Terms { ..terms, garments: 1 }
  expect placed([("left", 40, leaf), ("right", 40, leaf)], one_garment).price == 27.01
}

test "the look is each name's design, in any order and any hoop" {
  free = Terms { ..terms, prices: Prices { ..terms.prices, per_thousand_stitches: 0 } }
  seen = placed([("chest", 40, leaf), ("back", 40, dot)], free)
  expect placed([("back", 50, dot), ("chest", 60, leaf)], free).has_same_look_and_price(seen)

  changed = [
    placed([("chest", 40, leaf)], free),
    placed([("chest", 40, leaf), ("back", 40, dot), ("sleeve", 40, dot)], free),
    placed([("chest", 40, leaf), ("sleeve", 40, dot)], free),
    placed([("back", 40, leaf), ("chest", 40, dot)], free),
    placed([("chest", 40, leaf), ("back", 40, dot + "trim")], free),
    placed([("chest", 40, leaf), ("back", 40, dot.replace("#000000", "#000001"))], free),
  ]

  for proposed in changed { expect not proposed.has_same_look_and_price(seen) }
}

test "a submission on other terms is just what it would have been from the start" {
  chosen = each(
    terms,
    Terms { ..terms, prices: Prices { ..terms.prices, per_thousand_stitches: 9 } },
    Terms { ..terms, fabric: Fabric { ..terms.fabric, max_stitch_mm: 1, stitches_per_minute: 9 } },
  )
  size = each(samples.hoop, Hoop { width_mm: 10, height_mm: 10 })
  measured = Submission(samples.parse_placements(leaf), [samples.hoop], terms)
  expect measured.under([size], chosen).proposal == proposal_of(leaf, chosen, size: size)
}

test "a fingerprint stays the same from release to release" {
  expect fingerprint(samples.parse_design("thread #000000\njump -1 2\nstitch 3 4\ntrim").moves)
    == "da4e3eec3a771a4f5afc27fa46c5ff07be30f23b7ddd04acf632c28c413db250"
}
