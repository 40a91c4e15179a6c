// These tests break each rule in `State.rules` on purpose. The routes never do, so nothing else
// would notice if a rule were weakened or removed.
import sim
import tasks
import ./checks { Check }
import ./order { Decision, Verdict }
import ./proposal { Terms }
import ./samples { decided, dot, leaf, proposal_of, remark, signed, submitted, terms }

// For views.tests, which can't make one.
pub fn seen_whole(take revision: Revision) -> SeenRevision {
  SeenRevision { revision, is_outdated: false, hides_customer: false }
}

// Returns the name of the rule that the edit breaks, if any.
fn broken_rule(before: State, user_id: Str, role: Int = 0, make_edit: fn(edit State)) -> Text? {
  broken_rule_in_tx(before, saved_state.fake_tx(user_id, Moment.epoch(), role), make_edit)
}

// The same, for a test that sets up the accounts in `tx` itself.
fn broken_rule_in_tx(before: State, take tx: Tx, make_edit: fn(edit State)) -> Text? {
  var after = copy before
  make_edit(edit after)
  saved_state.run_rules(before, after, edit tx)
  tx.broken_rule.map(failure => "{failure.text()}")
}

fn change_catalog(edit state: State, part: Int) {
  match part {
    0 => state.hoops.put("small", samples.hoop)
    1 => state.fabrics.put("denim", samples.fabric)
    else => state.prices = samples.prices
  }
}

test "only the owner changes the catalog" {
  part = each(0..3)
  expect broken_rule(State {}, "olga", owner_role, state => change_catalog(edit state, part))
    is none
  expect broken_rule(State {}, "ann", 0, state => change_catalog(edit state, part))
    == "only the owner changes the catalog"
}

test "only the owner appoints staff" {
  duties = Duties { is_operator: true }
  expect broken_rule(State {}, "olga", owner_role, state => state.appoint("ann", duties)) is none
  expect broken_rule(State {}, "ann", 0, state => state.appoint("ann", duties))
    == "only the owner appoints staff"
}

test "whoever changes a role is still an owner afterward" {
  var tx = saved_state.fake_tx("", Moment.epoch(), owner_role)
  olga = members.add_account(edit tx, "olga", members.no_password(), database)
  members.set_role(edit tx, olga.id, 0, members.allowed_by_app(), database)
  expect broken_rule_in_tx(State {}, tx, _ => {})
    == "whoever changes a role is still an owner afterward"
}

fn shop_with(take row: Order) -> State {
  var state = State {}
  state.appoint("dee", Duties { is_designer: true })
  state.appoint("otto", Duties { is_operator: true })
  state.hoops.put("small", samples.hoop)
  state.fabrics.put("denim", samples.fabric)
  state.prices = samples.prices
  state.add_order("1", row)
  state
}

// Returns the rule that's broken if `user_id` edits an order in this way.
fn broken_by_edit(row: Order, user_id: Str, make_edit: fn(edit Order)) -> Text? {
  broken_rule(shop_with(row), user_id, 0, state => { _ = state.orders.update("1", make_edit) })
}

test "an order is never removed" {
  expect broken_rule(shop_with(samples.new_order()), "dee", 0, state => state.orders.remove("1"))
    == "an order is never removed"
}

fn Order.edit_latest(edit self, make_edit: fn(edit Revision)) {
  if edit @latest is some(latest) { make_edit(edit latest) }
}

fn second_revision(
  text: Str = leaf,
  customer: Verdict = :pending,
  trials: [Verdict] = [:pending],
) -> Revision {
  Revision { number: 2, proposal: proposal_of(text), submitted: signed("dee"), customer, trials }
}

test "a revision is never edited or lost" {
  (rule, longer) = ("a revision is never edited or lost", proposal_of(leaf + "stitch 9 1"))
  row = submitted(leaf)
  expect broken_by_edit(row, "dee", it => it.edit_latest(latest => { latest.proposal = longer }))
    == rule
  expect broken_by_edit(row, "dee", it => it.edit_latest(latest => latest.submitted = signed("bo")))
    == rule
  expect broken_by_edit(row, "dee", it => { it.latest = none }) == rule
  expect broken_by_revision(row, Revision { ..second_revision(), number: 3 }) == rule
  expect broken_by_edit(row, "dee", it => {
    _ = it.revise(longer, signed("dee")) catch _ { return }
  }) == rule

  var shop = shop_with(row)
  shop.superseded.put(("1", 0), row.latest else panic("it was submitted"))
  expect broken_rule(shop, "dee", 0, state => state.superseded.remove(("1", 0))) == rule
  shop.patterns.put(("1", "a"), Pattern { moves: [] })
  expect broken_rule(shop, "dee", 0, state => state.patterns.remove(("1", "a"))) == rule
}

test "no earlier revision is made up" {
  (rule, row) = ("no earlier revision is made up", submitted(leaf))
  first = row.latest else panic("it was submitted")
  for (key, forged) in [(("1", 1), first), (("1", 2), second_revision()), (("2", 1), first)] {
    expect broken_rule(shop_with(row), "dee", 0, state => state.superseded.insert(key, forged))
      == rule
  }

  expect broken_rule(shop_with(row), "dee", 0, state => {
    for number in [0, 1] { state.superseded.insert(("1", number), first) }
    state.orders.put("1", Order { ..row, latest: second_revision() })
  }) == rule

  expect broken_by_revision(samples.new_order(), first) is none
  expect broken_by_revision(samples.new_order(), second_revision()) == rule
}

test "only a designer opens an order or submits to one" {
  name = each("dee", "ann", "otto")
  rule: Text? = if name == "dee" {
    none
  } else {
    "only a designer opens an order or submits to one"
  }

  row = samples.new_order()
  expect broken_rule(shop_with(row), name, 0, state => state.add_order("2", row)) == rule
  expect broken_by_revision(
    row,
    Revision { ..second_revision(), number: 1, submitted: signed(name) },
    name,
  ) == rule
  expect broken_by_revision(
    submitted(leaf),
    Revision { ..second_revision(), submitted: signed(name) },
    name,
  ) == rule
}

fn broken_by_proposing(proposed: Proposal) -> Text? {
  broken_by_edit(samples.new_order(), "dee", it => {
    _ = it.revise(proposed, signed("dee")) catch _ { return }
  })
}

test "a new revision uses the catalog as it is" {
  expect broken_by_proposing(proposal_of(leaf)) is none
  stale = each(
    proposal_of(leaf, Terms { ..terms, prices: Prices { ..terms.prices, per_order: 26 } }),
    proposal_of(leaf, size: Hoop { width_mm: 200, height_mm: 60 }),
    proposal_of(leaf, hoop_name: "magnetic"),
    proposal_of(leaf, Terms { ..terms, fabric: Fabric { ..terms.fabric, max_stitch_mm: 9 } }),
    proposal_of(leaf, Terms { ..terms, fabric_name: "silk" }),
  )
  expect broken_by_proposing(stale) == "a new revision uses the catalog as it is"
}

// Returns the rule that's broken by a new revision that keeps one approval, whatever has changed.
fn broken_by_keeping(approval: Approval, proposed: Proposal) -> Text? {
  row = samples.approved(leaf)
  previous = row.latest else panic("it was submitted")
  var next = Revision { ..second_revision(), proposal: proposed }
  if approval == :customer {
    next.customer = previous.customer
  } else {
    next.trials = previous.trials
  }

  broken_by_revision(row, next)
}

test "the customer approved this look and price" {
  rule = "the customer approved this look and price"
  approve = submitted(leaf)
  expect broken_by_edit(
    approve,
    "ann",
    it => it.approve(1, :customer, remark("ann"), is_outdated: false) catch _ {},
  ) is none
  expect broken_by_edit(
    approve,
    "dee",
    it => it.approve(1, :customer, remark(), is_outdated: false) catch _ {},
  ) == rule

  expect broken_by_keeping(:customer, proposal_of(leaf, hoop_name: "magnetic")) is none
  changed = [
    proposal_of(leaf + "trim"),
    proposal_of(leaf.replace("#008000", "#0000ff")),
    proposal_of(leaf, Terms { ..terms, fabric_name: "silk" }),
    proposal_of(leaf, Terms { ..terms, prices: Prices { ..terms.prices, per_order: 26 } }),
    // Half as many garments, for the same total.
    proposal_of(leaf, Terms {
      ..terms,
      garments: 20,
      prices: Prices { ..terms.prices, per_order: 65.10 },
    }),
  ]

  for proposed in changed { expect broken_by_keeping(:customer, proposed) == rule }
}

test "an operator approved a trial of this sewing" {
  rule = "an operator approved a trial of this sewing"
  var row = submitted(leaf)
  row.approve(1, :customer, remark(), is_outdated: false)
  expect broken_by_edit(
    row,
    "otto",
    it => it.approve(1, :trial(0), remark("otto"), is_outdated: false) catch _ {},
  ) is none
  expect broken_by_edit(
    row,
    "dee",
    it => it.approve(1, :trial(0), remark(), is_outdated: false) catch _ {},
  ) == rule

  expect broken_by_keeping(:trial(0), proposal_of(leaf.replace("#008000", "#0000ff"))) is none
  changed = [
    proposal_of(leaf + "trim"),
    proposal_of(leaf, Terms { ..terms, fabric_name: "silk" }),
    proposal_of(leaf, hoop_name: "magnetic"),
    proposal_of(leaf, size: Hoop { width_mm: 90, height_mm: 60 }),
    proposal_of(leaf, Terms {
      ..terms,
      fabric: Fabric { ..terms.fabric, stitches_per_minute: 90 },
    }),
  ]

  for proposed in changed { expect broken_by_keeping(:trial(0), proposed) == rule }
}

test "a revision keeps the approvals that still apply" {
  rule = "a revision keeps the approvals that still apply"
  expect broken_by_keeping(each(samples.approvals), proposal_of(leaf)) == rule
  recolored = second_revision(leaf.replace("#008000", "#0000ff"))
  expect broken_by_revision(samples.approved(leaf), recolored) == rule
}

// Returns the rule that's broken if `user_id` sets a verdict, without asking whether they may.
fn broken_by_verdict(row: Order, user_id: Str, approval: Approval, verdict: Verdict) -> Text? {
  broken_by_verdict_in(shop_with(row), user_id, approval, verdict)
}

fn broken_by_verdict_in(shop: State, user_id: Str, approval: Approval, verdict: Verdict) -> Text? {
  broken_rule(shop, user_id, 0, state => {
    _ = state.orders.update("1", it => it.edit_latest(latest => match approval {
      :customer => latest.customer = verdict
      :trial(at) => latest.trials[at] = verdict
    }))
  })
}

// Returns the rule that's broken if `user_id` makes `next` the latest revision, in a shop whose
// catalog has its terms.
fn broken_by_revision(row: Order, next: Revision, user_id: Str = "dee") -> Text? {
  var shop = shop_with(row)
  chosen = next.proposal.terms
  for placement in next.proposal.placements { shop.hoops.put(placement.hoop_name, placement.hoop) }
  shop.fabrics.put(chosen.fabric_name, chosen.fabric)
  shop.prices = chosen.prices
  broken_rule(shop, user_id, 0, state => {
    if row.latest is some(previous) { state.superseded.insert(("1", previous.number), previous) }
    state.orders.put("1", Order { ..row, latest: next })
  })
}

fn decider_of(approval: Approval) -> Text {
  if approval == :customer { "ann" } else { "otto" }
}

test "only whoever decides a step rejects it" {
  (rule, approval) = ("only whoever decides a step rejects it", each(samples.approvals))
  row = if each(true, false) { submitted(leaf) } else { samples.approved(leaf) }
  for name in ["ann", "otto", "dee", "bo"] {
    expect broken_by_verdict(row, name, approval, :rejected(decided(1, name)))
      == if name == decider_of(approval) { none } else { rule }
  }
}

test "a new revision doesn't start out rejected" {
  var row = submitted(leaf)
  row.reject(1, :customer, remark(), is_outdated: false)
  expect broken_by_revision(row, second_revision()) is none
  expect broken_by_revision(row, second_revision(leaf, :rejected(decided(1))))
    == "only whoever decides a step rejects it"
}

test "a verdict isn't cleared or rewritten" {
  (rule, approval) = ("a verdict isn't cleared or rewritten", each(samples.approvals))
  name = decider_of(approval)
  var row = samples.approved(leaf)
  for verdict in [Verdict.pending, :approved(decided(1, name))] {
    expect broken_by_verdict(row, name, approval, verdict) == rule
  }

  row.reject(1, approval, remark(), is_outdated: false)
  for verdict in [Verdict.pending, :approved(decided(1, name)), :rejected(decided(1, name))] {
    expect broken_by_verdict(row, name, approval, verdict) == rule
  }
}

test "the checks come first, then the customer, then the trial" {
  rule = "the checks come first, then the customer, then the trial"
  (by_ann, by_otto) = (Verdict.approved(decided(1, "ann")), Verdict.approved(decided(1, "otto")))
  expect broken_by_verdict(submitted(leaf + "stitch 20 0"), "ann", :customer, by_ann) == rule
  expect broken_by_verdict(submitted(leaf), "otto", :trial(0), by_otto) == rule

  var unwanted = submitted(leaf), puckered = submitted(leaf)
  unwanted.reject(1, :customer, remark(), is_outdated: false)
  expect broken_by_verdict(unwanted, "otto", :trial(0), by_otto) == rule
  puckered.reject(1, :trial(0), remark(), is_outdated: false)
  expect broken_by_verdict(puckered, "ann", :customer, by_ann) == rule

  // Someone who is both the customer and an operator still takes one step at a time.
  ottos = Order { ..submitted(leaf), customer_id: "otto" }
  expect broken_by_edit(ottos, "otto", it => it.edit_latest(latest => {
    (latest.customer, latest.trials[0]) = (by_otto, by_otto)
  })) == rule

  // Nor can a designer who is the customer submit a revision that's already approved.
  dees = Order { ..submitted(leaf), customer_id: "dee" }
  expect broken_by_revision(dees, second_revision(leaf, :approved(decided(2, "dee")))) == rule
}

// The ways in which the owner can outdate an order.
fn outdate(edit state: State, way: Int) {
  match way {
    0 => state.hoops.remove("small")
    1 => state.fabrics.remove("denim")
    2 => state.hoops.put("small", Hoop { ..samples.hoop, width_mm: 200 })
    else => state.fabrics.put("denim", Fabric { ..samples.fabric, max_stitch_mm: 9 })
  }
}

test "an outdated order isn't approved, but may be rejected" {
  approval = each(samples.approvals)
  name = decider_of(approval)
  var row = submitted(leaf)
  if approval is :trial(_) { row.approve(1, :customer, remark(), is_outdated: false) }
  var shop = shop_with(row)
  outdate(edit shop, each(0..4))
  expect broken_by_verdict_in(shop, name, approval, :approved(decided(1, name)))
    == "an outdated order isn't approved"
  expect broken_by_verdict_in(shop, name, approval, :rejected(decided(1, name))) is none
}

test "a step is signed by whoever took it" {
  (rule, approval) = ("a step is signed by whoever took it", each(samples.approvals))
  name = decider_of(approval)
  backdated = Decision { ..decided(1), by: Signature { name, at: Moment.epoch() - 1s } }
  for decision in [decided(1, "bo"), decided(2, name), backdated] {
    expect broken_by_verdict(submitted(leaf), name, approval, :rejected(decision)) == rule
  }

  expect broken_by_verdict(submitted(leaf), "ann", :customer, :approved(decided(1, "bo"))) == rule
  expect broken_by_revision(submitted(leaf), Revision {
    ..second_revision(),
    submitted: signed("bo"),
  }) == rule

  expect broken_by_edit(samples.approved(leaf), "otto", it => { it.released = signed("bo") })
    == rule
}

// Returns the rule that's broken if the order goes to production, with `stored` as its moves.
fn broken_by_release(row: Order, user_id: Str, stored: Str) -> Text? {
  var shop = shop_with(row)
  latest = row.latest else panic("it was submitted")
  for at, placed in samples.parse_placements(stored) {
    key = ("1", latest.proposal.placements[at].fingerprint)
    shop.patterns.put(key, Pattern { moves: placed.design.moves })
  }

  broken_rule(shop, user_id, 0, state => state.orders.put("1", Order {
    ..row,
    released: signed(user_id),
  }))
}

test "production takes the checks and both approvals" {
  rule = "production takes the checks and both approvals"
  expect broken_by_release(samples.approved(leaf), "otto", leaf) is none
  expect broken_by_release(samples.approved(leaf), "dee", leaf) == rule

  var withdrawn = samples.approved(leaf)
  withdrawn.reject(1, each(samples.approvals), remark(), is_outdated: false)
  expect broken_by_release(withdrawn, "otto", leaf) == rule

  var too_wide = samples.approved(leaf)
  outside = proposal_of(leaf + "jump 50.1 0")
  too_wide.edit_latest(latest => { latest.proposal = outside })
  expect broken_by_release(too_wide, "otto", leaf + "jump 50.1 0") == rule

  var untried = submitted(leaf)
  untried.approve(1, :customer, remark(), is_outdated: false)
  expect broken_by_edit(untried, "otto", it => {
    it.approve(1, :trial(0), remark("otto"), is_outdated: false) catch _ {}
    it.released = signed("otto")
  }) == rule
}

// A design that fails just this check.
table failing(check: Check) -> Text {
  :hoop            => leaf + "jump 50.1 0"
  :size            => leaf + "trim\nstitch -40 0\ntrim\nstitch 40.1 0"
  :long_stitches   => leaf + "stitch 20 0"
  :crowded_patches => leaf + "stitch 9 0\n".repeat(4)
  :sewing_time     => leaf + "trim\n".repeat(16)
}

test "any one failed check stops both an approval and production" {
  check = each(Check.all)
  (text, proposed) = (failing(check), proposal_of(failing(check)))
  expect Check.all.filter(it => not proposed.passes(it)) == [check]
  expect broken_by_verdict(submitted(text), "ann", :customer, :approved(decided(1, "ann")))
    == "the checks come first, then the customer, then the trial"

  var row = samples.approved(leaf)
  row.edit_latest(latest => { latest.proposal = proposed })
  expect broken_by_release(row, "otto", text) == "production takes the checks and both approvals"
}

test "nobody approves a proposal in the change that submits it" {
  next = second_revision(leaf + "trim")
  dees = Order { ..submitted(leaf), customer_id: "dee" }
  expect broken_by_revision(dees, Revision { ..next, customer: :approved(decided(2, "dee")) })
    == "the customer approved this look and price"
}

test "the moves in production are those that were approved" {
  rule = "the moves in production are those that were approved"
  stored =
    each(leaf + "jump 0 -30.1", leaf + "stitch 9 0", leaf.replace("9 0", "9 0.1"), leaf + "trim")
  expect broken_by_release(samples.approved(leaf), "otto", stored) == rule
  expect broken_by_edit(samples.approved(leaf), "otto", it => { it.released = signed("otto") })
    == rule
}

test "the last look at the moves refuses those that leave the hoop" {
  text = leaf + each("jump 50.1 0", "jump -50.1 0", "stitch 0 30.1", "stitch 0 -30.1")
  expect not order_rules.are_as_proposed(
    samples.parse_design(text).moves,
    proposal_of(text).placements[0],
  )
}

fn keep_twice(first: Str, second: Str) {
  var state = State {}
  for text in [first, second] {
    state.keep_moves("1", "the same", samples.parse_design(text).moves)
  }
}

test "two designs don't share moves just because they have the same fingerprint" {
  keep_twice(leaf, leaf)
  sim.allow_panics(1)
  expect tasks.isolated(() => keep_twice(leaf, leaf + "trim")) fails _
}

test "production uses the hoop and fabric that were checked" {
  var row = samples.new_order()
  proposed = each(
    proposal_of(leaf, size: Hoop { width_mm: 200, height_mm: 60 }),
    proposal_of(leaf, Terms { ..terms, fabric_name: "silk" }),
  )
  _ = row.revise(proposed, signed("dee"))
  for approval in samples.approvals { row.approve(1, approval, remark(), is_outdated: false) }
  expect broken_by_release(row, "otto", leaf)
    == "production uses the hoop and fabric that were checked"
}

test "an order in production doesn't change" {
  row = Order { ..samples.approved(leaf), released: signed("otto") }
  expect broken_by_edit(row, "otto", it => { it.released = none })
    == "an order in production doesn't change"
}

// ## Several placements
// Each of these breaks a rule in a placement that isn't the first.

const cuffs = "place left small\n" + dot + "place right small\n" + dot
const jacket = "place chest small\n" + leaf + "place back small\n" + dot

// An order that the customer has approved, whose trials stand like this.
fn with_trials(text: Str, take trials: List<Verdict>) -> Order {
  first = Revision {
    number: 1,
    proposal: proposal_of(text),
    submitted: signed("dee"),
    customer: :approved(decided(1)),
    trials,
  }

  Order { ..samples.new_order(), latest: first }
}

fn good(name: Str) -> Verdict { :approved(decided(1, name)) }
fn bad(name: Str) -> Verdict { :rejected(decided(1, name)) }

test "the customer approved every placement, and no others" {
  row = with_trials(cuffs, [:pending, :pending])
  changed = [
    cuffs.replace("right", "collar"),
    cuffs.replace("right small\nthread #000000", "right small\nthread #000001"),
    cuffs + "trim",
  ]

  for text in changed {
    expect broken_by_revision(row, second_revision(text, good("someone"), [:pending, :pending]))
      == "the customer approved this look and price"
  }

  reordered = "place right small\n{dot}place left small\n{dot}"
  expect broken_by_revision(row, second_revision(reordered, good("someone"), [:pending, :pending]))
    is none
  expect broken_by_revision(row, second_revision(reordered, :pending, [:pending, :pending]))
    == "a revision keeps the approvals that still apply"
}

test "a placement is neither added nor removed behind the customer's back, even for free" {
  free = Terms { ..terms, prices: Prices { ..terms.prices, per_thousand_stitches: 0 } }
  (one, two) = (proposal_of("place left small\n{dot}", free), proposal_of(cuffs, free))
  (was, now) = each((one, two), (two, one))
  var row = samples.new_order()
  first = row.revise(was, signed("dee"))
  row.approve(1, :customer, remark(), is_outdated: false)
  trials = now.placements.map(_ => Verdict.pending)
  next = Revision { ..first, number: 2, proposal: now, customer: good("someone"), trials }
  expect broken_by_revision(row, next) == "the customer approved this look and price"
}

test "a placement doesn't keep another sewing's trial, or one of a sewing that was rejected" {
  (rule, customer) = ("an operator approved a trial of this sewing", good("someone"))
  row = with_trials(jacket, [good("a"), :pending])
  expect broken_by_revision(row, second_revision(jacket, customer, [good("a"), :pending])) is none
  expect broken_by_revision(row, second_revision(jacket, customer, [good("a"), good("a")])) == rule
  expect broken_by_revision(
    with_trials(cuffs, [bad("a"), good("b")]),
    second_revision(cuffs, customer, [:pending, good("b")]),
  ) == rule
  expect broken_by_verdict(row, "dee", :trial(1), good("a")) == rule
}

test "a placement keeps its own trial, or else the first" {
  (rule, row) =
    ("a revision keeps the approvals that still apply", with_trials(cuffs, [good("a"), good("b")]))
  three = "{cuffs}place collar small\n{dot}"
  expect broken_by_revision(row, second_revision(three, :pending, [
    good("a"),
    good("b"),
    good("a"),
  ])) is none
  wrong: List<List<Verdict>> = [
    [good("a"), :pending, good("a")],
    [good("a"), good("a"), good("a")],
    [good("a"), good("b"), good("b")],
    [good("a"), good("b"), :pending],
  ]

  for trials in wrong {
    expect broken_by_revision(row, second_revision(three, :pending, trials)) == rule
  }
}

test "each placement's verdict is an operator's, is signed, comes in turn and stands" {
  row = with_trials(cuffs, [good("a"), :pending])
  expect broken_by_verdict(row, "otto", :trial(1), good("otto")) is none
  expect broken_by_verdict(row, "otto", :trial(1), good("a"))
    == "a step is signed by whoever took it"
  expect broken_by_verdict(row, "dee", :trial(1), bad("dee"))
    == "only whoever decides a step rejects it"
  expect broken_by_verdict(
    with_trials(cuffs, [:pending, bad("a")]),
    "otto",
    :trial(0),
    good("otto"),
  ) == "the checks come first, then the customer, then the trial"
  expect broken_by_verdict(with_trials(cuffs, [:pending, bad("a")]), "otto", :trial(1), :pending)
    == "a verdict isn't cleared or rewritten"
}

test "a change to any placement's hoop stops an approval" {
  row = with_trials(jacket.replace("back small", "back spare"), [:pending, :pending])
  expect broken_by_verdict(row, "otto", :trial(each(0, 1)), good("otto"))
    == "an outdated order isn't approved"
}

test "production takes every placement's checks, trial, hoop and moves" {
  (rule, both) = ("production takes the checks and both approvals", [good("a"), good("b")])
  expect broken_by_release(with_trials(jacket, both), "otto", jacket) is none
  for last in [Verdict.pending, bad("b")] {
    expect broken_by_release(with_trials(jacket, [good("a"), last]), "otto", jacket) == rule
  }

  // The second is too slow only when both placements are counted.
  for text in [jacket + "jump 50.1 0", jacket + "trim\n".repeat(12)] {
    expect broken_by_release(with_trials(text, both), "otto", text) == rule
  }

  expect broken_by_release(
    with_trials(jacket.replace("back small", "back spare"), both),
    "otto",
    jacket,
  ) == "production uses the hoop and fabric that were checked"
  expect broken_by_release(with_trials(jacket, both), "otto", jacket + "trim")
    == "the moves in production are those that were approved"
}

// ## Transferring an order

fn as_bos(row: Order) -> Order { Order { ..row, customer_id: "bo", customer_name: "bo" } }

// Returns the rule that's broken if the designer transfers the order to bo, and also edits it.
fn broken_by_transfer(row: Order, make_edit: fn(edit Order)) -> Text? {
  var transferred = as_bos(row)
  make_edit(edit transferred)
  broken_by_edit(row, "dee", it => { it = copy transferred })
}

test "only a designer changes whose order it is" {
  row = samples.new_order()
  transferred =
    each(as_bos(row), Order { ..row, customer_id: "bo" }, Order { ..row, customer_name: "bo" })
  expect broken_by_edit(row, "dee", it => { it = transferred }) is none
  for (name, role) in [("ann", 0), ("bo", 0), ("otto", 0), ("olga", owner_role)] {
    expect broken_rule(shop_with(row), name, role, state => state.orders.put("1", transferred))
      == "only a designer changes whose order it is"
  }
}

test "an order isn't transferred to staff" {
  (row, name) = (samples.new_order(), each("dee", "otto"))
  transferred = Order { ..row, customer_id: name, customer_name: name }
  expect broken_by_edit(row, "dee", it => { it = copy transferred })
    == "an order isn't transferred to staff"
  expect broken_rule(shop_with(row), "dee", 0, state => state.add_order("2", transferred)) is none
}

test "an order isn't transferred to an owner who has no duty" {
  var setup = saved_state.fake_tx("", Moment.epoch(), owner_role)
  [olga, olive] = ["olga", "olive"].map(name => {
    id = members.add_account(edit setup, name, members.no_password(), database).id
    members.set_role(edit setup, id, owner_role, members.allowed_by_app(), database)
    id
  }) else panic("there are two")

  var before = shop_with(samples.new_order())
  before.appoint(olga, Duties { is_designer: true })
  var tx = saved_state.fake_tx(olga, Moment.epoch(), owner_role)
  tx.members = setup.members
  transferred = Order { ..samples.new_order(), customer_id: olive, customer_name: "olive" }
  expect broken_rule_in_tx(before, tx, state => state.orders.put("1", transferred))
    == "an order isn't transferred to staff"
}

test "nobody inherits a customer's approval" {
  (rule, row) = ("nobody inherits a customer's approval", samples.approved(leaf))
  expect broken_by_transfer(row, _ => {}) == rule
  expect broken_by_transfer(row, it => it.edit_latest(latest => { latest.customer = :pending }))
    is none

  // Nor can a designer who is the customer approve in the change that gives the order away.
  dees = Order { ..submitted(leaf), customer_id: "dee" }
  expect broken_by_transfer(dees, it => it.edit_latest(latest => latest.customer = good("dee")))
    == rule
}

test "a transfer keeps the work that was done" {
  rule = "a transfer keeps the work that was done"
  var row = samples.approved(leaf)
  row.reject(1, :customer, remark(), is_outdated: false)
  expect broken_by_transfer(row, _ => {}) is none
  expect broken_by_transfer(row, it => { it.title = "Caps" }) == rule
  expect broken_by_transfer(row, it => { it.opened_at = Moment.epoch() + 1s }) == rule
  expect broken_by_transfer(row, it => { it.latest = second_revision() }) == rule
  expect broken_by_transfer(row, it => it.edit_latest(latest => { latest.customer = :pending }))
    == rule
  expect broken_by_transfer(row, it => it.edit_latest(latest => { latest.trials[0] = :pending }))
    == rule

  dearer = proposal_of(leaf, Terms { ..terms, prices: Prices { ..terms.prices, per_order: 26 } })
  expect broken_by_transfer(row, it => it.edit_latest(latest => { latest.proposal = dearer }))
    == rule
}

test "an order in production isn't transferred, even without its approval" {
  row = Order { ..samples.approved(leaf), released: signed("otto") }
  expect broken_by_transfer(row, it => it.edit_latest(latest => { latest.customer = :pending }))
    == "production takes the checks and both approvals"
}
