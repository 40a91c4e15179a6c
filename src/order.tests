import ./samples { decided, dot, leaf, placed, proposal_of, remark, signed, submitted }

test "the customer approves before the trial, and each only once" {
  expect samples.new_order().stage(is_outdated: false) == :needs_design
  var order = submitted(leaf)
  expect order.approve(1, :trial(0), remark(), is_outdated: false) fails :wrong_stage(
    :needs_customer
  )
  order.approve(1, :customer, remark(), is_outdated: false)
  expect order.approve(1, :customer, remark(), is_outdated: false) fails :wrong_stage(:needs_trial)
  order.approve(1, :trial(0), remark(), is_outdated: false)
  expect order.approve(1, :trial(0), remark(), is_outdated: false) fails :wrong_stage(:ready)
}

test "a revision that failed a check can't be approved" {
  var order = submitted(leaf + "stitch 20 0")
  expect order.approve(1, each(samples.approvals), remark(), is_outdated: false) fails :wrong_stage(
    :failed_checks
  )
}

test "a second rejection of a revision that failed a check is refused with its stage" {
  var order = submitted(leaf + "stitch 20 0")
  order.reject(1, :customer, remark(), is_outdated: false)
  expect order.stage(is_outdated: false) == :failed_checks
  expect order.reject(1, :customer, remark(), is_outdated: false) fails :wrong_stage(:failed_checks)
}

test "only the latest revision can be decided" {
  var order = submitted(leaf)
  _ = order.revise(proposal_of(leaf + "trim"), signed("dee"))
  expect order.approve(1, :customer, remark(), is_outdated: false) fails :superseded
  expect order.reject(1, :customer, remark(), is_outdated: false) fails :superseded
}

test "an approval can be taken back, and a rejection stands until the next revision" {
  var order = samples.approved(leaf)
  approval = each(samples.approvals)
  order.reject(1, approval, remark(), is_outdated: false)
  expect order.approve(1, approval, remark(), is_outdated: false) fails :wrong_stage(:rejected)
  expect order.reject(1, approval, remark(), is_outdated: false) fails :wrong_stage(:rejected)
  expect order.revise(proposal_of(leaf), signed("dee")).verdict(approval) == :pending
}

fn stage_after(edit order: Order, text: Str) -> Stage {
  _ = order.revise(proposal_of(text), signed("dee"))
  order.stage(is_outdated: false)
}

test "a change of color doesn't skip the trial that an earlier change of stitches needs" {
  var order = samples.approved(leaf)
  longer = leaf + "stitch 9 1"
  expect stage_after(edit order, longer) == :needs_customer
  expect stage_after(edit order, longer.replace("#008000", "#0000ff")) == :needs_customer
  order.approve(3, :customer, remark(), is_outdated: false)
  expect order.stage(is_outdated: false) == :needs_trial
}

test "a trial outlasts any number of colors, and going back to one asks the customer again" {
  var order = samples.approved(leaf)
  expect stage_after(edit order, leaf.replace("#008000", "#0000ff")) == :needs_customer
  order.reject(2, :customer, remark(), is_outdated: false)
  expect stage_after(edit order, leaf) == :needs_customer
  order.approve(3, :customer, remark(), is_outdated: false)
  expect order.stage(is_outdated: false) == :ready
    and order.latest?.trials == [:approved(Decision { ..decided(1), position: 0 })]
}

// Returns an order whose customer has approved. `verdicts` has a letter for each placement's trial,
// which is decided in that placement's name: a for approved, r for rejected and - for pending.
fn after_trials(proposed: Proposal, verdicts: Str) -> Order {
  var order = samples.new_order()
  _ = order.revise(proposed, signed("dee"))
  order.approve(1, :customer, remark(), is_outdated: false)
  for wanted in "ar".bytes {
    for at, letter in verdicts.bytes {
      if letter != wanted { continue }
      named = remark(proposed.placements[at].name)
      if letter == 'a' {
        order.approve(1, :trial(at), named, is_outdated: false)
      } else {
        order.reject(1, :trial(at), named, is_outdated: false)
      }
    }
  }

  order
}

test "each placement is tried once, in any order" {
  var order = after_trials(placed([("chest", 40, leaf), ("back", 40, dot)]), "-a")
  expect order.approve(1, :trial(1), remark(), is_outdated: false) fails :wrong_stage(:needs_trial)
  expect order.release(1, signed("otto"), is_outdated: false) fails :wrong_stage(:needs_trial)
  order.approve(1, :trial(0), remark(), is_outdated: false)
  expect order.stage(is_outdated: false) == :ready
}

test "after one placement is rejected, another can be rejected but not approved" {
  var order = after_trials(placed([("chest", 40, leaf), ("back", 40, dot)]), "-r")
  expect order.approve(1, :trial(0), remark(), is_outdated: false) fails :wrong_stage(:rejected)
  expect order.reject(1, :trial(1), remark(), is_outdated: false) fails :wrong_stage(:rejected)
  order.reject(1, :trial(0), remark(), is_outdated: false)
}

test "a trial that has no position is taken back only from its own sewing" {
  proposed = placed([("chest", 40, leaf), ("back", 40, dot)])
  var order = after_trials(proposed, "--")
  for at in 0..2 { order.record(:trial(at), :approved(decided(1))) }
  first = order.latest else panic("it was submitted")
  _ = order.revise(proposed, signed("dee"))
  order.take_back(first, :trial(1), remark())
  expect order.latest?.trials == [:approved(decided(1)), :rejected(decided(2))]
}

// Says whose trial each placement of the next revision keeps.
fn kept(take order: Order, next: Proposal) -> Text {
  order.revise(next, signed("dee")).trials
    .map(trial => match trial {
      :approved(decision) => decision.by.name
      :pending => "-"
      :rejected(_) => "rejected"
    })
    .join(" ")
}

test "a placement keeps the trial under its own name, or else the first of that sewing" {
  triplets = placed([("a", 40, dot), ("b", 40, dot), ("c", 40, dot)])
  next = placed([("c", 40, dot), ("d", 40, dot), ("a", 40, dot), ("b", 41, dot)])
  expect kept(after_trials(triplets, "aaa"), next) == "c a a -"
  expect kept(after_trials(triplets, "-aa"), next) == "c b b -"
  expect kept(after_trials(triplets, "---"), next) == "- - - -"
}

test "a trial goes with its sewing, and not with its name" {
  order = after_trials(placed([("chest", 40, leaf), ("back", 40, dot)]), "aa")
  expect kept(order, placed([("chest", 40, dot), ("back", 40, leaf)])) == "back chest"
}

test "a rejection costs every placement of that sewing its trial, and no other" {
  proposed = placed([("left", 40, dot), ("back", 40, leaf), ("right", 40, dot), ("wide", 50, dot)])
  expect kept(after_trials(proposed, each("aara", "raaa")), proposed) == "- back - wide"
}
