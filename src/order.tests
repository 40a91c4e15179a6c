import ./samples { decided, leaf, proposal_of, signed, submitted }

test "the customer approves before the trial, and each only once" {
  expect samples.new_order().stage(is_outdated: false) == :needs_design
  var order = submitted(leaf)
  expect order.approve(:trial, decided(1), is_outdated: false) fails :wrong_stage(:needs_customer)
  order.approve(:customer, decided(1), is_outdated: false)
  expect order.approve(:customer, decided(1), is_outdated: false) fails :wrong_stage(:needs_trial)
  order.approve(:trial, decided(1), is_outdated: false)
  expect order.approve(:trial, decided(1), is_outdated: false) fails :wrong_stage(:ready)
}

test "a revision that failed a check can't be approved" {
  var order = submitted(leaf + "stitch 20 0")
  expect order.approve(each(Approval.all), decided(1), is_outdated: false) fails :wrong_stage(
    :failed_checks
  )
}

test "a second rejection of a revision that failed a check is refused with its stage" {
  var order = submitted(leaf + "stitch 20 0")
  order.reject(:customer, decided(1), is_outdated: false)
  expect order.stage(is_outdated: false) == :failed_checks
  expect order.reject(:customer, decided(1), is_outdated: false) fails :wrong_stage(:failed_checks)
}

test "only the latest revision can be decided" {
  var order = submitted(leaf)
  _ = order.revise(proposal_of(leaf + "trim"), signed("dee"))
  expect order.approve(:customer, decided(1), is_outdated: false) fails :superseded
  expect order.reject(:customer, decided(1), is_outdated: false) fails :superseded
}

test "an approval can be taken back, and a rejection stands until the next revision" {
  var order = samples.approved(leaf)
  approval = each(Approval.all)
  order.reject(approval, decided(1), is_outdated: false)
  expect order.approve(approval, decided(1), is_outdated: false) fails :wrong_stage(:rejected)
  expect order.reject(approval, decided(1), is_outdated: false) fails :wrong_stage(:rejected)
  expect order.revise(proposal_of(leaf), signed("dee")).verdict(approval) == :pending
}

fn stage_after(edit order: Order, text: Str) -> Stage {
  _ = order.revise(proposal_of(text), signed("dee"))
  order.stage(is_outdated: false)
}

test "a change of color doesn't skip the trial that an earlier change of stitches needs" {
  var order = samples.approved(leaf)
  longer = leaf + "stitch 9 1"
  expect stage_after(edit order, longer) == :needs_customer
  expect stage_after(edit order, longer.replace("#008000", "#0000ff")) == :needs_customer
  order.approve(:customer, decided(3), is_outdated: false)
  expect order.stage(is_outdated: false) == :needs_trial
}

test "a trial outlasts any number of colors, and going back to one asks the customer again" {
  var order = samples.approved(leaf)
  expect stage_after(edit order, leaf.replace("#008000", "#0000ff")) == :needs_customer
  order.reject(:customer, decided(2), is_outdated: false)
  expect stage_after(edit order, leaf) == :needs_customer
  order.approve(:customer, decided(3), is_outdated: false)
  expect order.stage(is_outdated: false) == :ready and order.latest?.trial == :approved(decided(1))
}
