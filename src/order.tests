import ./samples { decided, leaf, proposal_of, signed, submitted }

test "the customer approves before the trial, and each only once" {
  expect samples.new_order().stage() == :needs_design
  var order = submitted(leaf)
  expect order.approve(:trial, decided(1)) fails :wrong_stage(:needs_customer)
  order.approve(:customer, decided(1))
  expect order.approve(:customer, decided(1)) fails :wrong_stage(:needs_trial)
  order.approve(:trial, decided(1))
  expect order.approve(:trial, decided(1)) fails :wrong_stage(:ready)
}

test "a revision that failed a check can't be approved" {
  var order = submitted(leaf + "stitch 20 0")
  expect order.approve(each(Approval.all), decided(1)) fails :wrong_stage(:failed_checks)
}

test "only the latest revision can be decided" {
  var order = submitted(leaf)
  _ = order.revise(proposal_of(leaf + "trim"), signed("dee"))
  expect order.approve(:customer, decided(1)) fails :superseded
  expect order.reject(:customer, decided(1)) fails :superseded
}

test "an approval can be taken back, and a rejection stands until the next revision" {
  var order = samples.approved(leaf)
  approval = each(Approval.all)
  order.reject(approval, decided(1))
  expect order.approve(approval, decided(1)) fails :wrong_stage(:rejected)
  expect order.reject(approval, decided(1)) fails :wrong_stage(:rejected)
  expect order.revise(proposal_of(leaf), signed("dee")).verdict(approval) == :pending
}
