// What `State.rules` asks of each change to an order. These spell out their own comparisons, and
// don't call the functions that make the changes, so that one slip can't be in both.
import ./catalog { Fabric }
import ./design { Move }
import ./measure
import ./order { Order, Revision, Signature, Verdict }
import ./proposal { Placement, Proposal }

// Whether an order that was already there has another customer now.
pub fn is_transferred(was: Order?, now: Order?) -> Bool {
  was is not none
    and (was?.customer_id != now?.customer_id or was?.customer_name != now?.customer_name)
}

// Besides the customer, all that differs is that the earlier one's approval is gone.
pub fn keeps_the_work(was: Order, now: Order) -> Bool {
  var expected = Order { ..was, customer_id: now.customer_id, customer_name: now.customer_name }
  if was.latest is some(latest) and latest.customer is :approved(_) {
    expected.latest = Revision { ..latest, customer: :pending }
  }

  now == expected
}

// An approval is given by the customer, of the proposal that's there, or else it's kept from a
// revision that looked the same and cost the same.
pub fn has_true_customer_approval(was: Revision?, now: Revision, is_the_customer: Bool) -> Bool {
  if now.customer is not :approved(_) { return true }
  earlier = was else return false
  if earlier.customer != now.customer {
    return is_the_customer and earlier.proposal == now.proposal
  }

  looks_and_costs_the_same(earlier.proposal, now.proposal)
}

fn looks_and_costs_the_same(seen: Proposal, proposed: Proposal) -> Bool {
  seen.placements.all(was => proposed.placements.any(now => look_the_same(was, now)))
    and proposed.placements.all(now => seen.placements.any(was => look_the_same(was, now)))
    and seen.terms.fabric_name == proposed.terms.fabric_name
    and seen.terms.garments == proposed.terms.garments
    and seen.price == proposed.price
}

fn look_the_same(seen: Placement, proposed: Placement) -> Bool {
  seen.name == proposed.name
    and seen.fingerprint == proposed.fingerprint
    and seen.colors == proposed.colors
}

// The same for an operator's approvals. One is kept only if the machine would sew the same, and
// that sewing wasn't also rejected.
pub fn has_true_trials(was: Revision?, now: Revision, is_an_operator: Bool) -> Bool {
  every at in 0..now.trials.size {
    now.trials[at] is not :approved(_) or is_true_trial(was, now, at, is_an_operator)
  }
}

fn is_true_trial(was: Revision?, now: Revision, at: Size, is_an_operator: Bool) -> Bool {
  earlier = was else return false
  if earlier.number == now.number {
    return earlier.proposal == now.proposal
      and (is_an_operator or earlier.trials[at] == now.trials[at])
  }

  any from in 0..earlier.trials.size {
    earlier.trials[from] == now.trials[at] and may_keep(earlier, from, now, at)
  }
}

// Whether the trial at position `from` is one that the next revision may keep at position `at`.
fn may_keep(was: Revision, from: Size, now: Revision, at: Size) -> Bool {
  was.trials[from] is :approved(_)
    and sews_the_same(was.proposal, from, now.proposal, at)
    and not any other in 0..was.trials.size {
      was.trials[other] is :rejected(_) and sews_the_same(was.proposal, other, now.proposal, at)
    }
}

fn sews_the_same(tried: Proposal, from: Size, proposed: Proposal, at: Size) -> Bool {
  (was, now) = (tried.placements[from], proposed.placements[at])
  was.fingerprint == now.fingerprint
    and tried.terms.fabric_name == proposed.terms.fabric_name
    and tried.terms.fabric.stitches_per_minute == proposed.terms.fabric.stitches_per_minute
    and was.hoop_name == now.hoop_name
    and was.hoop == now.hoop
}

// The other half of those two: a new revision doesn't lose an approval that still applies.
pub fn repeats_no_step_needlessly(was: Revision, now: Revision) -> Bool {
  if was.number == now.number { return true }
  still_wanted =
    was.customer is :approved(_) and looks_and_costs_the_same(was.proposal, now.proposal)
  (not still_wanted or now.customer == was.customer) and every at in 0..now.trials.size {
    every from in 0..was.trials.size {
      not is_the_one_to_keep(was, from, now, at) or now.trials[at] == was.trials[from]
    }
  }
}

// Of the trials that may be kept, it's the one under the placement's own name, or else the first.
fn is_the_one_to_keep(was: Revision, from: Size, now: Revision, at: Size) -> Bool {
  if not may_keep(was, from, now, at) { return false }
  name = now.proposal.placements[at].name
  was.proposal.placements[from].name == name or every other in 0..was.trials.size {
    not may_keep(was, other, now, at)
      or (from <= other and was.proposal.placements[other].name != name)
  }
}

// A rejection is of a revision that's already there, and comes from whoever decides that step.
pub fn has_true_rejections(
  was: Revision?,
  now: Revision,
  is_the_customer: Bool,
  is_an_operator: Bool,
) -> Bool {
  if now.customer is not :rejected(_) and not has_a_rejected_trial(now) { return true }
  earlier = was else return false
  earlier.number == now.number
    and (now.customer is not :rejected(_) or now.customer == earlier.customer or is_the_customer)
    and every at in 0..now.trials.size {
      now.trials[at] is not :rejected(_)
        or now.trials[at] == earlier.trials.get(at)
        or is_an_operator
    }
}

fn has_a_rejected_trial(revision: Revision) -> Bool {
  revision.trials.any(trial => trial is :rejected(_))
}

// While a revision is the latest, the only way to undo a verdict is to reject what was approved.
pub fn keeps_verdicts(was: Revision, now: Revision) -> Bool {
  if was.number != now.number { return true }
  may_follow(was.customer, now.customer) and every at in 0..was.trials.size {
    now.trials.get(at) is some(trial) and may_follow(was.trials[at], trial)
  }
}

fn may_follow(was: Verdict, now: Verdict) -> Bool {
  was == now or was is :pending or (was is :approved(_) and now is :rejected(_))
}

// A new approval is of a revision that was already there, passed the checks and wasn't rejected.
// A trial also needs the customer's approval to stand.
pub fn approves_in_turn(was: Revision, now: Revision) -> Bool {
  customer_approves = now.customer is :approved(_) and now.customer != was.customer
  operator_approves = gains_a_trial(was, now)
  if not customer_approves and not operator_approves { return true }

  was.number == now.number
    and passes_every_check(now.proposal)
    and not has_a_rejected_trial(now)
    and now.customer is :approved(_)
    and (not operator_approves or was.customer is :approved(_))
}

pub fn gains_an_approval(was: Revision?, now: Revision) -> Bool {
  (now.customer is :approved(_) and was?.customer != now.customer) or gains_a_trial(was, now)
}

fn gains_a_trial(was: Revision?, now: Revision) -> Bool {
  any at in 0..now.trials.size {
    now.trials[at] is :approved(_) and is_new_trial(was, now, at)
  }
}

// A new revision may take a trial from any position, but within one revision they stay in place.
fn is_new_trial(was: Revision?, now: Revision, at: Size) -> Bool {
  earlier = was else return true
  if earlier.number == now.number { return earlier.trials.get(at) != now.trials[at] }
  not earlier.trials.has(now.trials[at])
}

// Each step that's new since `was` has this signature, and a decision names its own revision.
pub fn is_signed(was: Order?, now: Order, signature: Signature) -> Bool {
  latest = now.latest else return true
  earlier = was?.latest
  (now.released == was?.released or now.released == signature)
    and (earlier?.number == latest.number or latest.submitted == signature)
    and (earlier?.customer == latest.customer or is_from(latest.customer, latest.number, signature))
    and are_trials_signed(earlier, latest, signature)
}

pub fn are_trials_signed(was: Revision?, now: Revision, signature: Signature) -> Bool {
  every at in 0..now.trials.size {
    not is_new_trial(was, now, at) or is_from(now.trials[at], now.number, signature)
  }
}

fn is_from(verdict: Verdict, number: Int, signature: Signature) -> Bool {
  match verdict {
    :pending => true
    :approved(decision) | :rejected(decision) =>
      decision.revision == number and decision.by == signature
  }
}

pub fn may_be_sewn(revision: Revision) -> Bool {
  passes_every_check(revision.proposal)
    and revision.customer is :approved(_)
    and revision.trials.all(trial => trial is :approved(_))
}

fn passes_every_check(proposed: Proposal) -> Bool {
  fabric = proposed.terms.fabric
  seconds = proposed.placements.sum(placement => i128(placement.report.sewing_seconds))
  seconds <= 60 * fabric.max_sewing_minutes and proposed.placements.all(placement => {
    placement.passes(:hoop, fabric)
      and placement.passes(:size, fabric)
      and placement.passes(:long_stitches, fabric)
      and placement.passes(:crowded_patches, fabric)
      and placement.passes(:sewing_time, fabric)
  })
}

// A last look at the stored moves, which are what the operator downloads and sews.
pub fn are_as_proposed(moves: [Move], proposed: Placement) -> Bool {
  spec hoop = proposed.hoop
  claim if result {
    measure.stays_within(moves, hoop.width_mm.units, hoop.height_mm.units)
      and proposed.report.stitches == moves.count(move => move is :stitch(_))
  }

  claim every fabric: Fabric {
    if proposed.describes(moves, fabric) and proposed.passes(:hoop, fabric) { result }
  }

  (width, height) = (proposed.hoop.width_mm.units, proposed.hoop.height_mm.units)
  proposal.fingerprint(moves) == proposed.fingerprint
    and moves.count(move => move is :stitch(_)) == proposed.report.stitches
    and moves.all(move => match move {
      :stitch(to) | :jump(to) => 2 * to.x.abs() <= width and 2 * to.y.abs() <= height
      :trim | :change_thread => true
    })
}
