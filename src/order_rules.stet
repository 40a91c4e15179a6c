// What `State.rules` asks of each change to an order. These spell out their own comparisons, and
// don't call the functions that make the changes, so that one slip can't be in both.
import ./design { Move }
import ./order { Revision }
import ./proposal { Proposal }

// An approval is given by the customer, of the proposal that's there, or else it's kept from a
// revision that looked the same and cost the same.
pub fn has_true_customer_approval(was: Revision?, now: Revision, is_the_customer: Bool) -> Bool {
  if now.customer is not :approved(_) { return true }
  earlier = was else return false
  (seen, proposed) = (earlier.proposal, now.proposal)
  if earlier.customer != now.customer { return is_the_customer and seen == proposed }

  seen.fingerprint == proposed.fingerprint
    and seen.colors == proposed.colors
    and seen.terms.fabric_name == proposed.terms.fabric_name
    and seen.terms.garments == proposed.terms.garments
    and seen.price == proposed.price
}

// The same for an operator's approval, which is kept only if the machine would sew the same.
pub fn has_true_trial(was: Revision?, now: Revision, is_an_operator: Bool) -> Bool {
  if now.trial is not :approved(_) { return true }
  earlier = was else return false
  (tried, proposed) = (earlier.proposal, now.proposal)
  if earlier.trial != now.trial { return is_an_operator and tried == proposed }

  tried.fingerprint == proposed.fingerprint
    and tried.terms.fabric_name == proposed.terms.fabric_name
    and tried.terms.fabric.stitches_per_minute == proposed.terms.fabric.stitches_per_minute
    and tried.terms.hoop_name == proposed.terms.hoop_name
    and tried.terms.hoop == proposed.terms.hoop
}

pub fn may_be_sewn(revision: Revision) -> Bool {
  proposed = revision.proposal
  proposed.passes(:hoop)
    and proposed.passes(:size)
    and proposed.passes(:long_stitches)
    and proposed.passes(:crowded_patches)
    and proposed.passes(:sewing_time)
    and revision.customer is :approved(_)
    and revision.trial is :approved(_)
}

// A last look at the stored moves, which are what the operator downloads and sews.
pub fn are_as_proposed(moves: [Move], proposed: Proposal) -> Bool {
  (width, height) = (proposed.terms.hoop.width_mm.units, proposed.terms.hoop.height_mm.units)
  moves.count(move => move is :stitch(_)) == proposed.report.stitches
    and moves.all(move => match move {
      :stitch(to) | :jump(to) => 2 * to.x.abs() <= width and 2 * to.y.abs() <= height
      :trim | :change_thread => true
    })
}
