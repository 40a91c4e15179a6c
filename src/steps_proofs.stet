// What `add_revision` claims of the approvals that it keeps, in terms of the stored moves.
part of state

// If the submission differs from `earlier` only in color, `next` needs the customer and no trial.
spec fn State.handles_recoloring(
  self,
  id: Str,
  earlier: Revision,
  submitted: Submission,
  next: Revision,
) -> Bool {
  opaque
  every designs: List<Placed> {
    if @has_stored(id, earlier.proposal, designs)
        and order.differ_only_in_color(designs, submitted.designs)
        and earlier.proposal.terms == submitted.proposal.terms
        and earlier.proposal.hoops() == submitted.proposal.hoops() {
      next.customer is :pending and earlier.keeps_trials_in(next)
    }
  }
}

spec fn State.keeps_unchanged_trials(
  self,
  id: Str,
  earlier: Revision,
  submitted: Submission,
  next: Revision,
) -> Bool {
  opaque
  every from, trial in earlier.trials {
    every at in 0..submitted.designs.size {
      if trial is :approved(_)
          and @is_unchanged(id, earlier, from, submitted, at)
          and not earlier.has_rejected(earlier.proposal.sewing(from)) {
        next.trials.get(at) == trial
      }
    }
  }
}

// Whether a placement is submitted again with its name, its stored moves, its hoop and its fabric.
spec fn State.is_unchanged(
  self,
  id: Str,
  earlier: Revision,
  from: Int,
  submitted: Submission,
  at: Int,
) -> Bool {
  was = earlier.proposal.placements.get(from) else return false
  now = submitted.proposal.placements.get(at) else return false
  (tried, chosen) = (earlier.proposal.terms, submitted.proposal.terms)
  was.name == now.name
    and @patterns.row((id, was.fingerprint))?.moves == submitted.designs[at].design.moves
    and was.hoop_name == now.hoop_name
    and was.hoop == now.hoop
    and tried.fabric_name == chosen.fabric_name
    and tried.fabric.stitches_per_minute == chosen.fabric.stitches_per_minute
}

// Whether one of the revision's placements is stored with just these moves.
spec fn State.has_moves_in(self, id: Str, revision: Revision?, moves: [Move]) -> Bool {
  revision is some(stored) and any placement in stored.proposal.placements {
    @patterns.row((id, placement.fingerprint))?.moves == moves
  }
}

proof fn repeats_no_trial_needlessly(
  state: State,
  id: Str,
  previous: Revision?,
  submitted: Submission,
  next: Revision,
) {
  require next.follows(previous) and next.proposal == submitted.proposal
  claim if previous is some(earlier) and state.has_moves_of(id, earlier.proposal) {
    state.handles_recoloring(id, earlier, submitted, next)
      and state.keeps_unchanged_trials(id, earlier, submitted, next)
  }

  earlier = previous else return
  if not state.has_moves_of(id, earlier.proposal) { return }
  prove every designs: List<Placed> {
    if state.has_stored(id, earlier.proposal, designs)
        and order.differ_only_in_color(designs, submitted.designs)
        and earlier.proposal.terms == submitted.proposal.terms
        and earlier.proposal.hoops() == submitted.proposal.hoops() {
      next.customer is :pending and earlier.keeps_trials_in(next)
    }
  } by {
    order.color_alone_needs_the_customer_but_no_trial(earlier, designs, next, submitted.designs)
  }

  prove every from in 0..earlier.trials.size {
    every at in 0..submitted.designs.size {
      if earlier.trials[from] is :approved(_)
          and state.is_unchanged(id, earlier, from, submitted, at)
          and not earlier.has_rejected(earlier.proposal.sewing(from)) {
        next.trials[at] == earlier.trials[from]
      }
    }
  } by {
    // Equal moves have equal fingerprints, so the sewing is the same.
    order.unchanged_placement_keeps_its_trial(earlier, from, next, at)
  }
}
