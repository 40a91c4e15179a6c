// Which approvals a new revision keeps, and what follows from that. Only proofs use this.
part of order

pub spec fn Revision.follows(self, latest: Revision?) -> Bool {
  previous = latest
    else return @customer is :pending and every trial in @trials { trial is :pending }

  @number == previous.number + 1
    and @customer == previous.customer.kept_if(@proposal.has_same_look_and_price(previous.proposal))
    and every at, trial in @trials {
      previous.passes_on(trial, @proposal.placements[at].name, @proposal.sewing(at))
    }
}

// Whether `kept` is the trial that a placement of the next revision should start with.
spec fn Revision.passes_on(self, kept: Verdict, name: Str, sewing: Sewing) -> Bool {
  if @has_rejected(sewing) or every at in 0..@trials.size { not @has_approved(at, sewing) } {
    return kept is :pending
  }

  any at, trial in @trials { kept == trial and @is_the_one_to_keep(at, name, sewing) }
}

spec fn Revision.is_the_one_to_keep(self, best: Int, name: Str, sewing: Sewing) -> Bool {
  @has_approved(best, sewing)
    and (@proposal.placements[best].name == name or every at in 0..@trials.size {
      if @has_approved(at, sewing) { best <= at and @proposal.placements[at].name != name }
    })
}

spec fn Revision.has_approved(self, at: Int, sewing: Sewing) -> Bool {
  @trials.get(at) is some(:approved(_)) and @proposal.sewing(at) == sewing
}

// Whether this revision has, anywhere, the very approval that `earlier` has as its `approval`.
pub spec fn Revision.still_has(self, earlier: Revision?, approval: Approval) -> Bool {
  @has_at(:customer, earlier, approval)
    or any at in 0..@trials.size { @has_at(:trial(at), earlier, approval) }
}

pub spec fn Revision.has_at(self, step: Approval, earlier: Revision?, approval: Approval) -> Bool {
  was = earlier else return false
  was.verdict(approval) is some(:approved(given))
    and @verdict(step) == Verdict.approved(given)
    and match (approval, step) {
      (:customer, :customer) => true
      (:trial(from), :trial(at)) => was.proposal.sewing(from) == @proposal.sewing(at)
      else => false
    }
}

// Whether this is `was` with that verdict at each of the steps, and nothing else changed.
spec fn Order.is_with_verdict(self, was: Order, steps: [Approval], verdict: Verdict) -> Bool {
  before = was.latest else return false
  now = @latest else return false
  identical(self, Order { ..was, latest: now })
    and now.number == before.number
    and identical(now.proposal, before.proposal)
    and now.submitted == before.submitted
    and now.customer == (if steps.has(:customer) { verdict } else { before.customer })
    and every at in 0..now.trials.size {
      now.trials[at] == if steps.has(:trial(at)) { verdict } else { before.trials[at] }
    }
}

pub proof fn color_alone_needs_the_customer_but_no_trial(
  was: Revision,
  first: [Placed],
  now: Revision,
  recolored: [Placed],
) {
  require now.follows(was) and was.proposal.is_of(first) and now.proposal.is_of(recolored)
  require differ_only_in_color(first, recolored)
  require was.proposal.terms == now.proposal.terms and was.proposal.hoops() == now.proposal.hoops()
  claim now.customer is :pending and was.keeps_trials_in(now)

  prove every at in 0..first.size { was.proposal.sewing(at) == now.proposal.sewing(at) }
}

// Whether each approved trial is still at its position in `next`, unless that sewing was rejected.
pub spec fn Revision.keeps_trials_in(self, next: Revision) -> Bool {
  every at, trial in @trials {
    if trial is :approved(_) and not @has_rejected(@proposal.sewing(at)) {
      next.trials.get(at) == trial
    }
  }
}

pub spec fn Revision.has_rejected(self, sewing: Sewing) -> Bool {
  any at, trial in @trials { trial is :rejected(_) and @proposal.sewing(at) == sewing }
}

pub spec fn differ_only_in_color(first: [Placed], second: [Placed]) -> Bool {
  first.size == second.size
    and (any at, one in first { one.design.colors != second[at].design.colors })
    and every at, one in first {
      other = second[at]
      one.name == other.name
        and one.hoop_name == other.hoop_name
        and one.design.moves == other.design.moves
    }
}

// What `State.rules` asks of a new revision's trials, whoever submits it.
pub proof fn following_keeps_the_rules(was: Revision?, now: Revision) {
  require now.follows(was)
  claim every is_an_operator: Bool { order_rules.has_true_trials(was, now, is_an_operator) }
  claim every signature: Signature { order_rules.are_trials_signed(was, now, signature) }
  claim if was is some(previous) { order_rules.repeats_no_step_needlessly(previous, now) }
}

// Whatever happens to the other placements, one that's sewn as before keeps its own trial.
pub proof fn unchanged_placement_keeps_its_trial(
  was: Revision,
  from: Size,
  now: Revision,
  at: Size,
) {
  require now.follows(was) and from < was.trials.size and at < now.trials.size
  claim if was.trials[from] is :approved(_)
      and was.proposal.placements[from].name == now.proposal.placements[at].name
      and was.proposal.sewing(from) == now.proposal.sewing(at)
      and not was.has_rejected(was.proposal.sewing(from)) {
    now.trials[at] == was.trials[from]
  }
}
