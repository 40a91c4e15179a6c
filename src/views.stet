// What the API shows of an order. These are separate from the stored types, so that a field that's
// added to one of those isn't sent by accident.
import json { Json }
import ./catalog { Fabric, Millimeters, Money, Prices }
import ./checks { Check, Report }
import ./crowding { Patch, patch_side }
import ./design { Placed }
import ./measure { Extent, Strand }
import ./order { Decision, Order, Revision, Signature, Stage, Verdict }
import ./proposal { Placement, Proposal }
import ./state { State, Viewer }

// ## Orders

pub data OrderView {
  id: Text,
  title: Text,
  customer: Text,
  opened_at: Moment,
  stage: Stage,
  outdated: Bool,
  latest_revision: Int?,
  production: ProductionView?,
}

pub OrderView is Json { writes_null = true }

pub fn of_order(state: State, id: Str, shown: Order) -> OrderView {
  claim result.id == id and result.production == of_production(shown)
  claim (result.stage == :ready) == state.may_release(shown)

  OrderView {
    id,
    title: shown.title,
    customer: shown.customer_name,
    opened_at: shown.opened_at,
    stage: state.stage_of(shown),
    outdated: state.is_outdated(shown),
    latest_revision: shown.latest?.number,
    production: of_production(shown),
  }
}

// What's being sewn, and what the customer owes for it.
pub data ProductionView {
  revision: Int,
  released: SignatureView,
  garments: Int,
  stitches: Int,
  price: Money,
}

fn of_production(shown: Order) -> ProductionView? {
  claim (result is none) == (shown.released is none)
  claim if result is some(view) {
    shown.latest is some(sewn)
      and view.revision == sewn.number
      and view.garments == sewn.proposal.terms.garments
      and view.stitches == sewn.proposal.placements.sum(placement => placement.report.stitches)
      and view.price == sewn.proposal.price
  }

  released = try shown.released
  Revision { number, proposal: approved, .. } =
    shown.latest else panic("only a revision is released")
  ProductionView {
    revision: number,
    released: of_signature(released),
    garments: approved.terms.garments,
    stitches: approved.stitches(),
    price: approved.price,
  }
}

pub data SignatureView { by: Text, at: Moment }

fn of_signature(signature: Signature) -> SignatureView {
  SignatureView { by: signature.name, at: signature.at }
}

// ## Revisions

pub data RevisionView is Json {
  number: Int,
  submitted: SignatureView,
  steps_left: List<Step>,
  fabric: Text,
  hoop: Text,
  garments: Int,
  colors: List<Text>,
  stitches: Int,
  price: Money,
  rates: Prices,
  checks: ChecksView,
  customer_approval: VerdictView,
  trial: VerdictView,
}

// Only an order's latest revision is shown as outdated, since no earlier one has a step to take.
pub fn look_up_revision(state: State, viewer: Viewer, id: Str, number: Int) -> RevisionView {
  row = state.order(viewer, id)
  is_outdated = row.latest?.number == number and state.is_outdated(row)
  of_revision(state.revision(viewer, id, number), is_outdated)
}

pub fn of_revision(revision: Revision, is_outdated: Bool) -> RevisionView {
  // The customer can work out the price from the numbers beside it, and it's the one that's saved.
  claim every designs: List<Placed> {
    if revision.proposal.is_of(designs) {
      result.stitches
          == designs.sum(placed => placed.design.moves.count(move => move is :stitch(_)))
        and proposal.is_exact_price(result.price, result.stitches, result.garments, result.rates)
    }
  }

  claim result.number == revision.number and result.price == revision.proposal.price
  claim result.garments == revision.proposal.terms.garments
    and result.rates == revision.proposal.terms.prices
  claim every check: Check {
    result.checks.failed.has(check) != revision.proposal.passes(check)
  }

  claim result.steps_left.has(:shop_checks)
    == (is_outdated or not revision.proposal.passes_checks())
  claim result.steps_left.has(:customer_approval) == (revision.customer is not :approved(_))
  claim result.steps_left.has(:trial)
    == (any trial in revision.trials { trial is not :approved(_) })

  proposed = revision.proposal
  only = proposed.placements[0]
  RevisionView {
    number: revision.number,
    submitted: of_signature(revision.submitted),
    steps_left: steps_left(revision, is_outdated),
    fabric: proposed.terms.fabric_name,
    hoop: only.hoop_name,
    garments: proposed.terms.garments,
    colors: only.colors.map(color => Text(color)),
    stitches: proposed.stitches(),
    price: proposed.price,
    rates: proposed.terms.prices,
    checks: of_checks(only, proposed.terms.fabric),
    customer_approval: of_verdict(revision.customer),
    trial: of_verdict(revision.trials[0]),
  }
}

pub type Step = shop_checks | customer_approval | trial

fn steps_left(revision: Revision, is_outdated: Bool) -> List<Step> {
  Step.all.filter(step => match step {
    :shop_checks => is_outdated or not revision.proposal.passes_checks()
    :customer_approval => revision.customer is not :approved(_)
    :trial => revision.trial_status() != :approved
  })
}

pub type VerdictView = pending | approved(DecisionView) | rejected(DecisionView)
pub VerdictView is Json { tag = :member("status") }

pub data DecisionView { revision: Int, by: Text, at: Moment, note: Text }

fn of_verdict(verdict: Verdict) -> VerdictView {
  match verdict {
    :pending => :pending
    :approved(decision) => :approved(of_decision(decision))
    :rejected(decision) => :rejected(of_decision(decision))
  }
}

fn of_decision(decision: Decision) -> DecisionView {
  Decision { revision, by, note } = decision
  DecisionView { revision, by: by.name, at: by.at, note }
}

// ## Shop checks
// Each has what was measured beside its limit.

pub data ChecksView {
  failed: List<Check>,
  hoop: HoopView,
  size: SizeView,
  long_stitches: LongStitchesView,
  crowded_patches: CrowdingView,
  sewing_time: TimeView,
}

pub data HoopView { needed_mm: [Millimeters; 2], limit_mm: [Millimeters; 2] }
pub data SizeView { width_mm: Millimeters, height_mm: Millimeters, limit_mm: Millimeters }
pub data TimeView { seconds: Int, limit_seconds: Int }

pub data LongStitchesView {
  longest_mm: Millimeters,
  limit_mm: Millimeters,
  count: Int,
  worst: List<StrandView>,
}

pub data StrandView {
  stitch: Int,
  length_mm: Millimeters,
  from_mm: [Millimeters; 2],
  to_mm: [Millimeters; 2],
}

pub data CrowdingView { most_stitches: Int, limit: Int, count: Int, worst: List<PatchView> }
pub data PatchView { center_mm: [Millimeters; 2], stitches: Int }

fn of_checks(placement: Placement, fabric: Fabric) -> ChecksView {
  Placement { report, hoop, .. } = placement
  ChecksView {
    failed: Check.all.filter(check => not placement.passes(check, fabric)),
    hoop: HoopView {
      needed_mm: [mm(report.hoop_needed.width), mm(report.hoop_needed.height)],
      limit_mm: [hoop.width_mm, hoop.height_mm],
    },
    size: SizeView {
      width_mm: mm(report.size.width),
      height_mm: mm(report.size.height),
      limit_mm: fabric.max_design_mm,
    },
    long_stitches: LongStitchesView {
      longest_mm: mm(report.longest_stitch),
      limit_mm: fabric.max_stitch_mm,
      count: report.long_stitches,
      worst: report.worst_stitches.map(of_strand),
    },
    crowded_patches: CrowdingView {
      most_stitches: report.most_in_a_patch,
      limit: fabric.max_stitches_per_patch,
      count: report.crowded_patches,
      worst: report.worst_patches.map(of_patch),
    },
    sewing_time: TimeView {
      seconds: report.sewing_seconds,
      limit_seconds: fabric.max_sewing_minutes * 60,
    },
  }
}

fn of_strand(strand: Strand) -> StrandView {
  StrandView {
    stitch: strand.stitch,
    length_mm: mm(strand.length()),
    from_mm: [mm(strand.from.x), mm(strand.from.y)],
    to_mm: [mm(strand.to.x), mm(strand.to.y)],
  }
}

fn of_patch(patch: Patch) -> PatchView {
  center_mm = [mm(patch.left + patch_side / 2), mm(patch.bottom + patch_side / 2)]
  PatchView { center_mm, stitches: patch.stitches }
}

fn mm(tenths: Int) -> Millimeters { Millimeters.units(tenths) }
