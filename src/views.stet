// What the API shows of an order. These are separate from the stored types, so that a field that's
// added to one of those isn't sent by accident.
import json { Json }
import ./catalog { Fabric, Millimeters, Money, Prices }
import ./checks { Check, Report }
import ./crowding { Patch, patch_side }
import ./design { Placed }
import ./measure { Extent, Strand }
import ./order { Decision, Order, Revision, Signature, Stage, Status, Verdict }
import ./proposal { Placement, Proposal }
import ./state { SeenRevision, State }

// ## Orders

pub data OrderView {
  id: Text,
  title: Text,
  customer: Text,
  opened_at: Moment,
  stage: Stage,
  outdated: Bool,
  latest_revision: Int?,
  production: ProductionView?,
}

pub OrderView is Json { writes_null = true }

pub fn of_order(state: State, id: Str, shown: Order) -> OrderView {
  claim result.id == id and result.production == of_production(shown)
  claim (result.stage == :ready) == state.may_release(shown)

  OrderView {
    id,
    title: shown.title,
    customer: shown.customer_name,
    opened_at: shown.opened_at,
    stage: state.stage_of(shown),
    outdated: state.is_outdated(shown),
    latest_revision: shown.latest?.number,
    production: of_production(shown),
  }
}

// What's being sewn, and what the customer owes for it.
pub data ProductionView {
  revision: Int,
  released: SignatureView,
  garments: Int,
  stitches: Int,
  price: Money,
}

fn of_production(shown: Order) -> ProductionView? {
  claim (result is none) == (shown.released is none)
  claim if result is some(view) {
    shown.latest is some(sewn)
      and view.revision == sewn.number
      and view.garments == sewn.proposal.terms.garments
      and view.stitches == sewn.proposal.placements.sum(placement => placement.report.stitches)
      and view.price == sewn.proposal.price
  }

  released = try shown.released
  Revision { number, proposal: approved, .. } =
    shown.latest else panic("only a revision is released")
  ProductionView {
    revision: number,
    released: of_signature(released),
    garments: approved.terms.garments,
    stitches: approved.stitches(),
    price: approved.price,
  }
}

pub data SignatureView { by: Text, at: Moment }

fn of_signature(signature: Signature) -> SignatureView {
  SignatureView { by: signature.name, at: signature.at }
}

// ## Revisions

pub data RevisionView {
  number: Int,
  submitted: SignatureView,
  steps_left: List<Step>,
  fabric: Text,
  hoop: Text?,
  garments: Int,
  colors: List<Text>,
  stitches: Int,
  price: Money,
  rates: Prices,
  checks: ChecksView,
  customer_approval: VerdictView,
  trial: VerdictView,
  placements: List<PlacementView>,
}

pub RevisionView is Json { writes_null = true }

pub data PlacementView {
  name: Text,
  hoop: Text,
  colors: List<Text>,
  stitches: Int,
  checks: ChecksView,
  trial: VerdictView,
}

pub fn of_revision(seen: SeenRevision) -> RevisionView {
  spec saved = seen.revision

  // The customer can work out the price from the numbers beside it, and it's the one that's saved.
  claim every designs: List<Placed> {
    if saved.proposal.is_of(designs) {
      result.stitches
          == designs.sum(placed => placed.design.moves.count(move => move is :stitch(_)))
        and proposal.is_exact_price(result.price, result.stitches, result.garments, result.rates)
    }
  }

  claim result.number == saved.number and result.price == saved.proposal.price
  claim result.garments == saved.proposal.terms.garments
    and result.rates == saved.proposal.terms.prices
  claim every check: Check {
    result.checks.failed.has(check) != saved.proposal.passes(check)
  }

  claim result.steps_left.has(:shop_checks)
    == (seen.is_outdated or not saved.proposal.passes_checks())
  claim result.steps_left.has(:customer_approval) == (saved.customer is not :approved(_))
  claim result.steps_left.has(:trial) == (any trial in saved.trials { trial is not :approved(_) })

  // Only the name and the note are ever left out of the customer's verdict.
  claim if saved.customer is :approved(given) | :rejected(given) {
    shown = result.customer_approval
    shown.revision == given.revision
      and shown.at == given.by.at
      and if seen.hides_customer {
        shown.by is none and shown.note is none
      } else {
        shown.by == given.by.name and shown.note == given.note
      }
  }

  revision = seen.revision
  proposed = revision.proposal
  placements = of_placements(revision)
  (hoop, checks, trial): (Text?, ChecksView, VerdictView) = match placements {
    [only] => (only.hoop, only.checks, only.trial)
    else => (none, of_total_checks(proposed), VerdictView { status: revision.trial_status() })
  }

  RevisionView {
    number: revision.number,
    submitted: of_signature(revision.submitted),
    steps_left: steps_left(revision, seen.is_outdated),
    fabric: proposed.terms.fabric_name,
    hoop,
    garments: proposed.terms.garments,
    colors: placements.flat_map(placement => placement.colors),
    stitches: proposed.stitches(),
    price: proposed.price,
    rates: proposed.terms.prices,
    checks,
    customer_approval: of_verdict(revision.customer, is_whole: not seen.hides_customer),
    trial,
    placements,
  }
}

fn of_placements(revision: Revision) -> List<PlacementView> {
  spec proposed = revision.proposal
  claim result.size == proposed.placements.size
  claim every at, placement in proposed.placements {
    result[at].name == placement.name
      and result[at].stitches == placement.report.stitches
      and every check: Check {
        result[at].checks.failed.has(check) != placement.passes(check, proposed.terms.fabric)
      }
  }

  Proposal { terms, placements, .. } = revision.proposal
  List.filled_by(
    placements.size,
    at => of_placement(placements[at], terms.fabric, revision.trials[at]),
  )
}

fn of_placement(placement: Placement, fabric: Fabric, trial: Verdict) -> PlacementView {
  PlacementView {
    name: placement.name,
    hoop: placement.hoop_name,
    colors: placement.colors.map(color => Text(color)),
    stitches: placement.report.stitches,
    checks: of_checks(placement, fabric),
    trial: of_verdict(trial, is_whole: true),
  }
}

pub type Step = shop_checks | customer_approval | trial

fn steps_left(revision: Revision, is_outdated: Bool) -> List<Step> {
  Step.all.filter(step => match step {
    :shop_checks => is_outdated or not revision.proposal.passes_checks()
    :customer_approval => revision.customer is not :approved(_)
    :trial => revision.trial_status() != :approved
  })
}

// A pending verdict has only a status, and so do several trials that are taken together.
pub data VerdictView is Json {
  status: Status,
  revision: Int? = none,
  by: Text? = none,
  at: Moment? = none,
  note: Text? = none,
}

fn of_verdict(verdict: Verdict, is_whole: Bool) -> VerdictView {
  match verdict {
    :pending => VerdictView { status: :pending }
    :approved(decision) => of_decision(:approved, decision, is_whole)
    :rejected(decision) => of_decision(:rejected, decision, is_whole)
  }
}

fn of_decision(status: Status, decision: Decision, is_whole: Bool) -> VerdictView {
  Decision { revision, by, note, .. } = decision
  if not is_whole { return VerdictView { status, revision, at: by.at } }
  VerdictView { status, revision, by: by.name, at: by.at, note }
}

// ## Shop checks
// Each has what was measured beside its limit.

// Of several placements together, only the time is measured.
pub data ChecksView is Json {
  failed: List<Check>,
  hoop: HoopView? = none,
  size: SizeView? = none,
  long_stitches: LongStitchesView? = none,
  crowded_patches: CrowdingView? = none,
  sewing_time: TimeView,
}

pub data HoopView { needed_mm: [Millimeters; 2], limit_mm: [Millimeters; 2] }
pub data SizeView { width_mm: Millimeters, height_mm: Millimeters, limit_mm: Millimeters }
pub data TimeView { seconds: Int, limit_seconds: Int }

pub data LongStitchesView {
  longest_mm: Millimeters,
  limit_mm: Millimeters,
  count: Int,
  worst: List<StrandView>,
}

pub data StrandView {
  stitch: Int,
  length_mm: Millimeters,
  from_mm: [Millimeters; 2],
  to_mm: [Millimeters; 2],
}

pub data CrowdingView { most_stitches: Int, limit: Int, count: Int, worst: List<PatchView> }
pub data PatchView { center_mm: [Millimeters; 2], stitches: Int }

fn of_checks(placement: Placement, fabric: Fabric) -> ChecksView {
  claim every check: Check { result.failed.has(check) != placement.passes(check, fabric) }

  Placement { report, hoop, .. } = placement
  ChecksView {
    failed: Check.all.filter(check => not placement.passes(check, fabric)),
    hoop: HoopView {
      needed_mm: [mm(report.hoop_needed.width), mm(report.hoop_needed.height)],
      limit_mm: [hoop.width_mm, hoop.height_mm],
    },
    size: SizeView {
      width_mm: mm(report.size.width),
      height_mm: mm(report.size.height),
      limit_mm: fabric.max_design_mm,
    },
    long_stitches: LongStitchesView {
      longest_mm: mm(report.longest_stitch),
      limit_mm: fabric.max_stitch_mm,
      count: report.long_stitches,
      worst: report.worst_stitches.map(of_strand),
    },
    crowded_patches: CrowdingView {
      most_stitches: report.most_in_a_patch,
      limit: fabric.max_stitches_per_patch,
      count: report.crowded_patches,
      worst: report.worst_patches.map(of_patch),
    },
    sewing_time: of_time(report.sewing_seconds, fabric),
  }
}

fn of_total_checks(proposed: Proposal) -> ChecksView {
  claim every check: Check { result.failed.has(check) != proposed.passes(check) }

  ChecksView {
    failed: Check.all.filter(check => not proposed.passes(check)),
    sewing_time: of_time(Int(proposed.sewing_seconds()), proposed.terms.fabric),
  }
}

fn of_time(seconds: Int, fabric: Fabric) -> TimeView {
  TimeView { seconds, limit_seconds: fabric.max_sewing_minutes * 60 }
}

fn of_strand(strand: Strand) -> StrandView {
  StrandView {
    stitch: strand.stitch,
    length_mm: mm(strand.length()),
    from_mm: [mm(strand.from.x), mm(strand.from.y)],
    to_mm: [mm(strand.to.x), mm(strand.to.y)],
  }
}

fn of_patch(patch: Patch) -> PatchView {
  center_mm = [mm(patch.left + patch_side / 2), mm(patch.bottom + patch_side / 2)]
  PatchView { center_mm, stitches: patch.stitches }
}

fn mm(tenths: Int) -> Millimeters { Millimeters.units(tenths) }
