// An order, and the steps that take it to production.
part order_proofs

import server/store
import ./design { Placed }
import ./order_rules
import ./proposal { Proposal, Sewing }

pub type Title = Text where 1 <= it.char_count() <= 200 and not it.is_blank()
pub type Note = Text where it.char_count() <= 2_000

// Who took a step, by their account's name, and when.
pub data Signature { name: Text, at: Moment }

// The steps that a person decides. The service makes the shop checks itself, on every revision.
// A trial is of the placement at that position.
pub type Approval = customer | trial(Size)

// `revision` is the one that was decided, which for an approval that was kept is an earlier one.
pub data Decision {
  revision: Int,
  by: Signature,
  note: Note,

  // Which of that revision's placements an approved trial was of, so that two which one operator
  // approved in the same millisecond aren't equal. Earlier builds didn't save it.
  position: Size? = none,
}

// What comes with a yes or a no. The step that takes it makes it a Decision.
pub data Remark { by: Signature, note: Note }

pub type Verdict = pending | approved(Decision) | rejected(Decision)

// An order's revisions are numbered from 1.
pub data Revision {
  number: Int,
  proposal: Proposal,
  submitted: Signature,
  customer: Verdict = :pending,
  trials: List<Verdict>,  // one for each placement, in the same order
} where trials.size == proposal.placements.size

// It's none for a placement that the revision doesn't have.
pub fn Revision.verdict(self, approval: Approval) -> Verdict? {
  match approval {
    :customer => @customer
    :trial(at) => @trials.get(at)
  }
}

pub type Status = pending | approved | rejected

// How the trials stand when they're taken together.
pub fn Revision.trial_status(self) -> Status {
  if @trials.any(trial => trial is :rejected(_)) { return :rejected }
  if @trials.any(trial => trial is :pending) { :pending } else { :approved }
}

pub data Order {
  customer_id: Text,
  customer_name: Text,
  title: Title,
  opened_at: Moment,
  latest: Revision? = none,
  released: Signature? = none,  // when the latest revision went to production
}

// ## Stages

// `words` says why a step can't be taken at that stage.
pub table Stage  | words: Literal {
  needs_design   | "no design has been submitted"
  failed_checks  | "the revision failed the shop checks"
  rejected       | "the revision was rejected, so it takes a new one"
  outdated       | "its hoop or fabric has changed, so submit the design again"
  needs_customer | "the revision is waiting for the customer's approval"
  needs_trial    | "the customer has approved, and the revision is waiting for a trial"
  ready          | "the revision has both approvals"
  in_production  | "the order is in production"
}

// Whether an order is outdated depends on the catalog, so it comes from `State.is_outdated`.
pub fn Order.stage(self, is_outdated: Bool) -> Stage {
  if @released is not none { return :in_production }
  latest = @latest else return :needs_design
  if not latest.proposal.passes_checks() { return :failed_checks }
  stage_of_verdicts(latest.customer, latest.trial_status(), is_outdated)
}

table stage_of_verdicts(customer: Verdict, trials: Status, is_outdated: Bool) -> Stage {
  :rejected(_) | _         | _     => :rejected
  _            | :rejected | _     => :rejected
  _            | _         | true  => :outdated
  :pending     | _         | false => :needs_customer
  :approved(_) | :pending  | false => :needs_trial
  :approved(_) | :approved | false => :ready
}

// ## Steps

pub type Refusal = superseded | wrong_stage(Stage)

// Makes the proposal the latest revision, and returns that.
pub fn Order.revise(edit self, proposal: Proposal, by: Signature) -> Revision {
  claim if succeeds { result.follows(old @latest) }
  claim if fails :wrong_stage(named) {
    every is_outdated: Bool { named == @stage(is_outdated) }
  }

  if @released is not none { fail Refusal.wrong_stage(:in_production) }
  revision = @next_revision(proposal, by)
  @latest = revision
  revision
}

// It keeps each approval of the revision before it, if nothing that the approval covers has
// changed.
fn Order.next_revision(self, proposal: Proposal, by: Signature) -> Revision {
  claim result.proposal == proposal and result.follows(@latest)

  previous = @latest else {
    trials = proposal.placements.map(_ => Verdict.pending)
    return Revision { number: 1, proposal, submitted: by, trials }
  }

  Revision {
    number: previous.number + 1,
    proposal,
    submitted: by,
    customer: previous.customer.kept_if(proposal.has_same_look_and_price(previous.proposal)),
    trials: List.filled_by(proposal.placements.size, at => {
      previous.trial_kept_for(proposal.placements[at].name, proposal.sewing(at))
    }),
  }
}

// A rejection is never kept, since a new revision asks again.
fn Verdict.kept_if(self, still_applies: Bool) -> Verdict {
  if self is :approved(_) and still_applies { self } else { :pending }
}

// An approved trial of this sewing, unless another of it was rejected. Of several, it's the one
// under this name, or else the first.
fn Revision.trial_kept_for(self, name: Str, sewing: Sewing) -> Verdict {
  claim @passes_on(result, name, sewing)

  var kept = Verdict.pending
  for at, trial in @trials {
    invariant every i in 0..at {
      @trials[i] is not :rejected(_) or @proposal.sewing(i) != sewing
    }

    if @proposal.sewing(at) != sewing { continue }
    match trial {
      :rejected(_) => return :pending
      :approved(_) => if kept is :pending or @proposal.placements[at].name == name { kept = trial }
      :pending => {}
    }
  }

  kept
}

// The customer comes before the trial, so that no scrap is sewn for a look that they don't want.
pub spec fn Revision.is_ready_for(self, approval: Approval) -> Bool {
  @proposal.passes_checks()
    and @verdict(approval) is some(:pending)
    and (approval == :customer or @customer is :approved(_))
    and every trial in @trials { trial is not :rejected(_) }
}

pub fn Order.approve(
  edit self,
  number: Int,
  approval: Approval,
  remark: Remark,
  is_outdated: Bool,
) {
  claim succeeds
    == (old @released is none
      and not is_outdated
      and old @latest is some(latest)
      and latest.number == number
      and latest.is_ready_for(approval))
  claim if fails :wrong_stage(named) { named == @stage(is_outdated) }

  @refuse_unless_latest(number)
  due: Stage = if approval == :customer { :needs_customer } else { :needs_trial }
  @refuse_unless_at(due, is_outdated)
  if @latest?.verdict(approval) is not some(:pending) { fail Refusal.wrong_stage(due) }

  position: Size? = if approval is :trial(at) { at } else { none }
  decision = Decision { revision: number, by: remark.by, note: remark.note, position }
  @record(approval, :approved(decision))
}

// This also takes back an approval. It's final for the revision, so an approval that's slow to
// arrive can't undo it.
pub fn Order.reject(edit self, number: Int, approval: Approval, remark: Remark, is_outdated: Bool) {
  claim if fails :wrong_stage(named) { named == @stage(is_outdated) }

  @refuse_unless_latest(number)
  if @released is not none { fail Refusal.wrong_stage(:in_production) }
  if @latest?.verdict(approval) is some(:rejected(_)) {
    fail Refusal.wrong_stage(@stage(is_outdated))
  }

  @record(approval, rejection(number, remark))
}

// Takes back an approval of an earlier revision, by rejecting the latest wherever that has kept it.
pub fn Order.take_back(edit self, earlier: Revision, approval: Approval, remark: Remark) {
  latest = @latest else panic("an earlier revision has a later one")
  steps = latest.steps_that_kept(earlier, approval)
  if @released is not none or steps.is_empty() { fail Refusal.superseded }

  rejected = rejection(latest.number, remark)
  for done, step in steps {
    invariant @is_with_verdict(old self, steps[..done], rejected)

    @record(step, rejected)
  }
}

// The steps at which this revision has the very approval that `earlier` has as its `approval`.
fn Revision.steps_that_kept(self, earlier: Revision, approval: Approval) -> List<Approval> {
  claim every step: Approval { result.has(step) == @has_at(step, earlier, approval) }
  claim result.is_empty() != @still_has(earlier, approval)

  if earlier.verdict(approval) is not some(:approved(_)) { return [] }
  match approval {
    :customer => if @customer == earlier.customer { [:customer] } else { [] }
    :trial(from) => {
      var steps = List<Approval>()
      for at in 0..@trials.size {
        invariant every step: Approval {
          steps.has(step) == (step is :trial(i) and i < at and @has_trial_of(i, earlier, from))
        }

        if @has_trial_of(at, earlier, from) { steps.push(:trial(at)) }
      }

      steps
    }
  }
}

// The sewing tells apart two decisions that are equal because they have no `position`.
fn Revision.has_trial_of(self, at: Size, earlier: Revision, from: Size) -> Bool {
  @trials[at] == earlier.trials[from] and @proposal.sewing(at) == earlier.proposal.sewing(from)
}

fn rejection(number: Int, remark: Remark) -> Verdict {
  :rejected(Decision { revision: number, by: remark.by, note: remark.note })
}

pub fn Order.release(edit self, number: Int, by: Signature, is_outdated: Bool) {
  claim succeeds
    == (old @released is none
      and not is_outdated
      and old @latest is some(latest)
      and latest.number == number
      and latest.proposal.passes_checks()
      and latest.customer is :approved(_)
      and every trial in latest.trials { trial is :approved(_) })
  claim if fails :wrong_stage(named) { named == @stage(is_outdated) }

  @refuse_unless_latest(number)
  @refuse_unless_at(:ready, is_outdated)
  @released = by
}

// The new customer hasn't approved anything, so they're asked. A trial is of the sewing, whoever
// it's for, and a rejection stands until the next revision.
pub fn Order.transfer_to(edit self, customer_id: Str, customer_name: Str) {
  if @released is not none { fail Refusal.wrong_stage(:in_production) }
  @customer_id = customer_id
  @customer_name = customer_name
  if @latest?.customer is some(:approved(_)) { @record(:customer, :pending) }
}

// A step names its revision, so that nobody approves one that came in while they were looking.
fn Order.refuse_unless_latest(self, number: Int) {
  if @latest?.number != number { fail Refusal.superseded }
}

fn Order.refuse_unless_at(self, due: Stage, is_outdated: Bool) {
  stage = @stage(is_outdated)
  if stage != due { fail Refusal.wrong_stage(stage) }
}

fn Order.record(edit self, approval: Approval, take verdict: Verdict) {
  edit latest = @latest else panic("only a revision gets a verdict")
  match approval {
    :customer => latest.customer = verdict
    :trial(at) => latest.trials[at] = verdict
  }
}

// ## Revisions that were saved before there were placements

pub Revision is store.Row {
  version = 2

  // Its proposal has been read as a lone `main`.
  fn upgrade(take old: RevisionV1) -> Revision {
    RevisionV1 { number, proposal, submitted, customer, trial } = old
    Revision { number, proposal, submitted, customer, trials: proposal.placements.map(_ => trial) }
  }
}

data RevisionV1 {
  number: Int,
  proposal: Proposal,
  submitted: Signature,
  customer: Verdict = :pending,
  trial: Verdict = :pending,
}

pub RevisionV1 is store.Row
