// Who may see and do what. The tables of orders are private, so handlers get their rows from these
// functions, and don't test the caller themselves.
part of state

// ## Staff

// What the owner has appointed someone to. One person may be both, and so may the owner.
pub data Duties { is_designer: Bool = false, is_operator: Bool = false }

pub fn State.duties_of(self, member_id: Str) -> Duties {
  // The routes and the rules both call this, so only this claim would notice a mistake in it.
  claim result == (@staff.row(member_id) else Duties { is_designer: false, is_operator: false })

  @staff.get(member_id) else Duties {}
}

pub fn State.appoint(edit self, member_id: Str, duties: Duties) {
  if duties == Duties {} { @staff.remove(member_id) } else { @staff.put(member_id, duties) }
}

// The ids of those who have a duty.
pub fn State.staff_ids(self) -> List<Text> { @staff.all().keys() }

fn is_owner(tx: Tx, member_id: Str) -> Bool {
  tx.members.get(member_id) is some(member) and member.role >= owner_role
}

// ## Callers

// Who is asking. Only this module can make one, so a handler can't ask as someone else.
pub check Viewer { id: Text, is_owner: Bool, duties: Duties }

pub fn State.viewer(self, caller: http.SignedIn<Text>) -> Viewer {
  claim result.id == caller.id and result.duties == @duties_of(caller.id)
  claim result.is_owner == (caller.role >= owner_role)

  Viewer { id: caller.id, is_owner: caller.role >= owner_role, duties: @duties_of(caller.id) }
}

// Who a change is for. Use this inside a change, so that a proof of the rules knows it too.
pub fn State.writer(self, tx: Tx) -> Viewer {
  claim result.id == tx.user_id and result.duties == @duties_of(tx.user_id)
  claim result.is_owner == (tx.role >= owner_role)

  Viewer { id: tx.user_id, is_owner: tx.role >= owner_role, duties: @duties_of(tx.user_id) }
}

pub type Work = design | operate

pub fn Viewer.permit(self, work: Work) {
  match work {
    :design => if not @duties.is_designer { fail error.forbidden("only a designer can do that") }
    :operate => if not @duties.is_operator { fail error.forbidden("only an operator can do that") }
  }
}

pub fn Viewer.works_here(self) -> Bool {
  claim result == (@is_owner or @duties.is_designer or @duties.is_operator)

  @is_owner or @duties != Duties {}
}

fn Viewer.may_see(self, wanted: Order) -> Bool { @works_here() or wanted.customer_id == @id }

// ## Orders

spec fn is_shown_to(viewer: Viewer, row: Order?) -> Bool {
  row is some(found) and (viewer.works_here() or found.customer_id == viewer.id)
}

// An order's revision of that number, given what `superseded` has under it.
spec fn numbered(number: Int, row: Order?, superseded: Revision?) -> Revision? {
  if row?.latest?.number == number { row?.latest } else { superseded }
}

// These two are for the claim on `views.look_up_revision`, which can't name the tables.
pub spec fn State.stored_revision(self, id: Str, number: Int) -> Revision? {
  numbered(number, @orders.row(id), @superseded.row((id, number)))
}

pub spec fn State.is_staff_or_named(self, viewer: Viewer, id: Str, name: Str) -> Bool {
  row = @orders.row(id)
  viewer.works_here() or (row?.customer_id == viewer.id and row?.customer_name == name)
}

// Another customer's order gets 404, as if it didn't exist.
pub fn State.order(self, viewer: Viewer, id: Str) -> Order {
  claim succeeds == is_shown_to(viewer, @orders.row(id))
  claim if succeeds { result == @orders.row(id) }

  if @orders.get(id) is some(found) and viewer.may_see(found) { return found }
  fail error.not_found()
}

// The newest come first.
pub fn State.page_of_orders(
  self,
  viewer: Viewer,
  stage: Stage?,
  cursor: Str,
  limit: Int,
) -> store.Page<(Text, Order)> {
  claim every item in result.items {
    is_shown_to(viewer, item.1) and @orders.row(item.0) == item.1
  }

  claim if stage is some(wanted) {
    every item in result.items { @stage_of(item.1) == wanted }
  }

  claim if stage == :ready {
    every item in result.items { @may_release(item.1) }
  }

  customer_id = if viewer.works_here() { "" } else { viewer.id }
  rows = @orders.all_with_key(it => it.lists, (customer_id, stage?.name else "")).reversed()
  rows.page(cursor, limit, (id, row) => {
    is_wanted = stage is none or stage == @stage_of(row)
    if is_wanted and viewer.may_see(row) { (id, row) } else { none }
  })
}

pub fn State.revision(self, viewer: Viewer, id: Str, number: Int) -> Revision {
  spec wanted = numbered(number, @orders.row(id), @superseded.row((id, number)))
  claim succeeds == (is_shown_to(viewer, @orders.row(id)) and wanted is not none)
  claim if succeeds { result == wanted }
  claim if succeeds and @has_true_moves() { result.number == number }

  if @order(viewer, id).latest is some(latest) and latest.number == number { return latest }
  error.found(@superseded.get((id, number)))
}

pub fn State.designs(self, viewer: Viewer, id: Str, number: Int) -> List<Placed> {
  spec wanted = numbered(number, @orders.row(id), @superseded.row((id, number)))
  claim succeeds == (is_shown_to(viewer, @orders.row(id)) and wanted is not none)
  claim if succeeds and wanted?.proposal is some(shown) { @has_stored(id, shown, result) }

  // What's drawn and downloaded is what was measured and priced.
  claim if succeeds and @has_true_moves() and wanted is some(shown) { shown.proposal.is_of(result) }

  @revision(viewer, id, number).proposal.placements.map(placement => {
    pattern =
      @patterns.get((id, placement.fingerprint)) else panic("a revision is saved with its moves")
    Placed {
      name: placement.name,
      hoop_name: placement.hoop_name,
      design: Design { moves: pattern.moves, colors: placement.colors },
    }
  })
}

// Whether these are the designs that are stored for the proposal, in its order.
spec fn State.has_stored(self, id: Str, proposed: Proposal, designs: [Placed]) -> Bool {
  designs.size == proposed.placements.size and every at, placement in proposed.placements {
    placed = designs[at]
    placed.name == placement.name
      and placed.hoop_name == placement.hoop_name
      and placed.design.colors == placement.colors
      and @patterns.row((id, placement.fingerprint))?.moves == placed.design.moves
  }
}

// ## Steps

fn signature(tx: Tx) -> Signature {
  member = tx.members.get(tx.user_id) else panic("a signed-in caller has an account")
  Signature { name: member.name, at: tx.now }
}

pub fn State.add_revision(edit self, tx: Tx, id: Str, submitted: Submission) -> Revision {
  spec was = (old @orders).row(id)
  spec previous = was?.latest
  spec had_true_moves = (old self).has_true_moves()

  claim succeeds
    == ((old self).duties_of(tx.user_id).is_designer and was is some(row) and row.released is none)
  claim if succeeds and had_true_moves { @has_true_moves() }
  claim if succeeds {
    @orders.differs_only_at(old @orders, id)
      and @orders.row(id)?.latest == result
      and result.proposal == submitted.proposal
      and @has_stored(id, result.proposal, submitted.designs)
  }

  // These four are for the proofs of `State.rules`.
  claim if succeeds {
    order_rules.has_true_trials(previous, result, (old self).duties_of(tx.user_id).is_operator)
  }

  claim if succeeds {
    is_the_customer = was?.customer_id == tx.user_id
    is_an_operator = (old self).duties_of(tx.user_id).is_operator
    order_rules.has_true_rejections(previous, result, is_the_customer, is_an_operator)
  }

  claim if succeeds {
    order_rules.are_trials_signed(previous, result, result.submitted)
  }

  claim if succeeds and previous is some(earlier) {
    order_rules.repeats_no_step_needlessly(earlier, result)
  }

  // A change of thread color alone needs the customer again, but no new trial. And changing one
  // placement never costs another its trial. Both leave out a sewing that was also rejected.
  claim if succeeds and had_true_moves and previous is some(earlier) {
    (old self).handles_recoloring(id, earlier, submitted, result)
      and (old self).keeps_unchanged_trials(id, earlier, submitted, result)
  }

  // No approval is kept for moves that differ in any way from those that were approved.
  claim if succeeds and had_true_moves {
    every at, placed in submitted.designs {
      if not (old self).has_moves_in(id, previous, placed.design.moves) {
        result.customer is :pending and result.trials[at] is :pending
      }
    }
  }

  writer = @writer(tx)
  writer.permit(:design)
  var revised = @order(writer, id)
  if revised.latest is some(previous) { @superseded.insert((id, previous.number), previous) }
  @keep_designs(id, submitted)
  revision = revised.revise(submitted.proposal, signature(tx)) catch refusal {
    fail conflict(refusal)
  }

  proof order.following_keeps_the_rules(previous, revision)
  proof repeats_no_trial_needlessly(old self, id, previous, submitted, revision)
  @orders.put(id, revised)
  revision
}

fn State.keep_designs(edit self, id: Str, submitted: Submission) {
  claim identical(self, State { ..old self, patterns: @patterns })
  claim @has_stored(id, submitted.proposal, submitted.designs)
  claim every key: (Text, Text) {
    (old @patterns).row(key) is none or @patterns.row(key) == (old @patterns).row(key)
  }

  placements = submitted.proposal.placements
  for at, placement in placements {
    invariant every done in 0..at {
      @patterns.row((id, placements[done].fingerprint))?.moves
        == submitted.designs[done].design.moves
    }

    invariant every key: (Text, Text) {
      (old @patterns).row(key) is none or @patterns.row(key) == (old @patterns).row(key)
    }

    @keep_moves(id, placement.fingerprint, submitted.designs[at].design.moves)
  }
}

// This compares the moves, so that no rule rests on the fingerprint alone.
fn State.keep_moves(edit self, id: Str, fingerprint: Str, moves: [Move]) {
  match @patterns.get((id, fingerprint)) {
    none => @patterns.insert((id, fingerprint), Pattern { moves })
    some(kept) => if kept.moves != moves { panic("different moves have different fingerprints") }
  }
}

// The trial that an operator's verdict names. It needn't name a revision's only placement.
pub fn State.trial_named(self, viewer: Viewer, id: Str, number: Int, name: Text?) -> Approval {
  spec wanted = numbered(number, @orders.row(id), @superseded.row((id, number)))
  claim succeeds
    == (viewer.duties.is_operator
      and is_shown_to(viewer, @orders.row(id))
      and wanted?.proposal.placements is some(all)
      and if name is none {
        all.size == 1
      } else {
        any placement in all { placement.name == name }
      })

  claim if succeeds {
    result is :trial(at)
      and wanted?.proposal.placements.get(at) is some(tried)
      and (name is none or tried.name == name)
  }

  viewer.permit(:operate)
  placements = @revision(viewer, id, number).proposal.placements
  if name is none and placements.size == 1 { return :trial(0) }
  given = error.check_field("placement", name, "is needed, since the revision has several")
  found = placements.find_where(placement => placement.name == given)
  :trial(error.check_field("placement", found, "isn't in the revision"))
}

spec fn is_answer(verdict: Verdict?, is_approved: Bool, note: Note) -> Bool {
  match verdict {
    none | some(:pending) => false
    some(:approved(decision)) => is_approved and decision.note == note
    some(:rejected(decision)) => not is_approved and decision.note == note
  }
}

// Returns the number of the revision that got the verdict, which is always the latest.
pub fn State.decide(
  edit self,
  tx: Tx,
  id: Str,
  number: Int,
  approval: Approval,
  is_approved: Bool,
  note: Note,
) -> Int {
  spec was = (old @orders).row(id)
  spec may_decide = match approval {
    :customer => was?.customer_id == tx.user_id
    :trial(_) => (old self).duties_of(tx.user_id).is_operator
  }

  spec earlier = (old @superseded).row((id, number))

  // Until the release, an approval that still counts can be taken back at any revision that had it.
  claim succeeds
    == (may_decide
      and was is some(row)
      and row.released is none
      and row.latest is some(latest)
      and 1 <= number <= latest.number
      and if number < latest.number {
        not is_approved and latest.still_has(earlier, approval)
      } else if is_approved {
        latest.is_ready_for(approval) and (old self).is_current(latest)
      } else {
        latest.verdict(approval) is not some(:rejected(_))
      })

  // It saves the answer that was given, and leaves the other verdicts and other orders alone.
  claim if succeeds {
    @orders.differs_only_at(old @orders, id)
      and was?.latest is some(before)
      and @orders.row(id)?.latest is some(latest)
      and result == latest.number
      and every step: Approval {
        is_meant = if number < before.number {
          before.has_at(step, earlier, approval)
        } else {
          step == approval
        }

        if is_meant {
          is_answer(latest.verdict(step), is_approved, note)
        } else {
          latest.verdict(step) == before.verdict(step)
        }
      }
  }

  // Nothing can be sewn after a no that was taken.
  claim if succeeds and not is_approved and @orders.row(id) is some(now) { not @may_release(now) }

  writer = @writer(tx)
  if approval is :trial(_) { writer.permit(:operate) }
  var decided = @order_with_revision(writer, id, number)
  if approval == :customer and decided.customer_id != writer.id {
    fail error.forbidden("only the order's customer can do that")
  }

  latest_number = decided.latest?.number else panic("it has that revision")
  decision = Decision { revision: number, by: signature(tx), note }
  is_outdated = @is_outdated(decided)
  {
    if is_approved {
      position: Size? = if approval is :trial(at) { at } else { none }
      decided.approve(approval, Decision { ..decision, position }, is_outdated)
    } else if number < latest_number {
      named = @revision(writer, id, number)
      decided.take_back(named, approval, Decision { ..decision, revision: latest_number })
    } else {
      decided.reject(approval, decision, is_outdated)
    }
  } catch Refusal(refusal) {
    fail conflict(refusal)
  }

  @orders.put(id, decided)
  latest_number
}

pub fn State.release(edit self, tx: Tx, id: Str, number: Int) {
  claim succeeds
    == ((old self).duties_of(tx.user_id).is_operator
      and old @orders.row(id) is some(row)
      and row.latest is some(sewn)
      and 1 <= number == sewn.number
      and (old self).may_release(row))
  claim if succeeds {
    @orders.differs_only_at(old @orders, id) and @orders.row(id)?.released is not none
  }

  writer = @writer(tx)
  writer.permit(:operate)
  var released = @order_with_revision(writer, id, number)
  is_outdated = @is_outdated(released)
  released.release(number, signature(tx), is_outdated) catch refusal { fail conflict(refusal) }
  @orders.put(id, released)
}

pub fn State.transfer(edit self, tx: Tx, id: Str, customer: Member) {
  spec was = (old @orders).row(id)
  spec is_already_theirs = was?.customer_id == customer.id
  spec duties = (old self).duties_of(customer.id)
  spec role = tx.members.get(customer.id)?.role else 0
  spec is_staff = duties.is_designer or duties.is_operator or role >= owner_role

  claim succeeds
    == ((old self).duties_of(tx.user_id).is_designer
      and was is some(row)
      and (is_already_theirs or (not is_staff and row.released is none)))
  claim if fails or is_already_theirs { identical(self, old self) }
  claim if succeeds and not is_already_theirs {
    @orders.row(id) is some(now)
      and now.customer_id == customer.id
      and now.customer_name == customer.name
  }

  // It changes no design, no price and no other order.
  claim identical(self, State { ..old self, orders: @orders })
  claim @orders.row(id)?.latest?.proposal == was?.latest?.proposal
  claim every other: Text {
    other == id or @orders.row(other) == (old @orders).row(other)
  }

  // Nobody is handed an order that could be sewn before they've had their say.
  claim if succeeds and not is_already_theirs and @orders.row(id) is some(now) {
    not @may_release(now)
  }

  writer = @writer(tx)
  writer.permit(:design)
  var transferred = @order(writer, id)
  if transferred.customer_id == customer.id { return }
  if is_owner(tx, customer.id) or @duties_of(customer.id) != Duties {} {
    fail error.with_field(error.bad_request("an order can't be moved to staff"), "customer")
  }

  transferred.transfer_to(customer.id, customer.name) catch refusal { fail conflict(refusal) }
  @orders.put(id, transferred)
}

// A revision that never existed gets 404, where one that's been superseded goes on to get 409.
fn State.order_with_revision(self, viewer: Viewer, id: Str, number: Int) -> Order {
  found = @order(viewer, id)
  if not (1 <= number <= (found.latest?.number else 0)) { fail error.not_found() }
  found
}

fn conflict(refusal: Refusal) -> error.Error {
  match refusal {
    :superseded => error.conflict("there's a newer revision", code: "superseded")
    :wrong_stage(stage) => error.conflict("{stage.words}", code: "{stage}")
  }
}
