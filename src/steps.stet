// The steps that change an order. Each checks its caller, has order.stet take the step, and saves
// the result.
part of state

fn signature(tx: Tx) -> Signature {
  member = tx.members.get(tx.user_id) else panic("a signed-in caller has an account")
  Signature { name: member.name, at: tx.now }
}

pub fn State.add_revision(edit self, tx: Tx, id: Str, submitted: Submission) -> Revision {
  spec was = (old @orders).row(id)
  spec previous = was?.latest
  spec had_true_moves = (old self).has_true_moves()

  claim succeeds
    == ((old self).duties_of(tx.user_id).is_designer and was is some(row) and row.released is none)
  claim if succeeds and had_true_moves { @has_true_moves() }
  claim if succeeds {
    @orders.differs_only_at(old @orders, id)
      and @orders.row(id)?.latest == result
      and result.proposal == submitted.proposal
      and @has_stored(id, result.proposal, submitted.designs)
  }

  // These four are for the proofs of `State.rules`.
  claim if succeeds {
    order_rules.has_true_trials(previous, result, (old self).duties_of(tx.user_id).is_operator)
  }

  claim if succeeds {
    is_the_customer = was?.customer_id == tx.user_id
    is_an_operator = (old self).duties_of(tx.user_id).is_operator
    order_rules.has_true_rejections(previous, result, is_the_customer, is_an_operator)
  }

  claim if succeeds {
    order_rules.are_trials_signed(previous, result, result.submitted)
  }

  claim if succeeds and previous is some(earlier) {
    order_rules.repeats_no_step_needlessly(earlier, result)
  }

  // A change of thread color alone needs the customer again, but no new trial. And changing one
  // placement never costs another its trial. Both leave out a sewing that was also rejected.
  claim if succeeds and had_true_moves and previous is some(earlier) {
    (old self).handles_recoloring(id, earlier, submitted, result)
      and (old self).keeps_unchanged_trials(id, earlier, submitted, result)
  }

  // No approval is kept for moves that differ in any way from those that were approved.
  claim if succeeds and had_true_moves {
    every at, placed in submitted.designs {
      if not (old self).has_moves_in(id, previous, placed.design.moves) {
        result.customer is :pending and result.trials[at] is :pending
      }
    }
  }

  writer = @writer(tx)
  writer.permit(:design)
  var revised = @order(writer, id)
  if revised.latest is some(previous) { @superseded.insert((id, previous.number), previous) }
  @keep_designs(id, submitted)
  revision = revised.revise(submitted.proposal, signature(tx)) catch refusal {
    fail conflict(refusal)
  }

  proof order.following_keeps_the_rules(previous, revision)
  proof repeats_no_trial_needlessly(old self, id, previous, submitted, revision)
  @orders.put(id, revised)
  revision
}

// The trial that an operator's verdict names. It needn't name a revision's only placement.
pub fn State.trial_named(self, viewer: Viewer, id: Str, number: Int, name: Text?) -> Approval {
  spec wanted = @stored_revision(id, number)
  claim succeeds
    == (viewer.duties.is_operator
      and is_shown_to(viewer, @orders.row(id))
      and wanted?.proposal.placements is some(all)
      and if name is none {
        all.size == 1
      } else {
        any placement in all { placement.name == name }
      })

  claim if succeeds {
    result is :trial(at)
      and wanted?.proposal.placements.get(at) is some(tried)
      and (name is none or tried.name == name)
  }

  viewer.permit(:operate)
  placements = @revision(viewer, id, number).proposal.placements
  if name is none and placements.size == 1 { return :trial(0) }
  given = error.check_field("placement", name, "is needed, since the revision has several")
  found = placements.find_where(placement => placement.name == given)
  :trial(error.check_field("placement", found, "isn't in the revision"))
}

spec fn is_answer(verdict: Verdict?, is_approved: Bool, note: Note) -> Bool {
  match verdict {
    none | some(:pending) => false
    some(:approved(decision)) => is_approved and decision.note == note
    some(:rejected(decision)) => not is_approved and decision.note == note
  }
}

// Returns the number of the revision that got the verdict, which is always the latest.
pub fn State.decide(
  edit self,
  tx: Tx,
  id: Str,
  number: Int,
  approval: Approval,
  is_approved: Bool,
  note: Note,
) -> Int {
  spec was = (old @orders).row(id)
  spec may_decide = match approval {
    :customer => was?.customer_id == tx.user_id
    :trial(_) => (old self).duties_of(tx.user_id).is_operator
  }

  spec earlier = (old @superseded).row((id, number))

  // Until the release, an approval that still counts can be taken back at any revision that had it.
  claim succeeds
    == (may_decide
      and was is some(row)
      and row.released is none
      and row.latest is some(latest)
      and 1 <= number <= latest.number
      and if number < latest.number {
        not is_approved and latest.still_has(earlier, approval)
      } else if is_approved {
        latest.is_ready_for(approval) and (old self).is_current(latest)
      } else {
        latest.verdict(approval) is not some(:rejected(_))
      })

  // It saves the answer that was given, and leaves the other verdicts and other orders alone.
  claim if succeeds {
    @orders.differs_only_at(old @orders, id)
      and was?.latest is some(before)
      and @orders.row(id)?.latest is some(latest)
      and result == latest.number
      and every step: Approval {
        is_meant = if number < before.number {
          before.has_at(step, earlier, approval)
        } else {
          step == approval
        }

        if is_meant {
          is_answer(latest.verdict(step), is_approved, note)
        } else {
          latest.verdict(step) == before.verdict(step)
        }
      }
  }

  // Nothing can be sewn after a no that was taken.
  claim if succeeds and not is_approved and @orders.row(id) is some(now) { not @may_release(now) }

  writer = @writer(tx)
  var decided = @order_to_decide(writer, id, number, approval)
  latest_number = decided.latest?.number else panic("it has that revision")
  remark = Remark { by: signature(tx), note }
  is_outdated = @is_outdated(decided)
  if is_approved {
    decided.approve(number, approval, remark, is_outdated) catch refusal { fail conflict(refusal) }
  } else if number == latest_number {
    decided.reject(number, approval, remark, is_outdated) catch refusal { fail conflict(refusal) }
  } else {
    named = @revision(writer, id, number)
    decided.take_back(named, approval, remark) catch refusal { fail conflict(refusal) }
  }

  @orders.put(id, decided)
  latest_number
}

// An operator decides a trial, and the order's customer the look and price.
fn State.order_to_decide(self, writer: Viewer, id: Str, number: Int, approval: Approval) -> Order {
  if approval is :trial(_) { writer.permit(:operate) }
  found = @order_with_revision(writer, id, number)
  if approval == :customer and found.customer_id != writer.id {
    fail error.forbidden("only the order's customer can do that")
  }

  found
}

pub fn State.release(edit self, tx: Tx, id: Str, number: Int) {
  claim succeeds
    == ((old self).duties_of(tx.user_id).is_operator
      and old @orders.row(id) is some(row)
      and row.latest is some(sewn)
      and 1 <= number == sewn.number
      and (old self).may_release(row))
  claim if succeeds {
    @orders.differs_only_at(old @orders, id) and @orders.row(id)?.released is not none
  }

  writer = @writer(tx)
  writer.permit(:operate)
  var released = @order_with_revision(writer, id, number)
  is_outdated = @is_outdated(released)
  released.release(number, signature(tx), is_outdated) catch refusal { fail conflict(refusal) }
  @orders.put(id, released)
}

pub fn State.transfer(edit self, tx: Tx, id: Str, customer: Member) {
  spec was = (old @orders).row(id)
  spec is_already_theirs = was?.customer_id == customer.id
  spec duties = (old self).duties_of(customer.id)
  spec role = tx.members.get(customer.id)?.role else 0
  spec is_to_staff = duties.is_designer or duties.is_operator or role >= owner_role

  claim succeeds
    == ((old self).duties_of(tx.user_id).is_designer
      and was is some(row)
      and (is_already_theirs or (not is_to_staff and row.released is none)))
  claim if fails or is_already_theirs { identical(self, old self) }
  claim if succeeds and not is_already_theirs {
    @orders.row(id) is some(now)
      and now.customer_id == customer.id
      and now.customer_name == customer.name
  }

  // It changes no design, no price and no other order.
  claim identical(self, State { ..old self, orders: @orders })
  claim @orders.row(id)?.latest?.proposal == was?.latest?.proposal
  claim every other: Text {
    other == id or @orders.row(other) == (old @orders).row(other)
  }

  // Nobody is handed an order that could be sewn before they've had their say.
  claim if succeeds and not is_already_theirs and @orders.row(id) is some(now) {
    not @may_release(now)
  }

  writer = @writer(tx)
  writer.permit(:design)
  var transferred = @order(writer, id)
  if transferred.customer_id == customer.id { return }
  if is_staff(is_owner(tx, customer.id), @duties_of(customer.id)) {
    fail error.with_field(error.bad_request("an order can't be moved to staff"), "customer")
  }

  transferred.transfer_to(customer.id, customer.name) catch refusal { fail conflict(refusal) }
  @orders.put(id, transferred)
}

// A revision that never existed gets 404, where one that's been superseded goes on to get 409.
fn State.order_with_revision(self, viewer: Viewer, id: Str, number: Int) -> Order {
  found = @order(viewer, id)
  if not (1 <= number <= (found.latest?.number else 0)) { fail error.not_found() }
  found
}

fn conflict(refusal: Refusal) -> error.Error {
  match refusal {
    :superseded => error.conflict("there's a newer revision", code: "superseded")
    :wrong_stage(stage) => error.conflict("{stage.words}", code: "{stage}")
  }
}
