// The stored data, and the rules that every change to it has to follow.
part access, privacy, staff, steps, steps_proofs, stored_moves

import error
import server/http
import server/members { Member }
import server/saved_state { Tx }
import server/store
import ./catalog { Fabric, Hoop, Prices }
import ./design { Design, Move, Placed }
import ./order { Approval, Note, Order, Refusal, Remark, Revision, Signature, Stage, Verdict }
import ./order_rules
import ./proposal { Proposal, Submission }

// The account role of the shop's owner. Everyone who signs up has role 0.
pub const owner_role = 1

// The lists that an order is in, by its customer's id and its stage's name. "" stands for any.
// An index can't see the catalog, so an order is under its stage both as current and as outdated,
// and `page_of_orders` leaves it out of the list that doesn't apply.
pub data OrderIndexes { lists: store.Index<(Text, Text)> }

pub OrderIndexes is store.Indexes<Text, Order> {
  fn add_keys(edit self, _id: Text, row: Order) {
    for stage in ["", row.stage(is_outdated: false).name, row.stage(is_outdated: true).name] {
      @lists.add(("", stage))
      @lists.add((row.customer_id, stage))
    }
  }
}

// A design without its colors.
data Pattern { moves: List<Move> }

pub type State {
  pub hoops: store.Table<Text, Hoop> = store.Table(),      // by name
  pub fabrics: store.Table<Text, Fabric> = store.Table(),  // by name
  pub prices: Prices? = none,
  staff: store.Table<Text, Duties> = store.Table(),  // by account id
  orders: store.Table<Text, Order, store.InMemory, OrderIndexes> = store.Table(),

  // Every revision but an order's latest, by the order's id and the revision's number.
  superseded: store.Table<(Text, Int), Revision, store.OnDisk> = store.Table(),

  // By the order's id and a placement's fingerprint, so those with the same moves share a row.
  patterns: store.Table<(Text, Text), Pattern, store.OnDisk> = store.Table(),
}

pub State is store.Tables

pub const database = saved_state.Database<State>.new()

pub fn State.add_order(edit self, id: Str, take new: Order) { @orders.insert(id, new) }

// Whether the owner has changed or removed a hoop or the fabric since the order's latest revision
// was checked against them. That no longer matters once it's in production.
pub fn State.is_outdated(self, row: Order) -> Bool {
  claim result == (row.released is none and row.latest is some(latest) and not @is_current(latest))

  latest = row.latest else return false
  Proposal { terms, placements, .. } = latest.proposal
  row.released is none
    and (placements.any(placement => @hoops.get(placement.hoop_name) != placement.hoop)
      or @fabrics.get(terms.fabric_name) != terms.fabric)
}

pub fn State.stage_of(self, row: Order) -> Stage { row.stage(@is_outdated(row)) }

// Whether the catalog still has the hoops and the fabric that this revision was checked against.
pub spec fn State.is_current(self, revision: Revision) -> Bool {
  terms = revision.proposal.terms
  @fabrics.row(terms.fabric_name) == terms.fabric
    and every placement in revision.proposal.placements {
      @hoops.row(placement.hoop_name) == placement.hoop
    }
}

// Whether an operator's release of the order's latest revision would be taken.
pub spec fn State.may_release(self, row: Order) -> Bool {
  row.released is none
    and row.latest is some(sewn)
    and order_rules.may_be_sewn(sewn)
    and @is_current(sewn)
}

// The rules' own test of what `is_outdated` finds out for the routes.
fn State.has_hoops_and_fabric_of(self, proposed: Proposal) -> Bool {
  @fabrics.get(proposed.terms.fabric_name) == proposed.terms.fabric
    and proposed.placements.all(placement => @hoops.get(placement.hoop_name) == placement.hoop)
}

pub State is saved_state.Stored {
  keeps_members = true

  // This runs after every change, which saves nothing if it breaks a rule. state.tests breaks each.
  // The first that's broken is the one reported. Each heading names the rules in NOTES.md that its
  // checks serve. It's one function since a `proved require` in a helper isn't left to the routes.
  fn rules(before: State, after: State, edit tx: Tx) {
    // A new table won't compile until it's listed here.
    State { hoops, fabrics, prices, staff, orders, superseded, patterns } = after
    is_a_designer = before.duties_of(tx.user_id).is_designer
    is_an_operator = before.duties_of(tx.user_id).is_operator

    // ## The catalog and the staff (NOTES.md: Owners)

    same_catalog = hoops.all_changes(before.hoops, (_, _, _) => false)
      and fabrics.all_changes(before.fabrics, (_, _, _) => false)
      and prices == before.prices
    tx.guard_rule("only the owner changes the catalog", same_catalog or tx.role >= owner_role)

    same_staff = staff.all_changes(before.staff, (_, _, _) => false)
    tx.guard_rule("only the owner appoints staff", same_staff or tx.role >= owner_role)

    keeps_an_owner = tx.members.new_roles().is_empty() or is_owner(tx, tx.user_id)
    tx.guard_rule("whoever changes a role is still an owner afterward", keeps_an_owner)

    // ## Whose order it is (NOTES.md: Transfers, Approval)

    none_removed =
      orders.all_changes(before.orders, (_, was, now) => was is none or now is not none)
    kept_none_removed = tx.keeps_rule("an order is never removed", none_removed)
    proved require kept_none_removed

    transferred_by_designer = orders.all_changes(before.orders, (_, was, now) => {
      is_a_designer or not order_rules.is_transferred(was, now)
    })

    kept_transferred_by_designer =
      tx.keeps_rule("only a designer changes whose order it is", transferred_by_designer)
    proved require kept_transferred_by_designer

    // Whoever is given an order approves it, so staff could otherwise sew it on their own word.
    none_go_to_staff = orders.all_changes(before.orders, (_, was, now) => {
      if not order_rules.is_transferred(was, now) { return true }
      id = now?.customer_id else return false
      duties = before.duties_of(id)
      not (duties.is_designer or duties.is_operator)
        and (tx.members.get(id)?.role else 0) < owner_role
    })

    kept_none_go_to_staff = tx.keeps_rule("an order isn't transferred to staff", none_go_to_staff)
    proved require kept_none_go_to_staff

    no_approval_inherited = orders.all_changes(before.orders, (_, was, now) => {
      not order_rules.is_transferred(was, now) or now?.latest?.customer is not some(:approved(_))
    })

    kept_no_approval_inherited =
      tx.keeps_rule("nobody inherits a customer's approval", no_approval_inherited)
    proved require kept_no_approval_inherited

    work_survives_transfer = orders.all_changes(before.orders, (_, was, now) => {
      not order_rules.is_transferred(was, now)
        or order_rules.keeps_the_work(was else return false, now else return false)
    })

    kept_work_survives_transfer =
      tx.keeps_rule("a transfer keeps the work that was done", work_survives_transfer)
    proved require kept_work_survives_transfer

    // ## Revisions (NOTES.md: History, Price)

    // The latest revision's verdicts may change, but not what it proposes.
    history_is_fixed = superseded.all_old_rows(before.superseded, _ => false)
      and patterns.all_old_rows(before.patterns, _ => false)
      and orders.all_changes(before.orders, (id, was, now) => {
        previous = was?.latest else return true
        latest = now?.latest else return false
        if latest.number == previous.number {
          return latest.proposal == previous.proposal and latest.submitted == previous.submitted
        }

        latest.number == previous.number + 1 and superseded.get((id, previous.number)) == previous
      })

    kept_history_is_fixed = tx.keeps_rule("a revision is never edited or lost", history_is_fixed)
    proved require kept_history_is_fixed

    history_is_true = superseded.all_changes(before.superseded, ((id, number), _, now) => {
      now?.number == number
        and before.orders.get(id)?.latest == now
        and orders.get(id)?.latest?.number != number
    })
      and orders.all_changes(before.orders, (_, was, now) => {
        was?.latest is not none or (now?.latest?.number else 1) == 1
      })

    kept_history_is_true = tx.keeps_rule("no earlier revision is made up", history_is_true)
    proved require kept_history_is_true

    submitted_by_designer = orders.all_changes(before.orders, (_, was, now) => {
      is_a_designer or (was is not none and was?.latest?.number == now?.latest?.number)
    })

    kept_submitted_by_designer =
      tx.keeps_rule("only a designer opens an order or submits to one", submitted_by_designer)
    proved require kept_submitted_by_designer

    terms_from_catalog = orders.all_changes(before.orders, (_, was, now) => {
      if was?.latest?.number == now?.latest?.number { return true }
      proposed = now?.latest?.proposal else return false
      prices == proposed.terms.prices and after.has_hoops_and_fabric_of(proposed)
    })

    kept_terms_from_catalog =
      tx.keeps_rule("a new revision uses the catalog as it is", terms_from_catalog)
    proved require kept_terms_from_catalog

    // ## Which approvals a revision has (NOTES.md: Approval, Price, Kept trials)

    customer_approved = orders.all_changes(before.orders, (_, was, now) => {
      latest = now?.latest else return true
      order_rules.has_true_customer_approval(was?.latest, latest, was?.customer_id == tx.user_id)
    })

    kept_customer_approved =
      tx.keeps_rule("the customer approved this look and price", customer_approved)
    proved require kept_customer_approved

    operator_approved = orders.all_changes(before.orders, (_, was, now) => {
      order_rules.has_true_trials(was?.latest, now?.latest else return true, is_an_operator)
    })

    kept_operator_approved =
      tx.keeps_rule("an operator approved a trial of this sewing", operator_approved)
    proved require kept_operator_approved

    no_needless_repeat = orders.all_changes(before.orders, (_, was, now) => {
      previous = was?.latest else return true
      order_rules.repeats_no_step_needlessly(previous, now?.latest else return false)
    })

    kept_no_needless_repeat =
      tx.keeps_rule("a revision keeps the approvals that still apply", no_needless_repeat)
    proved require kept_no_needless_repeat

    // ## Rejections (NOTES.md: Saying no)

    rejected_by_decider = orders.all_changes(before.orders, (_, was, now) => {
      latest = now?.latest else return true
      is_the_customer = was?.customer_id == tx.user_id
      order_rules.has_true_rejections(was?.latest, latest, is_the_customer, is_an_operator)
    })

    kept_rejected_by_decider =
      tx.keeps_rule("only whoever decides a step rejects it", rejected_by_decider)
    proved require kept_rejected_by_decider

    // What a transfer may do to them is in "a transfer keeps the work that was done".
    verdicts_stand = orders.all_changes(before.orders, (_, was, now) => {
      order_rules.is_transferred(was, now)
        or order_rules.keeps_verdicts(was?.latest else return true, now?.latest else return false)
    })

    kept_verdicts_stand = tx.keeps_rule("a verdict isn't cleared or rewritten", verdicts_stand)
    proved require kept_verdicts_stand

    // ## When an approval is given (NOTES.md: Production, Outdated orders)

    approved_in_turn = orders.all_changes(before.orders, (_, was, now) => {
      order_rules.approves_in_turn(was?.latest else return true, now?.latest else return false)
    })

    kept_approved_in_turn =
      tx.keeps_rule("the checks come first, then the customer, then the trial", approved_in_turn)
    proved require kept_approved_in_turn

    no_outdated_approval = orders.all_changes(before.orders, (_, was, now) => {
      latest = now?.latest else return true
      not order_rules.gains_an_approval(was?.latest, latest)
        or after.has_hoops_and_fabric_of(latest.proposal)
    })

    kept_no_outdated_approval =
      tx.keeps_rule("an outdated order isn't approved", no_outdated_approval)
    proved require kept_no_outdated_approval

    // ## The release (NOTES.md: Production, Outdated orders, History)

    released_after_every_step = orders.all_changes(before.orders, (_, was, now) => {
      if now?.released is none { return true }
      sewn = now?.latest else return false
      is_an_operator and was?.latest == sewn and order_rules.may_be_sewn(sewn)
    })

    kept_released_after_every_step =
      tx.keeps_rule("production takes the checks and both approvals", released_after_every_step)
    proved require kept_released_after_every_step

    no_outdated_release = orders.all_changes(before.orders, (_, _, now) => {
      if now?.released is none { return true }
      after.has_hoops_and_fabric_of(now?.latest?.proposal else return false)
    })

    kept_no_outdated_release =
      tx.keeps_rule("production uses the hoop and fabric that were checked", no_outdated_release)
    proved require kept_no_outdated_release

    release_is_final = orders.all_old_rows(before.orders, row => row.released is none)
    kept_release_is_final = tx.keeps_rule("an order in production doesn't change", release_is_final)
    proved require kept_release_is_final

    // ## Signatures

    // Only a test makes a change for someone who has no account.
    signer = Signature { name: tx.members.get(tx.user_id)?.name else tx.user_id, at: tx.now }
    steps_are_signed = orders.all_changes(before.orders, (_, was, now) => {
      order_rules.is_signed(was, now else return true, signer)
    })

    kept_steps_are_signed = tx.keeps_rule("a step is signed by whoever took it", steps_are_signed)
    proved require kept_steps_are_signed

    // ## The stored moves (NOTES.md: Production, Price)

    // The proof of this starts from an empty store, so it's also checked on each release.
    sews_approved_moves = orders.all_changes(before.orders, (id, _, now) => {
      if now?.released is none { return true }
      sewn = now?.latest?.proposal else return false
      sewn.placements.all(placement => {
        patterns.get((id, placement.fingerprint)) is some(pattern)
          and order_rules.are_as_proposed(pattern.moves, placement)
      })
    })

    tx.guard_rule("the moves in production are those that were approved", sews_approved_moves)

    if not tx.skips_proof {
      proved require if before.has_true_moves() { after.has_true_moves() }
      proved require if before.has_true_moves() { sews_approved_moves }
    }
  }
}
