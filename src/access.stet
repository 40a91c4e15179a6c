// Who may see and do what. The tables of orders are private, so handlers get their rows from these
// functions, and don't test the caller themselves.
part of state

// ## Callers

// Who is asking. Only this module can make one, so a handler can't ask as someone else.
pub check Viewer { id: Text, is_owner: Bool, duties: Duties }

pub fn State.viewer(self, caller: http.SignedIn<Text>) -> Viewer {
  claim result.id == caller.id and result.duties == @duties_of(caller.id)
  claim result.is_owner == (caller.role >= owner_role)

  Viewer { id: caller.id, is_owner: caller.role >= owner_role, duties: @duties_of(caller.id) }
}

// Who a change is for. Use this inside a change, so that a proof of the rules knows it too.
pub fn State.writer(self, tx: Tx) -> Viewer {
  claim result.id == tx.user_id and result.duties == @duties_of(tx.user_id)
  claim result.is_owner == (tx.role >= owner_role)

  Viewer { id: tx.user_id, is_owner: tx.role >= owner_role, duties: @duties_of(tx.user_id) }
}

pub type Work = design | operate

pub fn Viewer.permit(self, work: Work) {
  match work {
    :design => if not @duties.is_designer { fail error.forbidden("only a designer can do that") }
    :operate => if not @duties.is_operator { fail error.forbidden("only an operator can do that") }
  }
}

fn Viewer.works_here(self) -> Bool {
  claim result == (@is_owner or @duties.is_designer or @duties.is_operator)

  is_staff(@is_owner, @duties)
}

fn Viewer.may_see(self, wanted: Order) -> Bool { @works_here() or wanted.customer_id == @id }

// Whether the reader of this order gets the name and the note on a customer's verdict in it. One
// who isn't staff is the order's customer, and no two accounts have one name.
fn Viewer.may_see_whole(self, row: Order, verdict: Verdict) -> Bool {
  match verdict {
    :pending => true
    :approved(given) | :rejected(given) => @works_here() or given.by.name == row.customer_name
  }
}

// ## Orders

spec fn is_shown_to(viewer: Viewer, row: Order?) -> Bool {
  row is some(found) and (viewer.works_here() or found.customer_id == viewer.id)
}

// Another customer's order gets 404, as if it didn't exist.
pub fn State.order(self, viewer: Viewer, id: Str) -> Order {
  claim succeeds == is_shown_to(viewer, @orders.row(id))
  claim if succeeds { result == @orders.row(id) }

  if @orders.get(id) is some(found) and viewer.may_see(found) { return found }
  fail error.not_found()
}

// The newest come first.
pub fn State.page_of_orders(
  self,
  viewer: Viewer,
  stage: Stage?,
  cursor: Str,
  limit: Int,
) -> store.Page<(Text, Order)> {
  claim every item in result.items {
    is_shown_to(viewer, item.1) and @orders.row(item.0) == item.1
  }

  claim if stage is some(wanted) {
    every item in result.items { @stage_of(item.1) == wanted }
  }

  claim if stage == :ready {
    every item in result.items { @may_release(item.1) }
  }

  customer_id = if viewer.works_here() { "" } else { viewer.id }
  rows = @orders.all_with_key(it => it.lists, (customer_id, stage?.name else "")).reversed()
  rows.page(cursor, limit, (id, row) => {
    is_wanted = stage is none or stage == @stage_of(row)
    if is_wanted and viewer.may_see(row) { (id, row) } else { none }
  })
}

// ## Revisions

// An order's revision of that number, whether it's the latest or has been superseded.
spec fn State.stored_revision(self, id: Str, number: Int) -> Revision? {
  latest = @orders.row(id)?.latest
  if latest?.number == number { latest } else { @superseded.row((id, number)) }
}

// A revision, with what its reader is to be shown of it. Only this module can make one.
pub type SeenRevision {
  pub readonly revision: Revision,
  pub readonly is_outdated: Bool,     // which only the latest is, since no other has a step to take
  pub readonly hides_customer: Bool,  // the name and the note on the customer's verdict
}

pub fn State.revision_seen_by(self, viewer: Viewer, id: Str, number: Int) -> SeenRevision {
  spec stored = @orders.row(id)
  spec wanted = @stored_revision(id, number)
  claim succeeds == (is_shown_to(viewer, stored) and wanted is not none)
  claim if succeeds { result.revision == wanted }

  // A verdict's name and note are for staff and for whoever gave it.
  claim if succeeds and wanted?.customer is some(:approved(given) | :rejected(given)) {
    is_theirs = stored?.customer_id == viewer.id and stored?.customer_name == given.by.name
    result.hides_customer != (viewer.works_here() or is_theirs)
  }

  row = @order(viewer, id)
  revision = @revision(viewer, id, number)
  is_outdated = row.latest?.number == number and @is_outdated(row)
  hides_customer = not viewer.may_see_whole(row, revision.customer)
  SeenRevision { revision, is_outdated, hides_customer }
}

// This is private, since it gives every verdict whole.
fn State.revision(self, viewer: Viewer, id: Str, number: Int) -> Revision {
  spec wanted = @stored_revision(id, number)
  claim succeeds == (is_shown_to(viewer, @orders.row(id)) and wanted is not none)
  claim if succeeds { result == wanted }
  claim if succeeds and @has_true_moves() { result.number == number }

  if @order(viewer, id).latest is some(latest) and latest.number == number { return latest }
  error.found(@superseded.get((id, number)))
}

pub fn State.designs(self, viewer: Viewer, id: Str, number: Int) -> List<Placed> {
  spec wanted = @stored_revision(id, number)
  claim succeeds == (is_shown_to(viewer, @orders.row(id)) and wanted is not none)
  claim if succeeds and wanted?.proposal is some(shown) { @has_stored(id, shown, result) }

  // What's drawn and downloaded is what was measured and priced.
  claim if succeeds and @has_true_moves() and wanted is some(shown) { shown.proposal.is_of(result) }

  @revision(viewer, id, number).proposal.placements.map(placement => {
    pattern =
      @patterns.get((id, placement.fingerprint)) else panic("a revision is saved with its moves")
    Placed {
      name: placement.name,
      hoop_name: placement.hoop_name,
      design: Design { moves: pattern.moves, colors: placement.colors },
    }
  })
}
