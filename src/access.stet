// Who may see and do what. The tables of orders are private, so handlers get their rows from these
// functions, and don't test the caller themselves.
part of state

// ## Callers

// Who is asking. Only this module can make one, so a handler can't ask as someone else.
pub check Viewer { id: Text, is_owner: Bool, duties: Duties }

pub fn State.viewer(self, caller: http.SignedIn<Text>) -> Viewer {
  claim result.id == caller.id and result.duties == @duties_of(caller.id)
  claim result.is_owner == (caller.role >= owner_role)

  Viewer { id: caller.id, is_owner: caller.role >= owner_role, duties: @duties_of(caller.id) }
}

// Who a change is for. Use this inside a change, so that a proof of the rules knows it too.
pub fn State.writer(self, tx: Tx) -> Viewer {
  claim result.id == tx.user_id and result.duties == @duties_of(tx.user_id)
  claim result.is_owner == (tx.role >= owner_role)

  Viewer { id: tx.user_id, is_owner: tx.role >= owner_role, duties: @duties_of(tx.user_id) }
}

pub type Work = design | operate

pub fn Viewer.permit(self, work: Work) {
  match work {
    :design => if not @duties.is_designer { fail error.forbidden("only a designer can do that") }
    :operate => if not @duties.is_operator { fail error.forbidden("only an operator can do that") }
  }
}

pub fn Viewer.works_here(self) -> Bool {
  claim result == (@is_owner or @duties.is_designer or @duties.is_operator)

  is_staff(@is_owner, @duties)
}

fn Viewer.may_see(self, wanted: Order) -> Bool { @works_here() or wanted.customer_id == @id }

// ## Orders

spec fn is_shown_to(viewer: Viewer, row: Order?) -> Bool {
  row is some(found) and (viewer.works_here() or found.customer_id == viewer.id)
}

// An order's revision of that number, whether it's the latest or has been superseded.
pub spec fn State.stored_revision(self, id: Str, number: Int) -> Revision? {
  latest = @orders.row(id)?.latest
  if latest?.number == number { latest } else { @superseded.row((id, number)) }
}

pub spec fn State.is_staff_or_named(self, viewer: Viewer, id: Str, name: Str) -> Bool {
  row = @orders.row(id)
  viewer.works_here() or (row?.customer_id == viewer.id and row?.customer_name == name)
}

// Another customer's order gets 404, as if it didn't exist.
pub fn State.order(self, viewer: Viewer, id: Str) -> Order {
  claim succeeds == is_shown_to(viewer, @orders.row(id))
  claim if succeeds { result == @orders.row(id) }

  if @orders.get(id) is some(found) and viewer.may_see(found) { return found }
  fail error.not_found()
}

// The newest come first.
pub fn State.page_of_orders(
  self,
  viewer: Viewer,
  stage: Stage?,
  cursor: Str,
  limit: Int,
) -> store.Page<(Text, Order)> {
  claim every item in result.items {
    is_shown_to(viewer, item.1) and @orders.row(item.0) == item.1
  }

  claim if stage is some(wanted) {
    every item in result.items { @stage_of(item.1) == wanted }
  }

  claim if stage == :ready {
    every item in result.items { @may_release(item.1) }
  }

  customer_id = if viewer.works_here() { "" } else { viewer.id }
  rows = @orders.all_with_key(it => it.lists, (customer_id, stage?.name else "")).reversed()
  rows.page(cursor, limit, (id, row) => {
    is_wanted = stage is none or stage == @stage_of(row)
    if is_wanted and viewer.may_see(row) { (id, row) } else { none }
  })
}

pub fn State.revision(self, viewer: Viewer, id: Str, number: Int) -> Revision {
  spec wanted = @stored_revision(id, number)
  claim succeeds == (is_shown_to(viewer, @orders.row(id)) and wanted is not none)
  claim if succeeds { result == wanted }
  claim if succeeds and @has_true_moves() { result.number == number }

  if @order(viewer, id).latest is some(latest) and latest.number == number { return latest }
  error.found(@superseded.get((id, number)))
}

pub fn State.designs(self, viewer: Viewer, id: Str, number: Int) -> List<Placed> {
  spec wanted = @stored_revision(id, number)
  claim succeeds == (is_shown_to(viewer, @orders.row(id)) and wanted is not none)
  claim if succeeds and wanted?.proposal is some(shown) { @has_stored(id, shown, result) }

  // What's drawn and downloaded is what was measured and priced.
  claim if succeeds and @has_true_moves() and wanted is some(shown) { shown.proposal.is_of(result) }

  @revision(viewer, id, number).proposal.placements.map(placement => {
    pattern =
      @patterns.get((id, placement.fingerprint)) else panic("a revision is saved with its moves")
    Placed {
      name: placement.name,
      hoop_name: placement.hoop_name,
      design: Design { moves: pattern.moves, colors: placement.colors },
    }
  })
}
