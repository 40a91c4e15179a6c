// Proves that a customer who asks about an order learns nothing of another customer's, even from a
// refusal. Nothing calls this code. The list of orders is left to the two-world tests in
// scenes/privacy.tests.
part of state

// Every lookup by id that a route makes. Add a case for each new one.
pub type Lookup = order | revision(Int) | designs(Int)

type Outcome = order(Order) | revision(SeenRevision) | designs(List<Placed>) | refused(error.Error)

fn State.outcome(self, viewer: Viewer, id: Str, lookup: Lookup) -> Outcome {
  {
    match lookup {
      :order => Outcome.order(@order(viewer, id))
      :revision(number) => Outcome.revision(@revision_seen_by(viewer, id, number))
      :designs(number) => Outcome.designs(@designs(viewer, id, number))
    }
  } catch refusal {
    :refused(refusal)
  }
}

// Asking about someone else's order has just the outcome of asking about one that doesn't exist.
pub fn State.hides_others_orders(
  self,
  viewer: Viewer,
  theirs: Str,
  missing: Str,
  lookup: Lookup,
) -> ProofOnly<Bool> fails nothing {
  claim result

  works_here = viewer.is_owner or viewer.duties.is_designer or viewer.duties.is_operator
  if works_here or @orders.get(theirs)?.customer_id == viewer.id or @orders.has(missing) {
    return proof_only(true)
  }

  (hidden, absent) = (@outcome(viewer, theirs, lookup), @outcome(viewer, missing, lookup))
  proof_only(identical(hidden, absent))
}
