// The needle's moves, which are stored apart from the revisions that sew them.
part of state

fn State.keep_designs(edit self, id: Str, submitted: Submission) {
  claim identical(self, State { ..old self, patterns: @patterns })
  claim @has_stored(id, submitted.proposal, submitted.designs)
  claim every key: (Text, Text) {
    (old @patterns).row(key) is none or @patterns.row(key) == (old @patterns).row(key)
  }

  placements = submitted.proposal.placements
  for at, placement in placements {
    invariant every done in 0..at {
      @patterns.row((id, placements[done].fingerprint))?.moves
        == submitted.designs[done].design.moves
    }

    invariant every key: (Text, Text) {
      (old @patterns).row(key) is none or @patterns.row(key) == (old @patterns).row(key)
    }

    @keep_moves(id, placement.fingerprint, submitted.designs[at].design.moves)
  }
}

// This compares the moves, so that no rule rests on the fingerprint alone.
fn State.keep_moves(edit self, id: Str, fingerprint: Str, moves: [Move]) {
  match @patterns.get((id, fingerprint)) {
    none => @patterns.insert((id, fingerprint), Pattern { moves })
    some(kept) => if kept.moves != moves { panic("different moves have different fingerprints") }
  }
}

// Whether these are the designs that are stored for the proposal, in its order.
spec fn State.has_stored(self, id: Str, proposed: Proposal, designs: [Placed]) -> Bool {
  designs.size == proposed.placements.size and every at, placement in proposed.placements {
    placed = designs[at]
    placed.name == placement.name
      and placed.hoop_name == placement.hoop_name
      and placed.design.colors == placement.colors
      and @patterns.row((id, placement.fingerprint))?.moves == placed.design.moves
  }
}

// Whether every revision is stored under its own number, with the moves that it was measured and
// priced from. A new store starts that way, and `rules` has every change prove that it stays so.
pub spec fn State.has_true_moves(self) -> Bool {
  latest_are_true = every id: Text {
    if @orders.row(id)?.latest is some(latest) { @has_moves_of(id, latest.proposal) }
  }

  earlier_are_true = every id: Text, number: Int {
    if @superseded.row((id, number)) is some(earlier) {
      earlier.number == number and @has_moves_of(id, earlier.proposal)
    }
  }

  latest_are_true and earlier_are_true
}

spec fn State.has_moves_of(self, id: Str, proposed: Proposal) -> Bool {
  proposed.has_exact_price() and every placement in proposed.placements {
    @patterns.row((id, placement.fingerprint)) is some(pattern)
      and placement.describes(pattern.moves, proposed.terms.fabric)
  }
}

pub proof fn new_state_has_true_moves() { claim State {}.has_true_moves() }
