// Finds the patches where the needle goes through the cloth too often. A patch may lie anywhere,
// since a fixed grid would miss a cluster that straddles its lines.
part crowding_proofs

import ./design { Point }

// In tenths of a millimeter. A patch includes its left and bottom edges, but not the other two.
pub const patch_side = 20

pub data Patch { left: Int, bottom: Int, stitches: Int }

// `crowded` has patches that are over the limit and don't overlap, with the worst first.
pub data Crowding { most_in_a_patch: Int, crowded: List<Patch> }

pub spec fn holes_in(holes: [Point], left: Int, bottom: Int) -> Int {
  holes.count(hole => left <= hole.x < left + 20 and bottom <= hole.y < bottom + 20)
}

// Whether every square of 2 mm by 2 mm, wherever it lies, has at most `limit` holes.
pub spec fn has_no_patch_over(holes: [Point], limit: Int) -> Bool {
  every left: Int, bottom: Int { holes_in(holes, left, bottom) <= limit }
}

pub fn find(holes: [Point], limit: Int) -> Crowding {
  claim every most: Size {
    (result.most_in_a_patch <= most) == has_no_patch_over(holes, most)
  }

  var patches = fullest_patches(holes)
  patches.sort_by_int(patch => -patch.stitches)
  Crowding {
    most_in_a_patch: patches.first()?.stitches else 0,
    crowded: without_overlaps(patches.filter(patch => patch.stitches > limit)),
  }
}

// For each hole, the fullest patch that has it in its top row. Any other patch can be slid down to
// one that has a hole there without losing a stitch, so the fullest of all is among these.
fn fullest_patches(holes: [Point]) -> List<Patch> {
  claim every patch in result { patch.stitches == holes_in(holes, patch.left, patch.bottom) }
  claim every left: Int, bottom: Int {
    holes_in(holes, left, bottom) == 0
      or any patch in result { holes_in(holes, left, bottom) <= patch.stitches }
  }

  rising = holes.sorted_by(hole => hole.y)
  var band = Band {}, patches = List<Patch>(), lowest = 0, highest = 0
  for at, top in rising {
    invariant 0 <= lowest <= at <= highest <= rising.size and patches.size == at

    // The band has just the holes that were added and haven't yet been taken out.
    invariant band.counts_just(rising[lowest..highest])
    invariant at == 0 or every i in 0..lowest { rising[i].y < rising[at - 1].y - 19 }
    invariant every i in 0..highest { at > 0 and rising[i].y <= rising[at - 1].y }
    invariant every i in 0..at { is_fullest_under(patches[i], rising[i], rising) }

    // Move the band up, so that it has the holes from `bottom` to `top`.
    bottom = top.y - patch_side + 1
    while highest < rising.size and rising[highest].y <= top.y {
      band.add(rising[highest], 1)
      highest += 1
    }

    while rising[lowest].y < bottom {
      invariant band.counts_just(rising[lowest..highest])

      band.add(rising[lowest], -1)
      lowest += 1
    }

    prove every left: Int {
      holes_in(rising, left, bottom) == holes_across(rising[lowest..highest], left)
    } by {
      strip_has_them_all(rising, lowest, highest, left, bottom)
    }

    patches.push(band.fullest_patch(top, bottom))
  }

  prove every left: Int, bottom: Int {
    holes_in(rising, left, bottom) == 0
      or any patch in patches { holes_in(rising, left, bottom) <= patch.stitches }
  } by {
    slides_down(rising, patches, left, bottom)
  }

  patches
}

const leftmost = -design.max_coordinate - patch_side + 1

// The holes in a strip that's one patch high, counted for each place where a patch's left edge
// could be.
type Band { counts: List<Int> = List.filled(design.max_coordinate - leftmost + 1, 0) }

fn Band.add(edit self, hole: Point, amount: Int) {
  claim @counts.size == old @counts.size
  claim every i in 0..@counts.size {
    @counts[i]
      == (old @counts)[i] + if leftmost + i <= hole.x < leftmost + i + 20 { amount } else { 0 }
  }

  for left in hole.x - patch_side + 1..=hole.x { @counts[left - leftmost] += amount }
}

fn Band.fullest_patch(self, hole: Point, bottom: Int) -> Patch {
  proved require @counts.size == design.max_coordinate - leftmost + 1
  claim hole.x - 19 <= result.left <= hole.x and result.bottom == bottom
  claim result.stitches == @counts[result.left - leftmost]
  claim every left in hole.x - 19..=hole.x { @counts[left - leftmost] <= result.stitches }

  var best: Int = hole.x
  for left in hole.x - patch_side + 1..hole.x {
    if @counts[left - leftmost] > @counts[best - leftmost] { best = left }
  }

  Patch { left: best, bottom, stitches: @counts[best - leftmost] }
}

// Keeps each patch that doesn't overlap one that was kept before it.
fn without_overlaps(patches: [Patch]) -> List<Patch> {
  var kept = Map<(Int, Int), Patch>()
  for patch in patches {
    // Two corners in one cell would overlap, so each cell holds one patch at most.
    (column, row) = (patch.left.floor_div(patch_side), patch.bottom.floor_div(patch_side))
    is_covered = [column - 1, column, column + 1].any(x => [row - 1, row, row + 1].any(y => {
      kept.get((x, y)) is some(other) and patch.overlaps(other)
    }))

    if not is_covered { kept[(column, row)] = patch }
  }

  kept.values()
}

fn Patch.overlaps(self, other: Patch) -> Bool {
  (@left - other.left).abs() < patch_side and (@bottom - other.bottom).abs() < patch_side
}
