// Finds the patches where the needle goes through the cloth too often. A patch may lie anywhere,
// since a fixed grid would miss a cluster that straddles its lines.
import ./design { Point }

// In tenths of a millimeter. A patch includes its left and bottom edges, but not the other two.
pub const patch_side = 20

pub data Patch { left: Int, bottom: Int, stitches: Int }

// `crowded` has patches that are over the limit and don't overlap, with the worst first.
pub data Crowding { most_in_a_patch: Int, crowded: List<Patch> }

pub fn find(holes: [Point], limit: Int) -> Crowding {
  var patches = fullest_patches(holes)
  patches.sort_by_int(patch => -patch.stitches)
  Crowding {
    most_in_a_patch: patches.first()?.stitches else 0,
    crowded: without_overlaps(patches.filter(patch => patch.stitches > limit)),
  }
}

// For each hole, the fullest patch that has it in its top row. Any other patch can be slid down to
// one that has a hole there without losing a stitch, so the fullest of all is among these.
fn fullest_patches(holes: [Point]) -> List<Patch> {
  rising = holes.sorted_by(hole => hole.y)
  var band = Band {}, patches = List<Patch>(), lowest = 0
  for row in rising.chunks_by(hole => hole.y) {
    bottom = row[0].y - patch_side + 1
    while rising[lowest].y < bottom {
      band.add(rising[lowest], -1)
      lowest += 1
    }

    for hole in row { band.add(hole, 1) }
    for hole in row { patches.push(band.fullest_patch(hole, bottom)) }
  }

  patches
}

const leftmost = -design.max_coordinate - patch_side + 1

// The holes in a strip that's one patch high, counted for each place where a patch's left edge
// could be.
type Band { counts: List<Int> = List.filled(design.max_coordinate - leftmost + 1, 0) }

fn Band.add(edit self, hole: Point, amount: Int) {
  for left in hole.x - patch_side + 1..=hole.x { @counts[left - leftmost] += amount }
}

fn Band.fullest_patch(self, hole: Point, bottom: Int) -> Patch {
  var best: Int = hole.x
  for left in hole.x - patch_side + 1..hole.x {
    if @counts[left - leftmost] > @counts[best - leftmost] { best = left }
  }

  Patch { left: best, bottom, stitches: @counts[best - leftmost] }
}

// Keeps each patch that doesn't overlap one that was kept before it.
fn without_overlaps(patches: [Patch]) -> List<Patch> {
  var kept = Map<(Int, Int), Patch>()
  for patch in patches {
    // Two corners in one cell would overlap, so each cell holds one patch at most.
    (column, row) = (patch.left.floor_div(patch_side), patch.bottom.floor_div(patch_side))
    is_covered = [column - 1, column, column + 1].any(x => [row - 1, row, row + 1].any(y => {
      kept.get((x, y)) is some(other) and patch.overlaps(other)
    }))

    if not is_covered { kept[(column, row)] = patch }
  }

  kept.values()
}

fn Patch.overlaps(self, other: Patch) -> Bool {
  (@left - other.left).abs() < patch_side and (@bottom - other.bottom).abs() < patch_side
}
