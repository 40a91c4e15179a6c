// Finds the patches where the needle goes through the cloth too often. A patch may lie anywhere,
// since a fixed grid would miss a cluster that straddles its lines.
part crowding_proofs

import ./design { Point }

// In tenths of a millimeter. A patch includes its left and bottom edges, but not the other two.
pub const patch_side = 20

pub data Patch { left: Int, bottom: Int, stitches: Int }

// `crowded` has patches that are over the limit and don't overlap, with the worst first. Any other
// patch that's over the limit overlaps one of them.
pub data Crowding { most_in_a_patch: Int, crowded: List<Patch> }

pub spec fn holes_in(holes: [Point], left: Int, bottom: Int) -> Int {
  holes.count(hole => left <= hole.x < left + 20 and bottom <= hole.y < bottom + 20)
}

// Whether every square of 2 mm by 2 mm, wherever it lies, has at most `limit` holes.
pub spec fn has_no_patch_over(holes: [Point], limit: Int) -> Bool {
  every left: Int, bottom: Int { holes_in(holes, left, bottom) <= limit }
}

pub fn find(holes: [Point], limit: Int) -> Crowding {
  claim every most: Size {
    (result.most_in_a_patch <= most) == has_no_patch_over(holes, most)
  }

  var patches = fullest_patches(holes)
  patches.sort_by_int(patch => -patch.stitches)
  Crowding {
    most_in_a_patch: patches.first()?.stitches else 0,
    crowded: crowded_patches(patches, holes, limit),
  }
}

// For each hole, the fullest patch that has it in its top row. Any other patch can be slid down to
// one that has a hole there without losing a stitch, so the fullest of all is among these.
fn fullest_patches(holes: [Point]) -> List<Patch> {
  claim every patch in result { patch.stitches == holes_in(holes, patch.left, patch.bottom) }
  claim every left: Int, bottom: Int {
    holes_in(holes, left, bottom) == 0
      or any patch in result { holes_in(holes, left, bottom) <= patch.stitches }
  }

  rising = holes.sorted_by(hole => hole.y)
  var band = Band {}, patches = List<Patch>(), lowest = 0, highest = 0
  for at, top in rising {
    invariant 0 <= lowest <= at <= highest <= rising.size and patches.size == at

    // The band has just the holes that were added and haven't yet been taken out.
    invariant band.counts_just(rising[lowest..highest])
    invariant at == 0 or every i in 0..lowest { rising[i].y < rising[at - 1].y - 19 }
    invariant every i in 0..highest { at > 0 and rising[i].y <= rising[at - 1].y }
    invariant every i in 0..at { is_fullest_under(patches[i], rising[i], rising) }

    // Move the band up, so that it has the holes from `bottom` to `top`.
    bottom = top.y - patch_side + 1
    while highest < rising.size and rising[highest].y <= top.y {
      band.add(rising[highest], 1)
      highest += 1
    }

    while rising[lowest].y < bottom {
      invariant band.counts_just(rising[lowest..highest])

      band.add(rising[lowest], -1)
      lowest += 1
    }

    prove every left: Int {
      holes_in(rising, left, bottom) == holes_across(rising[lowest..highest], left)
    } by {
      strip_has_them_all(rising, lowest, highest, left, bottom)
    }

    patches.push(band.fullest_patch(top, bottom))
  }

  prove every left: Int, bottom: Int {
    holes_in(rising, left, bottom) == 0
      or any patch in patches { holes_in(rising, left, bottom) <= patch.stitches }
  } by {
    slides_down(rising, patches, left, bottom)
  }

  patches
}

const leftmost = -design.max_coordinate - patch_side + 1

// The holes in a strip that's one patch high, counted for each place where a patch's left edge
// could be.
type Band { counts: List<Int> = List.filled(design.max_coordinate - leftmost + 1, 0) }

fn Band.add(edit self, hole: Point, amount: Int) {
  claim @counts.size == old @counts.size
  claim every i in 0..@counts.size {
    @counts[i]
      == (old @counts)[i] + if leftmost + i <= hole.x < leftmost + i + 20 { amount } else { 0 }
  }

  for left in hole.x - patch_side + 1..=hole.x { @counts[left - leftmost] += amount }
}

fn Band.fullest_patch(self, hole: Point, bottom: Int) -> Patch {
  proved require @counts.size == design.max_coordinate - leftmost + 1
  claim hole.x - 19 <= result.left <= hole.x and result.bottom == bottom
  claim result.stitches == @counts[result.left - leftmost]
  claim every left in hole.x - 19..=hole.x { @counts[left - leftmost] <= result.stitches }

  var best: Int = hole.x
  for left in hole.x - patch_side + 1..hole.x {
    if @counts[left - leftmost] > @counts[best - leftmost] { best = left }
  }

  Patch { left: best, bottom, stitches: @counts[best - leftmost] }
}

// ## Counting the crowded patches

// `fullest` has the fullest patch around each hole, with the worst first.
fn crowded_patches(fullest: [Patch], holes: [Point], limit: Int) -> List<Patch> {
  var crowded = without_overlaps(fullest.filter(patch => patch.stitches > limit))
  if not crowded.is_empty() { crowded.append(crowded_between(crowded, holes, limit)) }
  crowded.sort_by_int(patch => -patch.stitches)
  crowded
}

// Keeps each patch that doesn't overlap one that was kept before it.
fn without_overlaps(patches: [Patch]) -> List<Patch> {
  var kept = Map<(Int, Int), Patch>()
  for patch in patches {
    // Two corners in one cell would overlap, so each cell holds one patch at most.
    (column, row) = (patch.left.floor_div(patch_side), patch.bottom.floor_div(patch_side))
    is_covered = [column - 1, column, column + 1].any(x => [row - 1, row, row + 1].any(y => {
      kept.get((x, y)) is some(other) and patch.overlaps(other)
    }))

    if not is_covered { kept[(column, row)] = patch }
  }

  kept.values()
}

fn Patch.overlaps(self, other: Patch) -> Bool {
  (@left - other.left).abs() < patch_side and (@bottom - other.bottom).abs() < patch_side
}

// The fullest patch around a hole may overlap one that's counted, where another that's crowded
// doesn't. This finds those, by sweeping up a row at a time and taking each that it has room for.
fn crowded_between(counted: [Patch], holes: [Point], limit: Int) -> List<Patch> {
  holes_at = holes.group_by(hole => Int(hole.y))
  var patches_at = counted.group_by(patch => patch.bottom)
  var band = Band {}, room = Room {}, found = List<Patch>()
  for top in leftmost..design.max_coordinate + patch_side {
    bottom = top - patch_side + 1
    if holes_at.get(bottom - 1) is some(row) {
      for hole in row { band.add(hole, -1) }
    }

    if patches_at.get(top) is some(row) {
      for patch in row { room.occupy(patch) }
    }

    // It's only worth looking again where a hole has come in, or a patch has been left behind.
    var spans = List<(Int, Int)>()
    if holes_at.get(top) is some(row) {
      for hole in row { band.add(hole, 1) }
      spans.append(row.map(hole => (hole.x - patch_side + 1, Int(hole.x))))
    }

    if patches_at.get(bottom - patch_side) is some(row) {
      spans.append(row.map(patch => patch.lefts_in_reach()))
    }

    for (from, to) in spans {
      for left in from..=to {
        patch = Patch { left, bottom, stitches: band.counts[left - leftmost] }
        if patch.stitches <= limit or not room.has_place_for(patch) { continue }
        room.occupy(patch)
        patches_at.get_or_insert(bottom, []).push(patch)
        found.push(patch)
      }
    }
  }

  found
}

// For each place where a patch's left edge could be, the lowest bottom that clears the patches that
// a sweep has reached.
type Room { floors: List<Int> = List.filled(design.max_coordinate - leftmost + 1, leftmost) }

fn Room.has_place_for(self, patch: Patch) -> Bool { @floors[patch.left - leftmost] <= patch.bottom }

fn Room.occupy(edit self, patch: Patch) {
  (from, to) = patch.lefts_in_reach()
  for left in from..=to {
    edit floor = @floors[left - leftmost]
    floor = max(floor, patch.bottom + patch_side)
  }
}

// The first and the last left edge of a patch that could overlap this one.
fn Patch.lefts_in_reach(self) -> (Int, Int) {
  (max(@left - patch_side + 1, leftmost), min(@left + patch_side - 1, design.max_coordinate))
}
