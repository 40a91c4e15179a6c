// Why the sweep in crowding.stet misses no patch.
part of crowding

spec fn holes_across(holes: [Point], left: Int) -> Int {
  holes.count(hole => left <= hole.x < left + 20)
}

spec fn Band.counts_just(self, holes: [Point]) -> Bool {
  @counts.size == design.max_coordinate - leftmost + 1
    and every i in 0..@counts.size { @counts[i] == holes_across(holes, leftmost + i) }
}

// Whether the patch is as full as any that has `top` in its top row.
spec fn is_fullest_under(patch: Patch, top: Point, holes: [Point]) -> Bool {
  patch.stitches == holes_in(holes, patch.left, patch.bottom)
    and every left in top.x - 19..=top.x { holes_in(holes, left, top.y - 19) <= patch.stitches }
}

// If `from..to` are the holes at a patch's height, no others need to be counted.
proof fn strip_has_them_all(holes: [Point], from: Int, to: Int, left: Int, bottom: Int) {
  require 0 <= from <= to <= holes.size
  require every i in 0..holes.size { (from <= i < to) == (bottom <= holes[i].y < bottom + 20) }
  claim holes_in(holes, left, bottom) == holes_across(holes[from..to], left)
}

// A patch loses nothing by sliding down until its highest hole is in its top row.
proof fn slides_down(rising: [Point], patches: [Patch], left: Int, bottom: Int) {
  require patches.size == rising.size
  require every j in 0..rising.size {
    every i in 0..j { rising[i].y <= rising[j].y }
  }

  require every i in 0..rising.size { is_fullest_under(patches[i], rising[i], rising) }
  claim holes_in(rising, left, bottom) == 0
    or any patch in patches { holes_in(rising, left, bottom) <= patch.stitches }

  if rising.find_last_where(hole => left <= hole.x < left + 20 and bottom <= hole.y < bottom + 20)
      is some(at) {
    prove holes_in(rising, left, bottom) <= holes_in(rising, left, rising[at].y - 19)
  }
}
