fn points(places: [(Int, Int)]) -> List<Point> { places.map(((x, y)) => Point { x, y }) }

test "a cluster is found once, even where grid lines would cut it in four" {
  found = find(points([(-1, -1), (-1, 0), (0, -1), (0, 0), (500, 500)]), 3)
  expect found.most_in_a_patch == 4
  expect found.crowded.map(patch => patch.stitches) == [4]
}

test "holes that are 2 mm apart aren't in one patch" {
  expect find(points([(0, 0), (19, 19)]), 1).most_in_a_patch == 2
  expect find(points([(0, 0), (20, 0), (0, 20), (20, 20)]), 1).most_in_a_patch == 1
  expect find([], 1) == Crowding { most_in_a_patch: 0, crowded: [] }
}

test "a patch at the limit isn't crowded, and the worst comes first, even in the far corners" {
  low = (-10_000, -10_000)
  high = (10_000, 10_000)
  holes = points([low, low, high, high, high])
  expect find(holes, 3).crowded == []
  expect find(holes, 1).crowded.map(patch => patch.stitches) == [3, 2]
}

test "two crowded patches that touch are both counted" {
  holes = points([(0, 0), (0, 0), (20, 0), (20, 0), (0, 20), (0, 20)])
  expect find(holes, 1).crowded.size == 3
}

test "a knot is counted, even if the fullest patch around it overlaps one that's counted" {
  (across, up) = each((15, 0), (0, 15))
  knots = points([0, 1, 2].flat_map(i => List.filled(5, (i * across, i * up))))
  expect find(knots, 4).crowded.map(patch => patch.stitches) == [10, 5]
}

// A small area, so that the holes often share a patch.
type Nearby = Int where -30 <= it <= 30
type SmallLimit = Int where 1 <= it <= 6
type FewHoles = List<(Nearby, Nearby)> where it.size <= 40

fn count_in(holes: [Point], left: Int, bottom: Int) -> Int {
  holes.count(hole => left <= hole.x < left + 20 and bottom <= hole.y < bottom + 20)
}

test "the sweep agrees with counting the holes in every square" (
  near: FewHoles,
  limit: SmallLimit,
) {
  holes = near.map(((x, y)) => Point { x, y })
  var most = 0
  for left in -30..=30 {
    for bottom in -30..=30 { most = max(most, count_in(holes, left, bottom)) }
  }

  found = find(holes, limit)
  expect found.most_in_a_patch == most
  expect found.crowded.first()?.stitches == if most > limit { most } else { none }
  for at, patch in found.crowded {
    expect patch.stitches == count_in(holes, patch.left, patch.bottom) and patch.stitches > limit
    for other in found.crowded[..at] {
      expect max((patch.left - other.left).abs(), (patch.bottom - other.bottom).abs()) >= 20
    }
  }
}

fn shares_ground(patch: Patch, left: Int, bottom: Int) -> Bool {
  (patch.left - left).abs() < 20 and (patch.bottom - bottom).abs() < 20
}

// The holes may also lie in a corner of the largest hoop.
type Corner = Int where -1 <= it <= 1

test "every crowded square overlaps one that's counted, and the worst come first" (
  near: FewHoles,
  limit: SmallLimit,
  corner: Corner,
) {
  center = corner * 9_970
  holes = near.map(((x, y)) => Point { x: center + x, y: center + y })
  counted = find(holes, limit).crowded
  expect counted.map(patch => -patch.stitches).is_sorted()
  for at, patch in counted {
    expect patch.stitches == count_in(holes, patch.left, patch.bottom) and patch.stitches > limit
    expect not counted[..at].any(other => shares_ground(other, patch.left, patch.bottom))
  }

  for left in center - 49..=center + 30 {
    for bottom in center - 49..=center + 30 {
      expect count_in(holes, left, bottom) <= limit
        or counted.any(patch => shares_ground(patch, left, bottom))
    }
  }
}
