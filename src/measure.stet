// Measures a design's moves. Lengths here are in tenths of a millimeter.
import ./design { Move, Point }

pub fn stitch_count(moves: [Move]) -> Int { moves.count(move => move is :stitch(_)) }

// Where the needle goes through the cloth, in the order of sewing.
pub fn holes(moves: [Move]) -> List<Point> {
  claim every hole in result { moves.has(:stitch(hole)) }
  claim every move in moves {
    if move is :stitch(hole) { result.has(hole) }
  }

  moves.filter_map(move => if move is :stitch(hole) { hole } else { none })
}

// ## Size

pub type Span = Int where 0 <= it <= 20_000
pub data Extent { width: Span, height: Span }

// Whether no two stitches are further apart than `limit`, either across or up and down.
pub spec fn is_no_larger_than(moves: [Move], limit: Int) -> Bool {
  every one in moves {
    every other in moves {
      if one is :stitch(a) and other is :stitch(b) { a.x - b.x <= limit and a.y - b.y <= limit }
    }
  }
}

// The size of the sewn picture.
pub fn size(holes: [Point]) -> Extent {
  claim every limit: Size {
    (result.width <= limit) == every a in holes {
      every b in holes { a.x - b.x <= limit }
    }
  }

  claim every limit: Size {
    (result.height <= limit) == every a in holes {
      every b in holes { a.y - b.y <= limit }
    }
  }

  Extent { width: spread(holes.map(hole => hole.x)), height: spread(holes.map(hole => hole.y)) }
}

fn spread(coordinates: [design.Coordinate]) -> Span {
  (coordinates.max() else return 0) - (coordinates.min() else return 0)
}

// Whether the needle stays inside a rectangle around the hoop's center. Jumps count, since the
// machine's foot would hit the hoop on the way.
pub spec fn stays_within(moves: [Move], width: Int, height: Int) -> Bool {
  every move in moves {
    match move {
      :stitch(to) | :jump(to) => -width <= 2 * to.x <= width and -height <= 2 * to.y <= height
      :trim | :change_thread => true
    }
  }
}

// The smallest hoop that the moves fit in.
pub fn hoop_needed(moves: [Move]) -> Extent {
  claim every width: Size, height: Size {
    stays_within(moves, width, height) == (result.width <= width and result.height <= height)
  }

  var needed = Extent { width: 0, height: 0 }
  for move in moves {
    if move is :stitch(to) | :jump(to) {
      needed.width = max(needed.width, 2 * to.x.abs())
      needed.height = max(needed.height, 2 * to.y.abs())
    }
  }

  needed
}

// ## Stitch lengths

// The thread that lies between two holes. `stitch` is the number of the second hole, from 1.
pub data Strand { stitch: Int, from: Point, to: Point }

// The hole that the thread still hangs from after these moves, unless it has been cut.
pub spec fn last_hole(moves: [Move]) -> Point? {
  match try moves.last() {
    :stitch(hole) => hole
    :jump(_) => last_hole(moves[..moves.size - 1])
    :trim | :change_thread => none
  }
}

// Whether each stitch is within `limit` of the hole that its thread comes from.
pub spec fn has_no_stitch_over(moves: [Move], limit: Int) -> Bool {
  every at in 0..moves.size {
    if moves[at] is :stitch(to) and last_hole(moves[..at]) is some(from) {
      are_within(from, to, limit)
    }
  }
}

pub spec fn are_within(a: Point, b: Point, limit: Int) -> Bool {
  (b.x - a.x) * (b.x - a.x) + (b.y - a.y) * (b.y - a.y) <= limit * limit
}

// Jumps don't end a strand, so a long one can't be hidden by making it out of several.
pub fn strands(moves: [Move]) -> List<Strand> {
  claim every limit: Size {
    has_no_stitch_over(moves, limit)
      == every strand in result { are_within(strand.from, strand.to, limit) }
  }

  var found = List<Strand>(), anchor: Point? = none, stitch = 0
  for at, move in moves {
    invariant anchor == last_hole(moves[..at])

    match move {
      :stitch(to) => {
        stitch += 1
        if anchor is some(from) { found.push(Strand { stitch, from, to }) }
        anchor = to
      }
      :jump(_) => {}
      :trim | :change_thread => anchor = none
    }
  }

  found
}

// This rounds up, so it's over a limit exactly when the true length is.
pub fn Strand.length(self) -> Int {
  claim every limit: Size { (result <= limit) == are_within(@from, @to, limit) }

  root = @squared_length().isqrt()
  if root * root == @squared_length() { root } else { root + 1 }
}

fn Strand.squared_length(self) -> Int {
  (across, up) = (@to.x - @from.x, @to.y - @from.y)
  across * across + up * up
}

// ## Time

const seconds_per_trim = 5
const seconds_per_thread = 20

// Whether the needle's cycles fit in the time that the trims and the threads leave.
pub spec fn is_sewn_within(moves: [Move], stitches_per_minute: Int, seconds: Int) -> Bool {
  pauses = 5 * moves.count(move => move is :trim) + 20 * moves.count(move => move is :change_thread)
  cycles = moves.count(move => move is :stitch(_) | :jump(_))
  60 * cycles <= (seconds - pauses) * stitches_per_minute
}

// How long one garment takes, rounded up. A jump takes as long as a stitch.
pub fn sewing_seconds(moves: [Move], stitches_per_minute: Int) -> Int {
  require stitches_per_minute > 0
  claim every seconds: Int {
    (result <= seconds) == is_sewn_within(moves, stitches_per_minute, seconds)
  }

  cycles = moves.count(move => move is :stitch(_) | :jump(_))
  (cycles * 60).ceil_div(stitches_per_minute)
    + moves.count(move => move is :trim) * seconds_per_trim
    + moves.count(move => move is :change_thread) * seconds_per_thread
}
