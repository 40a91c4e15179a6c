// The shop checks: a design's measurements, and whether the hoop and the fabric allow them.
import ./catalog { Fabric, Hoop }
import ./crowding { Patch }
import ./design { Move }
import ./measure { Extent, Strand }

// A report counts every fault, but lists only this many of each kind.
const max_listed = 20

// Lengths are in tenths of a millimeter.
pub data Report {
  stitches: Size,
  size: Extent,
  hoop_needed: Extent,
  longest_stitch: Int,
  long_stitches: Int,
  worst_stitches: List<Strand>,
  most_in_a_patch: Int,
  crowded_patches: Int,
  worst_patches: List<Patch>,
  sewing_seconds: Int,
}

pub fn inspect(moves: [Move], fabric: Fabric) -> Report {
  claim result.stitches == moves.count(move => move is :stitch(_))
  claim is_time_for(result.sewing_seconds, moves, fabric)
  claim every check: Check, hoop: Hoop {
    result.passes(check, hoop, fabric) == is_met(check, moves, hoop, fabric)
  }

  holes = measure.holes(moves)
  strands = measure.strands(moves)
  var too_long = strands.filter(strand => strand.length() > fabric.max_stitch_mm.units)
  too_long.sort_by_int(strand => -strand.length())
  patches = crowding.find(holes, fabric.max_stitches_per_patch)

  Report {
    stitches: measure.stitch_count(moves),
    size: measure.size(holes),
    hoop_needed: measure.hoop_needed(moves),
    longest_stitch: strands.map(strand => strand.length()).max() else 0,
    long_stitches: too_long.size,
    worst_stitches: too_long.first_items(max_listed),
    most_in_a_patch: patches.most_in_a_patch,
    crowded_patches: patches.crowded.size,
    worst_patches: patches.crowded.first_items(max_listed),
    sewing_seconds: measure.sewing_seconds(moves, fabric.stitches_per_minute),
  }
}

pub type Check = hoop | size | long_stitches | crowded_patches | sewing_time

// What each check means, in terms of the moves themselves.
pub spec fn is_met(check: Check, moves: [Move], hoop: Hoop, fabric: Fabric) -> Bool {
  match check {
    :hoop => measure.stays_within(moves, hoop.width_mm.units, hoop.height_mm.units)
    :size => measure.is_no_larger_than(moves, fabric.max_design_mm.units)
    :long_stitches => measure.has_no_stitch_over(moves, fabric.max_stitch_mm.units)
    :crowded_patches => {
      holes = moves.filter_map(move => if move is :stitch(hole) { hole } else { none })
      crowding.has_no_patch_over(holes, fabric.max_stitches_per_patch)
    }
    :sewing_time =>
      measure.is_sewn_within(moves, fabric.stitches_per_minute, 60 * fabric.max_sewing_minutes)
  }
}

// Whether this is the time that the moves take, rounded up to a second.
pub spec fn is_time_for(seconds: Int, moves: [Move], fabric: Fabric) -> Bool {
  measure.is_sewn_within(moves, fabric.stitches_per_minute, seconds)
    and not measure.is_sewn_within(moves, fabric.stitches_per_minute, seconds - 1)
}

// A measurement that's exactly at its limit passes.
pub fn Report.passes(self, check: Check, hoop: Hoop, fabric: Fabric) -> Bool {
  match check {
    :hoop =>
      @hoop_needed.width <= hoop.width_mm.units and @hoop_needed.height <= hoop.height_mm.units
    :size => max(@size.width, @size.height) <= fabric.max_design_mm.units
    :long_stitches => @longest_stitch <= fabric.max_stitch_mm.units
    :crowded_patches => @most_in_a_patch <= fabric.max_stitches_per_patch
    :sewing_time => @sewing_seconds <= fabric.max_sewing_minutes * 60
  }
}
