// Values that several modules' tests share.
import ./catalog { Fabric, Hoop, Prices }

pub const hoop = Hoop { width_mm: 100, height_mm: 60 }

pub const fabric = Fabric {
  max_design_mm: 80,
  max_stitch_mm: 5,
  max_stitches_per_patch: 4,
  max_sewing_minutes: 2,
  stitches_per_minute: 60,
}

pub const prices = Prices { per_order: 25, per_garment: 2, per_thousand_stitches: 1.25 }
