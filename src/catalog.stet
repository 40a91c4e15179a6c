// What the shop sews with. The owner enters all of it.
import json { Json }

pub type Name = Text where 1 <= it.char_count() <= 60 and not it.is_blank()

// Embroidery machines move in tenths of a millimeter.
pub type Millimeters = Decimal(1)
pub type Length = Millimeters where 0 < it <= 2_000

// The rectangle inside a hoop that the needle can reach.
pub data Hoop is Json { width_mm: Length, height_mm: Length }

pub type Count = Int where 1 <= it <= 100_000

// What a fabric can take, and how fast the machine may sew on it.
pub data Fabric is Json {
  max_design_mm: Length,  // the longer side of a design
  max_stitch_mm: Length,
  max_stitches_per_patch: Count,  // in any square of 2 mm by 2 mm
  max_sewing_minutes: Count,      // for one garment
  stitches_per_minute: Count,
}

pub type Money = Decimal(2)
pub type Rate = Money where 0 <= it <= 100_000

pub data Prices is Json { per_order: Rate, per_garment: Rate, per_thousand_stitches: Rate }
