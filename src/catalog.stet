// What the shop sews with. The owner enters all of it.
import json { Json }

pub type Name = Text where 1 <= it.char_count() <= 60 and not it.is_blank()

// Embroidery machines move in tenths of a millimeter.
pub type Millimeters = Decimal(1)
pub type Length = Millimeters where 0 < it <= 2_000

// The rectangle inside a hoop that the needle can reach.
pub data Hoop is Json { width_mm: Length, height_mm: Length }
