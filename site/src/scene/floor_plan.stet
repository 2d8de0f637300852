// Where things are in the picture. It has seven columns: one for her basket, and one for each
// crate.
import ../rules/crates { Place, row_size }

pub const width = 1260.0
pub const height = 440.0
pub const column_width = 180.0

// These are where things touch the floor.
pub const crate_y = 328.0
pub const dog_y = 418.0
pub const basket_x = 88.0
pub const basket_y = 356.0

pub fn crate_x(place: Int) -> F64 { column_width * (F64(place) + 1.5) }

pub fn crate_at(x: F64, y: F64) -> Place? {
  if not (crate_y - 120.0 <= y <= crate_y) { return none }
  for place in 0..row_size {
    if (x - crate_x(place)).abs() <= 68.0 { return place }
  }

  none
}

pub fn mix(from: F64, to: F64, share: F64) -> F64 { from + (to - from) * share }
