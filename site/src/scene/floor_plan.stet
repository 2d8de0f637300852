// Where things are in the picture. It has seven columns: one for her basket, and one for each
// crate.

pub const width = 1260.0
pub const height = 440.0
pub const column_width = 180.0

// These are where things touch the floor.
pub const crate_y = 328.0
pub const dog_y = 418.0
pub const basket_x = 88.0
pub const basket_y = 356.0

pub fn crate_x(place: Int) -> F64 { column_width * (F64(place) + 1.5) }

pub fn mix(from: F64, to: F64, share: F64) -> F64 { from + (to - from) * share }
