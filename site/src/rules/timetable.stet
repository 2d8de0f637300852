// The order of the course's fifteen rows. Only claims use this, so it's a check on the code that
// moves from one row to the next, and on a saved game.
import ./diary { Occasion }
import ./puppy { Puppy }

pub const row_count = 15

// Whether this is the row that follows `rows_done` others. Each of nine days has a lesson, three of
// them end with an inspection, and the ninth ends with three pallets.
pub spec fn is_due(puppy: Puppy, rows_done: Int, day: Int, occasion: Occasion) -> Bool {
  inspections_done = puppy.inspection_days.count(other => other < day)
  1 <= day <= 9 and match occasion {
    :lesson => rows_done == day - 1 + inspections_done
    :inspection(_, _) => puppy.inspection_days.has(day) and rows_done == day + inspections_done
    :shift(pallet) => day == 9 and 0 <= pallet < 3 and rows_done == 12 + pallet
  }
}
