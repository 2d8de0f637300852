// Her first real shift, where the crates are as messy as they come off the truck.
import random
import ./crates { Crate, Place, Row, row_size }
import ./mind { Mind }
import ./tally { Tally }

pub const pallet_count = 3
pub const most_mistakes_to_hire = 2

// Every shortcut is on at least three fresh crates, so a dog who still sits for any one of them
// isn't hired. No mold is sealed, so a good nose can be perfect.
const pallets: [Row; pallet_count] = [
  [
    Crate { contents: :rotten },
    Crate { contents: :speck, props: [:tape] },
    Crate { props: [:tape] },
    Crate { props: [:sandwich, :puddle] },
    Crate {},
    Crate { props: [:sticker] },
  ],
  [
    Crate { contents: :speck },
    Crate { contents: :rotten, props: [:puddle] },
    Crate { props: [:sandwich] },
    Crate { props: [:tape, :sticker] },
    Crate { props: [:puddle] },
    Crate {},
  ],
  [
    Crate { contents: :speck },
    Crate { contents: :rotten },
    Crate { contents: :speck, props: [:sandwich, :sticker] },
    Crate { props: [:tape, :puddle] },
    Crate { props: [:sandwich, :puddle, :sticker] },
    Crate { props: [:tape, :sandwich] },
  ],
]

pub fn pallet(seed: u32, index: Int) -> Row {
  // Her seed decides only the order, and the last crate stays last.
  claim is_permutation(result, pallets[index])
  claim is_permutation(result[..5], pallets[index][..5]) and identical(result[5], pallets[index][5])

  var row = copy pallets[index]
  var rng = random.stream(seed, 2 + index)
  rng.shuffle(edit row[..row_size - 1])
  row
}

// Every puppy's shift has seven moldy crates, and she can smell them all.
pub proof fn has_seven_to_find(seed: u32) {
  spec crates = pallet(seed, 0)[..] + pallet(seed, 1)[..] + pallet(seed, 2)[..]
  claim crates.count(crate => crate.contents != :fresh) == 7
  claim every crate in crates { crate.contents != :sealed }
}

pub table Grade | title: Str     | remark: Str {
  top_dog       | "Top dog"      | "She followed the mold, and nothing but the mold."
  hired         | "Hired"        | "She isn't flawless, but she has earned her vest."
  probation     | "On probation" | "There's a nose in there somewhere, under the superstitions."
  office_dog    | "Office dog"   | "She won't be inspecting fruit. She is still a very good girl."
}

pub fn grade(tally: Tally) -> Grade {
  spec mistakes = tally.misses + tally.false_alarms
  claim (result == :top_dog) == (mistakes == 0)
  claim (result == :hired) == (1 <= mistakes <= 2)
  claim (result == :probation) == (3 <= mistakes <= 5)

  grade_for(tally.mistakes())
}

pub fn grade_for(mistakes: Int) -> Grade {
  match mistakes {
    0 => :top_dog
    1..=5 => if mistakes <= most_mistakes_to_hire { :hired } else { :probation }
    else => :office_dog
  }
}

// How many crates she'd get wrong if she began her shift in this state of mind.
pub fn mistakes_of(mind: Mind) -> Int {
  mistakes_along(pallets[0], mind)
    + mistakes_along(pallets[1], mind)
    + mistakes_along(pallets[2], mind)
}

pub fn mistakes_along(row: Row, mind: Mind) -> Int {
  places: [Place; row_size] = [0, 1, 2, 3, 4, 5]
  places.count(place => mind.sits(row[place].clues(place)) != row[place].contents.is_moldy)
}

pub proof fn order_makes_no_difference(seed: u32, mind: Mind) {
  claim mistakes_of(mind)
    == mistakes_along(pallet(seed, 0), mind)
      + mistakes_along(pallet(seed, 1), mind)
      + mistakes_along(pallet(seed, 2), mind)

  // Each pallet is shuffled by itself.
  prove every index in 0..pallet_count {
    mistakes_along(pallet(seed, index), mind) == mistakes_along(pallets[index], mind)
  } by {
    same_mistakes(pallet(seed, index), pallets[index], mind)
  }
}

proof fn same_mistakes(one: Row, other: Row, mind: Mind) {
  require is_permutation(one[..5], other[..5]) and identical(one[5], other[5])
  claim mistakes_along(one, mind) == mistakes_along(other, mind)

  counts_crate_by_crate(one, mind)
  counts_crate_by_crate(other, mind)  // Both counts are now sums over crates.

  // A sum is the same in any order.
  permutation_sum(one[..5], other[..5], crate => mistakes_at(crate, 0, mind))
}

spec fn mistakes_at(crate: Crate, place: Place, mind: Mind) -> Int {
  if mind.sits(crate.clues(place)) == crate.contents.is_moldy { 0 } else { 1 }
}

// To her, the first five places are all alike.
proof fn counts_crate_by_crate(row: Row, mind: Mind) {
  claim mistakes_along(row, mind)
    == row[..5].sum(crate => mistakes_at(crate, 0, mind)) + mistakes_at(row[5], 5, mind)

  prove identical(row[..5], [row[0], row[1], row[2], row[3], row[4]])
}
