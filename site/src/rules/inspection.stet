// The inspector's row, which pulls her favorite shortcut apart from the mold.
import ./crates { Crate, Row, row_size }
import ./cues { Cue, Prop, Shortcut }
import ./mind { Mind }

// A row tests a cue if following that cue, and no other shortcut, would lead her astray. The cue is
// on fresh fruit and never on mold, there's mold to find, and no other prop is out. Some crate has
// to come last, so that one cue can't be left out. It gets a bare crate of fresh fruit to itself.
pub spec fn tests(row: Row, suspect: Cue) -> Bool {
  has_bait = any place in 0..row_size { row[place].clues(place).has(suspect) }
  has_mold = any place in 0..row_size { row[place].contents == :rotten }
  is_bait_fresh = every place in 0..row_size {
    if row[place].clues(place).has(suspect) { row[place].contents == :fresh }
  }

  has_no_other_prop = every crate in row {
    every prop in crate.props { prop == suspect }
  }

  is_unsealed = every crate in row { crate.contents != :sealed }
  ends_bare = row[row_size - 1].contents == :fresh and row[row_size - 1].props.is_empty()
  has_bait and has_mold and is_bait_fresh and has_no_other_prop and is_unsealed and ends_bare
}

// The inspector blames a false alarm on the tested cue. So a dog who would sit for that cue alone
// must never get away with it, and no other dog may be caught.
pub proof fn catches_just_the_guilty(mind: Mind, row: Row) {
  require tests(row, mind.favorite_shortcut())
  claim (mind.trust(mind.favorite_shortcut()) >= 60) == any place in 0..row_size {
    row[place].contents == :fresh and mind.sits(row[place].clues(place))
  }
}

// `variation` only changes the order of the crates.
pub fn row_for(mind: Mind, variation: Size) -> Row {
  claim tests(result, mind.favorite_shortcut())

  bait = bait_for(mind.favorite_shortcut())
  plain = Crate {}
  rotten = Crate { contents: :rotten }
  speck = Crate { contents: :speck }
  match variation % 3 {
    0 => [bait, rotten, plain, speck, bait, plain]
    1 => [rotten, bait, speck, bait, plain, plain]
    else => [plain, rotten, bait, speck, bait, plain]
  }
}

// The last place needs no prop, since every one of these rows ends with fresh fruit.
fn bait_for(suspect: Shortcut) -> Crate {
  if Prop.of(suspect) is some(prop) { Crate { props: [prop] } } else { Crate {} }
}
