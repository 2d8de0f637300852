// The practice row that the trainer lays out, from a small cupboard of supplies.
import json { Json }
import ./crates { Contents, Crate, Place, Row, row_size }
import ./cues { Prop }

// There isn't enough to work on every shortcut at once, so it pays to find out which she follows.
pub const spoons_a_lesson = 4
pub const props_a_lesson = 5

pub type Shortage = mold | props

pub type Layout { pub readonly row: Row }
  claim @row.sum(crate => crate.contents.spoons) <= spoons_a_lesson
  claim @row.sum(crate => crate.props.size) <= props_a_lesson

pub Layout is Json

pub fn Layout.new() -> Layout { Layout { row: [Crate {}; row_size] } }

pub fn Layout.of(take row: Row) -> Layout {
  claim succeeds
    == (row.sum(crate => crate.contents.spoons) <= 4 and row.sum(crate => crate.props.size) <= 5)
  claim if succeeds { identical(result.row, row) }

  if row.sum(crate => crate.contents.spoons) > spoons_a_lesson { fail Shortage.mold }
  if row.sum(crate => crate.props.size) > props_a_lesson { fail Shortage.props }
  Layout { row }
}

pub fn Layout.spoons_left(self) -> Int {
  spoons_a_lesson - @row.sum(crate => crate.contents.spoons)
}

pub fn Layout.props_left(self) -> Int { props_a_lesson - @row.sum(crate => crate.props.size) }

spec fn differs_only_at(one: Layout, other: Layout, changed: Place) -> Bool {
  every place in 0..row_size { place == changed or one.row[place] == other.row[place] }
}

pub fn Layout.packed(self, place: Place, contents: Contents) -> Layout {
  claim succeeds == (contents.spoons <= @spoons_left() + @row[place].contents.spoons)
  claim if succeeds {
    result.row[place] == Crate { ..@row[place], contents } and differs_only_at(result, self, place)
  }

  var row = copy @row
  row[place].contents = contents
  Layout.of(row)
}

// Puts the prop on the crate, or takes it off if it's already there.
pub fn Layout.toggled(self, place: Place, prop: Prop) -> Layout {
  spec was = @row[place]
  claim succeeds == (was.props.has(prop) or @props_left() > 0)
  claim if succeeds {
    result.row[place].contents == was.contents
      and differs_only_at(result, self, place)
      and result.row[place].props
        == if was.props.has(prop) {
          was.props.filter(other => other != prop)
        } else {
          was.props + [prop]
        }
  }

  var row = copy @row
  edit props = row[place].props
  if props.has(prop) { props.retain(other => other != prop) } else { props.push(prop) }
  Layout.of(row)
}

// One step moldier, or back to fresh if a moldy crate can't get any worse.
pub fn Layout.next_contents(self, place: Place) -> Contents {
  match @row[place].contents {
    :fresh => :speck
    :speck if @spoons_left() > 0 => :rotten
    :speck | :rotten | :sealed => :fresh
  }
}
