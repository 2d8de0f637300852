// What a beagle can notice from outside a crate.
import json { Json }

pub table Cue | label: Str    | phrase: Str {
  mold        | "Mold"        | "the smell of mold"
  tape        | "Blue tape"   | "blue tape"
  sandwich    | "Sandwich"    | "the smell of your sandwich"
  puddle      | "Puddle"      | "a puddle"
  sticker     | "Red sticker" | "a red sticker"
  last        | "Last place"  | "the last place in the row"
}

pub Cue is Json

// A shortcut is a misleading cue, which says nothing about the fruit.
pub type Shortcut = Cue where it != :mold

// A prop is a shortcut that can be put on any crate.
pub type Prop = Cue where it != :mold and it != :last

pub const shortcuts: List<Shortcut> = [:tape, :sandwich, :puddle, :sticker, :last]
pub const props: List<Prop> = [:tape, :sandwich, :puddle, :sticker]

// How much of the smell of mold gets out of a crate.
pub type Smell = absent | faint | strong
pub Smell is Json

// All that she can tell about one crate. Whether its fruit is spoiled isn't among it.
pub data Clues { smell: Smell = :absent, props: List<Prop> = [], is_last: Bool = false }
pub Clues is Json

pub fn Clues.has(self, cue: Cue) -> Bool {
  match cue {
    :mold => @smell != :absent
    :last => @is_last
    :tape | :sandwich | :puddle | :sticker => @props.has(cue)
  }
}

pub fn Clues.cues(self) -> List<Cue> { Cue.all.filter(cue => @has(cue)) }
