// What differs from one puppy to the next. It all comes from her seed, and most of it is a secret.
import json { Json }
import random
import ./crates { Crate, Row }
import ./cues { Clues, Cue, Prop, Shortcut, props, shortcuts }
import ./layout { Layout }
import ./mind { Mind, wag_to_sit }

pub const lesson_count = 9
pub const guard_biscuits = 7

const names: List<Text> = ["Mabel", "Pickle", "Hazel", "Dottie", "Pepper", "Olive", "Maple"]

// A visit from the night guard, which saved games call a mishap. On the night before this day, he
// feeds her biscuits beside a fresh crate with a prop.
pub data Mishap { day: Int, prop: Prop }
pub Mishap is Json

pub type Puppy {
  pub readonly seed: u32,
  pub readonly name: Text,
  pub readonly habit: Shortcut,
  pub readonly mishaps: List<Mishap>,
  pub readonly inspection_days: List<Int>,
}
  claim @mishaps is [first, second] and first.day == 4 and second.day == 7
  claim @inspection_days is [1, 4..=6, 7..=8]

pub Puppy is Json

// Each inspection follows a new shortcut, and leaves at least one lesson in which to undo it.
pub fn Puppy.new(seed: u32) -> Puppy {
  var rng = random.new(seed)
  habit = shortcuts[seed % shortcuts.size]
  others = shuffled_props(habit, edit rng)
  Puppy {
    seed,
    name: names[seed % names.size],
    habit,
    mishaps: [Mishap { day: 4, prop: others[0] }, Mishap { day: 7, prop: others[1] }],
    inspection_days: [1, rng.between(4, 6), rng.between(7, 8)],
  }
}

fn shuffled_props(except: Shortcut, edit rng: random.Rng) -> List<Prop> {
  var others = props.filter(prop => prop != except)
  rng.shuffle(edit others)
  others
}

// She trusts her habit by 60, and each other cue, mold included, by 10.
pub spec fn is_untrained(mind: Mind, habit: Shortcut) -> Bool {
  every cue: Cue {
    mind.trust(cue) == if cue == habit { 60 } else { 10 }
  }
}

// She arrives knowing nothing about mold, and trusting her habit just enough to sit for it.
pub fn Puppy.first_mind(self) -> Mind {
  claim is_untrained(result, @habit)

  var mind = Mind {}
  mind.levels[Int(@habit)] = wag_to_sit
  mind
}

// Her last trainer's row. Her habit happens to go with the mold, so she looks like a genius.
pub fn Puppy.first_layout(self) -> Layout {
  var rng = random.stream(@seed, 1)
  [a, b, c, ..] = shuffled_props(@habit, edit rng) else panic("there are too few props")
  plain = Crate {}
  row: Row = if Prop.of(@habit) is some(habit) {
    [plain, rotten([habit, a]), fresh([c]), plain, rotten([habit, b]), plain]
  } else {
    [fresh([a]), plain, fresh([c]), fresh([b]), plain, rotten([a, b])]
  }

  Layout.of(row) catch _ { panic("the first lesson needs more supplies than there are") }
}

fn fresh(take dressing: List<Prop>) -> Crate { Crate { props: dressing } }
fn rotten(take dressing: List<Prop>) -> Crate { Crate { contents: :rotten, props: dressing } }

pub fn Puppy.mishap_before(self, day: Int) -> Mishap? {
  claim match result {
    some(mishap) => mishap.day == day and @mishaps.has(mishap)
    none => every mishap in @mishaps { mishap.day != day }
  }

  @mishaps.first_where(mishap => mishap.day == day)
}

// The guard's visit adds 56 to her trust in one prop, up to 100, and leaves the other cues alone.
pub spec fn is_spoiled(now: Mind, earlier: Mind, prop: Prop) -> Bool {
  every cue: Cue {
    now.trust(cue)
      == if cue == prop { min(earlier.trust(cue) + 56, 100) } else { earlier.trust(cue) }
  }
}

// She learns from the guard's biscuits just as she does from a trainer's treats.
pub fn Mishap.spoil(self, edit mind: Mind) {
  claim is_spoiled(mind, old mind, @prop)

  for _ in 0..guard_biscuits { mind.credit(Clues { props: [@prop] }) }
}
