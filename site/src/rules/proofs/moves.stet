// The rules that `Course.play` claims, in the order that it claims them. `was` is the course before
// the move, and `now` is the course after it.
part of course

spec fn lacks_supplies(was: Course, move: Move) -> Bool {
  match (was.phase, move) {
    (:planning, :pack(place, contents)) =>
      contents.spoons > was.layout.spoons_left() + was.layout.row[place].contents.spoons
    (:planning, :toggle(place, prop)) =>
      was.layout.props_left() == 0 and not was.layout.row[place].props.has(prop)
    else => false
  }
}

// Whether this is a move that takes the course on from where it is.
spec fn Course.awaits(self, move: Move) -> Bool {
  match @phase {
    :planning => move == :send_in
    :searching(_) => if @is_begging() { move is :answer(_) } else { move == :sniff }
    :reviewing(_) => move == :go_on
    :knock => move is :guess(_)
    :graduated => false
  }
}

// How far the course has got. A row counts 16, which leaves room for six sniffs and six answers.
spec fn Course.progress(self) -> Int {
  16 * @diary.size + match @phase {
    :reviewing(_) => 0
    :planning | :knock | :graduated => 1
    :searching(_) => 2 * @search.visits.size + if @is_begging() { 2 } else { 3 }
  }
}

// The layout changes only while it's being planned, and just as the trainer asks.
spec fn lays_out_as_asked(was: Course, move: Move, now: Course) -> Bool fails Shortage {
  now.layout == match (was.phase, move) {
    (:planning, :pack(place, contents)) => was.layout.packed(place, contents)
    (:planning, :toggle(place, prop)) => was.layout.toggled(place, prop)
    (:planning, :clear) => Layout()
    else => was.layout
  }
}

// A lesson begins, and a morning ends, only when the trainer sends her in.
spec fn waits_to_be_sent_in(was: Course, move: Move, now: Course) -> Bool {
  if now.phase != was.phase and (now.phase == :searching(:lesson) or was.phase == :planning) {
    was.phase == :planning and move == :send_in
  }
}

// The row that she's sent along is the one that the trainer laid out.
spec fn lesson_is_as_laid_out(was: Course, move: Move, now: Course) -> Bool {
  if was.phase == :planning and move == :send_in {
    now.phase == :searching(:lesson) and now.search.row == was.layout.row
  }
}

// Whatever the trainer guesses, the inspector tests her favorite shortcut.
spec fn inspection_goes_by_her_mind(was: Course, move: Move, now: Course) -> Bool {
  if was.phase == :knock and move is :guess(guess) {
    now.phase == :searching(:inspection(now.mind.favorite_shortcut(), guess))
  }
}

// Her shift's pallets don't depend on how she was trained.
spec fn pallet_goes_by_her_seed(was: Course, now: Course) -> Bool {
  if now.phase != was.phase and now.phase is :searching(:shift(pallet)) {
    now.search.row == shift.pallet(now.puppy.seed, pallet)
  }
}

// Her wag, and whether she sits, are decided by her mind, from the clues of the crate that she has
// reached. The visit is judged by what's really in the crate. After a sit in a lesson she waits,
// and otherwise the row ends at its sixth crate.
spec fn decides_by_the_clues(was: Course, move: Move, now: Course) -> Bool {
  if move == :sniff
      and was.phase is :searching(_)
      and not was.is_begging()
      and was.search.next_place() is some(place) {
    (visits, crate) = (now.search.visits, now.search.row[place])
    visits.size == place + 1
      and visits[place].sat == now.mind.sits(crate.clues(place))
      and visits[place].wag == now.mind.wag(crate.clues(place))
      and visits[place].wag == was.next_wag()
      and visits[place].is_moldy == (crate.contents != :fresh)
      and visits[place].reward is none
      and (now.phase == was.phase) == (place < 5 or now.is_begging())
      and now.is_begging() == (was.phase == :searching(:lesson) and visits[place].sat)
  }
}

// No other move adds a visit, and she doesn't leave a sit in a lesson until it's answered.
spec fn visits_only_by_sniffing(was: Course, move: Move, now: Course) -> Bool {
  if now.search.visits.size > was.search.visits.size {
    move == :sniff and was.phase is :searching(_) and not was.is_begging()
  }
}

// She learns from an answer to a sit in a lesson, or from the night guard, and from nothing else.
spec fn learns_only_from_answers_and_the_guard(was: Course, move: Move, now: Course) -> Bool {
  if move is :answer(reward)
      and was.phase == :searching(:lesson)
      and was.search.visits.last() is some(visit)
      and visit.sat
      and visit.reward is none {
    has_learned(now.mind, was.mind, visit.clues, reward)
      and now.search.visits.size == was.search.visits.size
      and now.search.visits.last() == Visit { ..visit, reward }
  } else if now.day != was.day and now.puppy.mishap_before(now.day) is some(mishap) {
    is_spoiled(now.mind, was.mind, mishap.prop)
  } else {
    identical(now.mind, was.mind)
  }
}
