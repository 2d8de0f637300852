// What holds of the course over many moves.
part of course

// The game can't get stuck or go on forever. Until it's over, some move is awaited, and each of
// those adds to a progress that has a limit.
pub proof fn always_reaches_its_end(course: Course) {
  claim (course.phase != :graduated) == any move: Move { course.awaits(move) }
  claim 0 <= course.progress() <= 16 * 15 + 1

  prove course.phase == :graduated
    or course.awaits(:send_in)
    or course.awaits(:sniff)
    or course.awaits(:answer(:treat))
    or course.awaits(:go_on)
    or course.awaits(:guess(:tape))
}

// She can't be trained into a corner. On any morning, whatever she has learned, the day's supplies
// are enough for these moves, and she ends up sitting beside mold.
pub fn can_always_earn_a_treat(take course: Course) -> Bool {
  require course.phase == :planning
  claim succeeds and result

  course.play(:clear)
  course.play(:pack(5, :rotten))
  course.play(:toggle(5, :tape))
  course.play(:toggle(5, :sandwich))
  course.play(:toggle(5, :puddle))
  course.play(:toggle(5, :sticker))
  course.play(:send_in)
  spec row = course.search.row

  // She walks past five bare crates, and the sixth has every cue, which is worth at least 60.
  prove every place in 0..5 { row[place] == Crate {} }
  prove row[5].contents == :rotten and row[5].props == props
  spec her_mind = course.mind
  prove every place in 0..row_size { her_mind.sits(row[place].clues(place)) == (place == 5) }
  for place in 0..row_size {
    invariant course.phase == :searching(:lesson) and course.search.row == row
    invariant course.mind == her_mind
    invariant course.search.visits.size == place and course.is_begging() == (place == row_size)

    course.play(:sniff)
  }

  course.is_begging() and course.search.visits.last()?.clues.has(:mold) == true
}

// Her final score counts each of the shift's 18 crates once, and no other crate.
pub proof fn is_scored_on_her_whole_shift(course: Course) {
  require course.phase == :graduated

  spec rows = course.diary
  spec visits = rows[12].search.visits + rows[13].search.visits + rows[14].search.visits
  spec score = shift_tally(rows)
  claim score.finds + score.misses + score.false_alarms + score.correct_passes == 18
  claim score.finds == visits.count(visit => visit.is_moldy and visit.sat)
  claim score.misses == visits.count(visit => visit.is_moldy and not visit.sat)
  claim score.false_alarms == visits.count(visit => not visit.is_moldy and visit.sat)
  claim course.grade() == shift.grade(score)

  prove every index in 0..15 { (rows[index].occasion is :shift(_)) == (index >= 12) }
  prove rows[..12].filter(entry => entry.occasion is :shift(_)).is_empty()
  prove identical(rows, rows[..12] + [rows[12], rows[13], rows[14]])
  prove identical(rows.filter(entry => entry.occasion is :shift(_)), [rows[12], rows[13], rows[14]])
  prove identical(
    rows.filter(entry => entry.occasion is :shift(_)).flat_map(entry => entry.search.visits),
    visits,
  )
  prove visits.size == 18
}
