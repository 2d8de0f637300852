// Her shift, played move by move, ends in the grade that `mistakes_of` foretells.
import ../course { Course, is_scored_on_her_whole_shift }
import ../crates { row_size }
import ../diary { Entry }
import ../shift { Grade, grade_for, mistakes_along, mistakes_of, order_makes_no_difference, pallet }

pub fn work_shift(take course: Course) -> Grade {
  proved require course.phase == :reviewing(:lesson) and course.day == 9
  claim never panics
  claim succeeds and result == grade_for(mistakes_of(old course.mind))

  work_pallet(edit course, 0)
  work_pallet(edit course, 1)
  work_pallet(edit course, 2)
  course.play(:go_on)
  proof is_graded_as_foretold(course)
  course.grade() else panic("three pallets end the course")
}

// She has searched this many of her pallets, with the mind that she has now.
spec fn has_worked(course: Course, count: Int) -> Bool {
  course.diary.size == 12 + count and every index in 0..count {
    entry = course.diary[12 + index]
    identical(entry.mind, course.mind)
      and identical(entry.search.row, pallet(course.puppy.seed, index))
  }
}

fn work_pallet(edit course: Course, index: Int) {
  proved require 0 <= index < 3 and course.phase is :reviewing(_) and has_worked(course, index)
  claim succeeds and course.phase == :reviewing(:shift(index)) and has_worked(course, index + 1)
  claim identical(course.mind, old course.mind)

  course.play(:go_on)
  prove course.phase == :searching(:shift(index))
  spec start = course
  for place in 0..row_size - 1 {
    invariant course.phase == start.phase and identical(course.diary, start.diary)
    invariant identical(course.mind, start.mind) and identical(course.puppy, start.puppy)
    invariant identical(course.search.row, start.search.row) and course.search.visits.size == place

    course.play(:sniff)
  }

  course.play(:sniff)
}

proof fn is_graded_as_foretold(course: Course) {
  require course.phase == :graduated and has_worked(course, 3)
  claim course.grade() == grade_for(mistakes_of(course.mind))

  is_scored_on_her_whole_shift(course)
  order_makes_no_difference(course.puppy.seed, course.mind)
  is_scored_as_foretold(course.diary[12])
  is_scored_as_foretold(course.diary[13])
  is_scored_as_foretold(course.diary[14])
}

proof fn is_scored_as_foretold(entry: Entry) {
  require entry.search.visits.size == row_size
  require every visit in entry.search.visits { visit.wag == entry.mind.wag(visit.clues) }
  claim mistakes_along(entry.search.row, entry.mind)
    == entry.search.visits.count(visit => visit.is_moldy and not visit.sat)
      + entry.search.visits.count(visit => not visit.is_moldy and visit.sat)

  spec visits = entry.search.visits
  prove identical(visits, [visits[0], visits[1], visits[2], visits[3], visits[4], visits[5]])
  prove every place in 0..row_size {
    visits[place].sat == entry.mind.sits(entry.search.row[place].clues(place))
  }
}
