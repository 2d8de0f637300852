// The whole game: nine lessons, three surprise inspections, and a shift.
import json { Json }
import ./crates { Contents, Crate, Place, Row, row_size }
import ./cues { Clues, Cue, Prop, Shortcut, props }
import ./diary { Entry, Occasion, shift_tally, suits }
import ./inspection
import ./layout { Layout }
import ./mind { Mind }
import ./puppy { Puppy, is_spoiled, is_untrained, lesson_count }
import ./search { Search, continues, has_learned }
import ./shift { Grade }
import ./tally { Reward, Visit }
import ./timetable { is_due, row_count }

// In `knock`, the inspector is at the door and waiting for the trainer's guess.
pub type Phase = planning | searching(Occasion) | reviewing(Occasion) | knock | graduated
pub Phase is Json

pub type Move =
  | pack(Place, Contents)
  | toggle(Place, Prop)
  | clear
  | send_in
  | sniff
  | answer(Reward)
  | guess(Shortcut)
  | go_on

pub type Course {
  pub readonly puppy: Puppy,
  pub readonly mind: Mind,
  pub readonly day: Int,
  pub readonly phase: Phase,
  pub readonly layout: Layout,
  pub readonly search: Search,
  pub readonly diary: List<Entry>,
}
  // All through an inspection, the row tests a shortcut that she trusts no less than any other.
  claim if @phase is :searching(:inspection(suspect, _)) {
    inspection.tests(@search.row, suspect)
      and every cue in Cue.all { cue == :mold or @mind.trust(cue) <= @mind.trust(suspect) }
  }
  // Each occasion's rules hold of the row that's under way, and of every finished one.
  claim if @phase is :searching(occasion) { suits(occasion, @search, @mind) }
  // allow(slow-guard): the inner loops are over six crates.
  claim every entry in @diary {
    entry.search.visits.size == 6 and suits(entry.occasion, entry.search, entry.mind)
  }
  // The diary follows the timetable, with no row skipped or repeated.
  // allow(slow-guard): the inner loop is over three inspection days.
  claim every index, entry in @diary { is_due(@puppy, index, entry.day, entry.occasion) }
  // The day and the phase carry on from where the diary ends.
  claim match @phase {
    :planning => is_due(@puppy, @diary.size, @day, :lesson)
    :knock => is_due(@puppy, @diary.size, @day, :inspection(:tape, :tape))  // Any cue would do.
    :searching(occasion) => is_due(@puppy, @diary.size, @day, occasion)
    :reviewing(occasion) => @diary.last() is some(entry)
      and entry.day == @day
      and entry.occasion == occasion
      and entry.search == @search
      and entry.mind == @mind
    :graduated => @diary.size == row_count
      and @diary.last() is some(entry)
      and entry.day == @day
      and entry.search == @search
      and entry.mind == @mind
  }
  claim every pub method { identical(@puppy, old @puppy) }
  // No outcome is rewritten once it's counted, and no row is swapped while she's searching it.
  claim every pub method {
    if old @phase is not :searching(_) and @phase is :searching(_) {
      @search.visits.is_empty()
    } else {
      continues(@search, old @search)
    }
  }
  // A row goes into the diary once, when all six of its crates have been searched.
  claim every pub method {
    if old @phase is :searching(_) and @phase is not :searching(_) {
      @diary.size == old @diary.size + 1
        and @diary[..@diary.size - 1] == old @diary
        and @diary[@diary.size - 1].search == @search
        and @search.visits.size == 6
    } else {
      identical(@diary, old @diary)
    }
  }

pub Course is Json

pub fn Course.new(seed: u32) -> Course {
  claim never panics
  claim is_untrained(result.mind, result.puppy.habit)

  puppy = Puppy(seed)
  layout = puppy.first_layout()
  mind = puppy.first_mind()
  Course { puppy, mind, day: 1, phase: :planning, search: Search(layout.row), layout, diary: [] }
}

pub fn Course.occasion(self) -> Occasion? {
  match @phase {
    :searching(occasion) | :reviewing(occasion) => occasion
    :planning | :knock | :graduated => none
  }
}

pub fn Course.is_in_training(self) -> Bool {
  @phase is not (:searching(:shift(_)) | :reviewing(:shift(_)) | :graduated)
}

pub fn Course.grade(self) -> Grade? {
  if @phase == :graduated { shift.grade(shift_tally(@diary)) } else { none }
}

// Treats are only allowed in lessons, so she waits for an answer only there.
pub fn Course.is_begging(self) -> Bool { @phase == :searching(:lesson) and @search.has_open_sit() }

// What she can notice at the crate that she has still to decide about.
pub fn Course.next_clues(self) -> Clues? {
  place = try @search.next_place()
  @search.row[place].clues(place)
}

pub fn Course.next_wag(self) -> Int? { @mind.wag(try @next_clues()) }

// Whether this is a move that takes the course on from where it is.
spec fn Course.awaits(self, move: Move) -> Bool {
  match @phase {
    :planning => move == :send_in
    :searching(_) => if @is_begging() { move is :answer(_) } else { move == :sniff }
    :reviewing(_) => move == :go_on
    :knock => move is :guess(_)
    :graduated => false
  }
}

// How far the course has got. A row counts 16, which leaves room for six sniffs and six answers.
spec fn Course.progress(self) -> Int {
  16 * @diary.size + match @phase {
    :reviewing(_) => 0
    :planning | :knock | :graduated => 1
    :searching(_) => 2 * @search.visits.size + if @is_begging() { 2 } else { 3 }
  }
}

pub fn Course.play(edit self, move: Move) {
  claim never panics
  claim if fails { identical(self, old self) }
  claim if @day != old @day { @phase == :planning }

  // An awaited move always gets somewhere.
  claim if old @awaits(move) { @progress() > old @progress() }

  // Repacking changes only the layout. Any other move that isn't awaited, such as a second click on
  // a button, does nothing.
  claim if not old @awaits(move) { identical(self, Course { ..old self, layout: @layout }) }

  // A move is refused only for want of supplies.
  claim fails == match (old @phase, move) {
    (:planning, :pack(place, contents)) =>
      contents.spoons > old @layout.spoons_left() + (old @layout).row[place].contents.spoons
    (:planning, :toggle(place, prop)) =>
      old @layout.props_left() == 0 and not (old @layout).row[place].props.has(prop)
    else => false
  }

  // She learns from an answer to a sit in a lesson, or from the night guard, and from nothing else.
  claim if move is :answer(reward)
      and old @phase == :searching(:lesson)
      and old @search.visits.last() is some(visit)
      and visit.sat
      and visit.reward is none {
    has_learned(@mind, old @mind, visit.clues, reward)
      and @search.visits.size == old @search.visits.size
      and @search.visits.last() == Visit { ..visit, reward }
  } else if @day != old @day and @puppy.mishap_before(@day) is some(mishap) {
    is_spoiled(@mind, old @mind, mishap.prop)
  } else {
    identical(@mind, old @mind)
  }

  // Her wag, and whether she sits, are decided by her mind, from the clues of the crate that she
  // has reached. The visit is judged by what's really in the crate. After a sit in a lesson she
  // waits, and otherwise the row ends at its sixth crate.
  claim if move == :sniff
      and old @phase is :searching(_)
      and not old @is_begging()
      and old @search.next_place() is some(place) {
    @search.visits.size == place + 1
      and @search.visits[place].sat == @mind.sits(@search.row[place].clues(place))
      and @search.visits[place].wag == @mind.wag(@search.row[place].clues(place))
      and @search.visits[place].wag == old @next_wag()
      and @search.visits[place].is_moldy == (@search.row[place].contents != :fresh)
      and @search.visits[place].reward is none
      and (@phase == old @phase) == (place < 5 or @is_begging())
      and @is_begging() == (old @phase == :searching(:lesson) and @search.visits[place].sat)
  }

  // A treat raises her trust in every cue at that crate, unless it's already complete.
  claim if move == :answer(:treat)
      and old @is_begging()
      and old @search.visits.last() is some(visit) {
    every cue: Cue {
      if visit.clues.has(cue) {
        @mind.trust(cue) > old @mind.trust(cue) or @mind.trust(cue) == 100
      } else {
        @mind.trust(cue) == old @mind.trust(cue)
      }
    }
  }

  // No other move adds a visit, and she doesn't leave a sit in a lesson until it's answered.
  claim if @search.visits.size > old @search.visits.size {
    move == :sniff and old @phase is :searching(_) and not old @is_begging()
  }

  // The layout changes only while it's being planned, and just as the trainer asks.
  claim if succeeds {
    @layout == match (old @phase, move) {
      (:planning, :pack(place, contents)) => (old @layout).packed(place, contents)
      (:planning, :toggle(place, prop)) => (old @layout).toggled(place, prop)
      (:planning, :clear) => Layout()
      else => old @layout
    }
  }

  // Her shift's pallets don't depend on how she was trained.
  claim if @phase != old @phase and @phase is :searching(:shift(pallet)) {
    @search.row == shift.pallet(@puppy.seed, pallet)
  }

  // A lesson begins, and a morning ends, only when the trainer sends her in.
  claim if @phase != old @phase and (@phase == :searching(:lesson) or old @phase == :planning) {
    old @phase == :planning and move == :send_in
  }

  // The row that she's sent along is the one that the trainer laid out.
  claim if old @phase == :planning and move == :send_in {
    @phase == :searching(:lesson) and @search.row == old @layout.row
  }

  // Whatever the trainer guesses, the inspector goes by her mind.
  claim if old @phase == :knock and move is :guess(guess) {
    @phase == :searching(:inspection(@mind.favorite_shortcut(), guess))
  }

  match (@phase, move) {
    (:planning, :pack(place, contents)) => @layout = @layout.packed(place, contents)
    (:planning, :toggle(place, prop)) => @layout = @layout.toggled(place, prop)
    (:planning, :clear) => @layout = Layout()
    (:planning, :send_in) => @begin(:lesson, @layout.row)
    (:searching(occasion), :sniff) => @sniff(occasion)
    (:searching(:lesson), :answer(reward)) => @answer(reward)
    (:reviewing(occasion), :go_on) => @move_on_from(occasion)
    (:knock, :guess(guess)) => {
      @begin(:inspection(@mind.favorite_shortcut(), guess), inspection.row_for(@mind, @diary.size))
    }
    else => {}
  }
}

fn Course.begin(edit self, occasion: Occasion, take row: Row) {
  proved require is_due(@puppy, @diary.size, @day, occasion)
  proved require if occasion is :inspection(suspect, _) {
    suspect == @mind.favorite_shortcut() and inspection.tests(row, suspect)
  }

  @search = Search(row)
  @phase = :searching(occasion)
}

fn Course.sniff(edit self, occasion: Occasion) {
  proved require @phase == :searching(occasion)

  if @is_begging() { return }
  @search.sniff(@mind)
  @finish_if_done(occasion)
}

fn Course.answer(edit self, reward: Reward) {
  if not @is_begging() { return }
  @search.answer_sit(reward, edit @mind)
  @finish_if_done(:lesson)
}

fn Course.finish_if_done(edit self, occasion: Occasion) {
  proved require @phase == :searching(occasion)

  if @search.next_place() is not none or @is_begging() { return }
  @diary.push(Entry { day: @day, occasion, search: @search, mind: @mind })
  @phase = :reviewing(occasion)
}

fn Course.move_on_from(edit self, occasion: Occasion) {
  proved require @phase == :reviewing(occasion)

  match occasion {
    :lesson if @puppy.inspection_days.has(@day) => @phase = :knock
    :lesson if @day >= lesson_count => @begin_pallet(0)
    :lesson | :inspection(_, _) => @sleep()
    :shift(pallet) if pallet + 1 < shift.pallet_count => @begin_pallet(pallet + 1)
    :shift(_) => @phase = :graduated
  }
}

fn Course.begin_pallet(edit self, pallet: Int) {
  proved require is_due(@puppy, @diary.size, @day, :shift(pallet))

  @begin(:shift(pallet), shift.pallet(@puppy.seed, pallet))
}

fn Course.sleep(edit self) {
  proved require is_due(@puppy, @diary.size, @day + 1, :lesson)

  @phase = :planning
  @day += 1
  if @puppy.mishap_before(@day) is some(mishap) { mishap.spoil(edit @mind) }
}

// The game can't get stuck or go on forever. Until it's over, some move is awaited, and each of
// those adds to a progress that has a limit.
pub proof fn always_reaches_its_end(course: Course) {
  claim (course.phase != :graduated) == any move: Move { course.awaits(move) }
  claim 0 <= course.progress() <= 16 * 15 + 1

  prove course.phase == :graduated
    or course.awaits(:send_in)
    or course.awaits(:sniff)
    or course.awaits(:answer(:treat))
    or course.awaits(:go_on)
    or course.awaits(:guess(:tape))
}

// She can't be trained into a corner. On any morning, whatever she has learned, the day's supplies
// are enough for these moves, and she ends up sitting beside mold. This is only here to be proved.
pub fn can_always_earn_a_treat(take course: Course) -> Bool {
  require course.phase == :planning
  claim succeeds and result

  course.play(:clear)
  course.play(:pack(5, :rotten))
  course.play(:toggle(5, :tape))
  course.play(:toggle(5, :sandwich))
  course.play(:toggle(5, :puddle))
  course.play(:toggle(5, :sticker))
  course.play(:send_in)
  spec row = course.search.row

  // She walks past five bare crates, and the sixth has every cue, which is worth at least 60.
  prove every place in 0..5 { row[place] == Crate {} }
  prove row[5].contents == :rotten and row[5].props == props
  spec her_mind = course.mind
  prove every place in 0..row_size { her_mind.sits(row[place].clues(place)) == (place == 5) }
  for place in 0..row_size {
    invariant course.phase == :searching(:lesson) and course.search.row == row
    invariant course.mind == her_mind
    invariant course.search.visits.size == place and course.is_begging() == (place == row_size)

    course.play(:sniff)
  }

  course.is_begging() and course.search.visits.last()?.clues.has(:mold) == true
}

// Her final score counts each of the shift's 18 crates once, and no other crate.
pub proof fn is_scored_on_her_whole_shift(course: Course) {
  require course.phase == :graduated

  spec rows = course.diary
  spec visits = rows[12].search.visits + rows[13].search.visits + rows[14].search.visits
  spec score = shift_tally(rows)
  claim score.finds + score.misses + score.false_alarms + score.correct_passes == 18
  claim score.finds == visits.count(visit => visit.is_moldy and visit.sat)
  claim score.misses == visits.count(visit => visit.is_moldy and not visit.sat)
  claim score.false_alarms == visits.count(visit => not visit.is_moldy and visit.sat)
  claim course.grade() == shift.grade(score)

  prove every index in 0..15 { (rows[index].occasion is :shift(_)) == (index >= 12) }
  prove rows[..12].filter(entry => entry.occasion is :shift(_)).is_empty()
  prove identical(rows, rows[..12] + [rows[12], rows[13], rows[14]])
  prove identical(rows.filter(entry => entry.occasion is :shift(_)), [rows[12], rows[13], rows[14]])
  prove identical(
    rows.filter(entry => entry.occasion is :shift(_)).flat_map(entry => entry.search.visits),
    visits,
  )
  prove visits.size == 18
}
