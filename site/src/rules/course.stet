// The whole game: nine lessons, three surprise inspections, and a shift.
part proofs/moves, proofs/whole_course

import json { Json }
import ./crates { Contents, Crate, Place, Row, row_size }
import ./cues { Clues, Cue, Prop, Shortcut, props }
import ./diary { Entry, Occasion, shift_tally, suits }
import ./inspection
import ./layout { Layout, Shortage }
import ./mind { Mind }
import ./puppy { Puppy, is_spoiled, is_untrained, lesson_count }
import ./search { Search, continues, has_learned }
import ./shift { Grade }
import ./tally { Reward, Visit }
import ./timetable { is_due, row_count }

// In `knock`, the inspector is at the door and waiting for the trainer's guess.
pub type Phase = planning | searching(Occasion) | reviewing(Occasion) | knock | graduated
pub Phase is Json

pub type Move =
  | pack(Place, Contents)
  | toggle(Place, Prop)
  | clear
  | send_in
  | sniff
  | answer(Reward)
  | guess(Shortcut)
  | go_on

pub type Course {
  pub readonly puppy: Puppy,
  pub readonly mind: Mind,
  pub readonly day: Int,
  pub readonly phase: Phase,
  pub readonly layout: Layout,
  pub readonly search: Search,
  pub readonly diary: List<Entry>,  // The page shows this as the logbook.
}
  // All through an inspection, the row tests a shortcut that she trusts no less than any other.
  claim if @phase is :searching(:inspection(suspect, _)) {
    inspection.tests(@search.row, suspect)
      and every cue in Cue.all { cue == :mold or @mind.trust(cue) <= @mind.trust(suspect) }
  }
  // Each occasion's rules hold of the row that's under way, and of every finished one.
  claim if @phase is :searching(occasion) { suits(occasion, @search, @mind) }
  // allow(slow-guard): the inner loops are over six crates.
  claim every entry in @diary {
    entry.search.visits.size == 6 and suits(entry.occasion, entry.search, entry.mind)
  }
  // The diary follows the timetable, with no row skipped or repeated.
  // allow(slow-guard): the inner loop is over three inspection days.
  claim every index, entry in @diary { is_due(@puppy, index, entry.day, entry.occasion) }
  // The day and the phase carry on from where the diary ends.
  claim match @phase {
    :planning => is_due(@puppy, @diary.size, @day, :lesson)
    :knock => is_due(@puppy, @diary.size, @day, :inspection(:tape, :tape))  // Any cue would do.
    :searching(occasion) => is_due(@puppy, @diary.size, @day, occasion)
    :reviewing(occasion) => @diary.last() is some(entry)
      and entry.day == @day
      and entry.occasion == occasion
      and entry.search == @search
      and entry.mind == @mind
    :graduated => @diary.size == row_count
      and @diary.last() is some(entry)
      and entry.day == @day
      and entry.search == @search
      and entry.mind == @mind
  }
  claim every pub method { identical(@puppy, old @puppy) }
  // No outcome is rewritten once it's counted, and no row is swapped while she's searching it.
  claim every pub method {
    if old @phase is not :searching(_) and @phase is :searching(_) {
      @search.visits.is_empty()
    } else {
      continues(@search, old @search)
    }
  }
  // A row goes into the diary once, when all six of its crates have been searched.
  claim every pub method {
    if old @phase is :searching(_) and @phase is not :searching(_) {
      @diary.size == old @diary.size + 1
        and @diary[..@diary.size - 1] == old @diary
        and @diary[@diary.size - 1].search == @search
        and @search.visits.size == 6
    } else {
      identical(@diary, old @diary)
    }
  }

pub Course is Json

pub fn Course.new(seed: u32) -> Course {
  claim never panics
  claim is_untrained(result.mind, result.puppy.habit)

  puppy = Puppy(seed)
  layout = puppy.first_layout()
  mind = puppy.first_mind()
  Course { puppy, mind, day: 1, phase: :planning, search: Search(layout.row), layout, diary: [] }
}

pub fn Course.occasion(self) -> Occasion? {
  match @phase {
    :searching(occasion) | :reviewing(occasion) => occasion
    :planning | :knock | :graduated => none
  }
}

pub fn Course.is_in_training(self) -> Bool {
  @phase is not (:searching(:shift(_)) | :reviewing(:shift(_)) | :graduated)
}

pub fn Course.grade(self) -> Grade? {
  if @phase == :graduated { shift.grade(shift_tally(@diary)) } else { none }
}

// Treats are only allowed in lessons, so she waits for an answer only there.
pub fn Course.is_begging(self) -> Bool { @phase == :searching(:lesson) and @search.has_open_sit() }

// What she can notice at the crate that she has still to decide about.
pub fn Course.next_clues(self) -> Clues? {
  place = try @search.next_place()
  @search.row[place].clues(place)
}

pub fn Course.next_wag(self) -> Int? { @mind.wag(try @next_clues()) }

// The rules that these claims name are spelled out in proofs/moves.stet.
pub fn Course.play(edit self, move: Move) {
  // A move is refused only for want of supplies, and then it changes nothing.
  claim never panics
  claim fails == lacks_supplies(old self, move)
  claim if fails { identical(self, old self) }

  // An awaited move gets somewhere. Any other, such as a second click, changes only the layout.
  claim if old @awaits(move) { @progress() > old @progress() }
  claim if not old @awaits(move) { identical(self, Course { ..old self, layout: @layout }) }

  // Each day has a morning, in which the trainer lays out the lesson.
  claim if @day != old @day { @phase == :planning }
  claim if succeeds { lays_out_as_asked(old self, move, self) }
  claim waits_to_be_sent_in(old self, move, self)

  // Each row has the right crates.
  claim lesson_is_as_laid_out(old self, move, self)
  claim inspection_goes_by_her_mind(old self, move, self)
  claim pallet_goes_by_her_seed(old self, self)

  // She decides and learns by her own rules, and in no other way.
  claim decides_by_the_clues(old self, move, self)
  claim visits_only_by_sniffing(old self, move, self)
  claim learns_only_from_answers_and_the_guard(old self, move, self)

  match (@phase, move) {
    (:planning, :pack(place, contents)) => @layout = @layout.packed(place, contents)
    (:planning, :toggle(place, prop)) => @layout = @layout.toggled(place, prop)
    (:planning, :clear) => @layout = Layout()
    (:planning, :send_in) => @begin(:lesson, @layout.row)
    (:searching(occasion), :sniff) => @sniff(occasion)
    (:searching(:lesson), :answer(reward)) => @answer(reward)
    (:reviewing(occasion), :go_on) => @move_on_from(occasion)
    (:knock, :guess(guess)) => {
      @begin(:inspection(@mind.favorite_shortcut(), guess), inspection.row_for(@mind, @diary.size))
    }
    else => {}
  }
}

fn Course.begin(edit self, occasion: Occasion, take row: Row) {
  proved require is_due(@puppy, @diary.size, @day, occasion)
  proved require if occasion is :inspection(suspect, _) {
    suspect == @mind.favorite_shortcut() and inspection.tests(row, suspect)
  }

  @search = Search(row)
  @phase = :searching(occasion)
}

fn Course.sniff(edit self, occasion: Occasion) {
  proved require @phase == :searching(occasion)

  if @is_begging() { return }
  @search.sniff(@mind)
  @finish_if_done(occasion)
}

fn Course.answer(edit self, reward: Reward) {
  if not @is_begging() { return }
  @search.answer_sit(reward, edit @mind)
  @finish_if_done(:lesson)
}

fn Course.finish_if_done(edit self, occasion: Occasion) {
  proved require @phase == :searching(occasion)

  if @search.next_place() is not none or @is_begging() { return }
  @diary.push(Entry { day: @day, occasion, search: @search, mind: @mind })
  @phase = :reviewing(occasion)
}

fn Course.move_on_from(edit self, occasion: Occasion) {
  proved require @phase == :reviewing(occasion)

  match occasion {
    :lesson if @puppy.inspection_days.has(@day) => @phase = :knock
    :lesson if @day >= lesson_count => @begin_pallet(0)
    :lesson | :inspection(_, _) => @sleep()
    :shift(pallet) if pallet + 1 < shift.pallet_count => @begin_pallet(pallet + 1)
    :shift(_) => @phase = :graduated
  }
}

fn Course.begin_pallet(edit self, pallet: Int) {
  proved require is_due(@puppy, @diary.size, @day, :shift(pallet))

  @begin(:shift(pallet), shift.pallet(@puppy.seed, pallet))
}

fn Course.sleep(edit self) {
  proved require is_due(@puppy, @diary.size, @day + 1, :lesson)

  @phase = :planning
  @day += 1
  if @puppy.mishap_before(@day) is some(mishap) { mishap.spoil(edit @mind) }
}
