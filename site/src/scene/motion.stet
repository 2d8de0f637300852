// How the beagle moves. She only ever follows the state of the course, so she finds her place again
// after a reload, or a move in another tab.
import ../rules/course { Course }
import ../rules/mind { wag_to_sit }
import ./beagle { Pose }
import ./floor_plan { basket_x, crate_x, mix }

const trot_speed = 250.0
const sniff_seconds = 0.8

// She stops this far short of a crate's middle, which puts her nose on its corner.
const reach = 98.0

// What she's doing. To react is to stay by a crate for a moment after she has made up her mind.
pub type Errand = nap | wait | sniff(place: Int) | react(place: Int) | show_off

pub type Motion {
  pub readonly x: F64 = basket_x,
  pub readonly faces_left: Bool = false,
  pub readonly pose: Pose = Pose { lying: 1.0 },
  // This is how far through sniffing a crate she is, from 0 to 1.
  pub readonly sniffed: F64 = 0.0,
  // These are the seconds since her latest decision or reward.
  pub readonly since_news: F64 = 0.0,
  news: (Int, Bool) = (0, false),
}

pub fn Motion.new() -> Motion { Motion {} }

pub fn Motion.errand(self, course: Course) -> Errand {
  visits = course.search.visits
  pause = if visits.last()?.sat == true { 1.5 } else { 0.4 }
  is_reacting = course.is_begging() or (not visits.is_empty() and @since_news < pause)
  match course.phase {
    :planning => :nap
    :graduated => :show_off
    :searching(_) | :reviewing(_) if is_reacting => :react(visits.size - 1)
    :searching(_) => :sniff(visits.size)
    :reviewing(_) | :knock => :wait
  }
}

pub fn Motion.has_made_up_her_mind(self) -> Bool { @sniffed >= 1.0 }

// Catches up with anything that has happened in the course.
pub fn Motion.notice(edit self, course: Course) {
  news = (course.search.visits.size, course.is_begging())
  if news == @news { return }
  (@news, @since_news, @sniffed) = (news, 0.0, 0.0)
}

pub fn Motion.advance(edit self, course: Course, seconds: F64) {
  claim never panics

  @notice(course)
  @since_news += seconds
  errand = @errand(course)
  has_arrived = @walk_toward(destination(errand), seconds)
  is_sniffing = has_arrived and errand is :sniff(_)
  @sniffed = if is_sniffing { min(@sniffed + seconds / sniff_seconds, 1.0) } else { 0.0 }
  goal = if has_arrived { posture(errand, course) } else { Pose { walking: 1.0, wagging: 0.3 } }
  ease(edit @pose, goal, min(seconds * 11.0, 1.0))
}

// Returns whether she's there. She runs faster when she has far to go.
fn Motion.walk_toward(edit self, goal: F64, seconds: F64) -> Bool {
  gap = (goal - @x).abs()
  step = (trot_speed + 0.6 * gap) * seconds
  if gap <= step {
    (@x, @faces_left) = (goal, false)
    return true
  }

  @faces_left = goal < @x
  @x += if @faces_left { -step } else { step }
  @pose.stride += step / 20.0
  false
}

fn destination(errand: Errand) -> F64 {
  match errand {
    :nap => basket_x
    :wait => crate_x(0) - reach + 40.0
    :sniff(place) | :react(place) => crate_x(place) - reach
    :show_off => floor_plan.width / 2.0
  }
}

fn posture(errand: Errand, course: Course) -> Pose {
  match errand {
    :nap => Pose { lying: 1.0 }
    :wait => Pose { wagging: 0.3 }
    :show_off => Pose { sitting: 1.0, wagging: 1.0 }
    :sniff(_) => Pose {
      sniffing: 1.0,
      wagging: min(F64(course.next_wag() else 0) / F64(wag_to_sit), 1.0),
    }
    :react(place) => match (course.search.visits[place].sat, course.search.visits[place].reward) {
      (false, _) => Pose {}
      (true, some(:nothing)) => Pose { sitting: 1.0, drooping: 1.0 }
      (true, _) => Pose { sitting: 1.0, wagging: 1.0 }
    }
  }
}

fn ease(edit pose: Pose, goal: Pose, share: F64) {
  pose.sitting = mix(pose.sitting, goal.sitting, share)
  pose.lying = mix(pose.lying, goal.lying, share)
  pose.walking = mix(pose.walking, goal.walking, share)
  pose.sniffing = mix(pose.sniffing, goal.sniffing, share)
  pose.drooping = mix(pose.drooping, goal.drooping, share)
  pose.wagging = mix(pose.wagging, goal.wagging, share)
}
