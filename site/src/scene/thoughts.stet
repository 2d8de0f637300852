// What's going on in her head, as far as a trainer can tell by watching.
import math { pi }
import ../rules/course { Course }
import ../rules/cues { Clues }
import ../rules/mind { wag_to_sit }
import ../rules/tally { Reward, Visit }
import ./emblems
import ./floor_plan { basket_x, crate_x, mix }
import ./motion { Motion }
import ./pen { Pen }

const paper = "#fffdf6"
const meter_y = 150.0

// A meter is one unit long for each point of wag, and the line that she sits at is in its middle.
const meter_length = 2.0 * F64(wag_to_sit)

pub fn draw(pen: Pen, course: Course, motion: Motion, clock: F64) {
  errand = motion.errand(course)
  if errand == :nap {
    return if motion.pose.lying > 0.9 { draw_snores(pen, clock) }
  }

  if errand == :show_off { return }

  for place, visit in course.search.visits { draw_meter(pen, place, F64(visit.wag)) }
  match errand {
    :sniff(place) if motion.sniffed > 0.0 => {
      clues = course.next_clues() else return
      draw_meter(pen, place, F64(course.mind.wag(clues)) * motion.sniffed)
      draw_bubble(pen, place, clues, none)
    }
    :react(place) => {
      visit = course.search.visits[place]
      draw_bubble(pen, place, visit.clues, visit.reward)
      if visit.reward == :treat { draw_treat(pen, motion.x, motion.since_news) }
    }
    else => {}
  }
}

fn draw_meter(pen: Pen, place: Int, wag: F64) {
  color = if wag >= F64(wag_to_sit) { "#ffd83d" } else { "#9fd8cb" }
  pen.at(crate_x(place), meter_y, () => {
    pen.box("#122b2c", -70, -26, 140, 46, radius: 10)
    pen.box("#35595a", -meter_length / 2.0, 0, meter_length, 11, radius: 3)
    pen.box(color, -meter_length / 2.0, 0, min(wag, meter_length), 11, radius: 3)
    pen.line(paper, 2, "M0-2V14")
    pen.write(color, "wag {wag.floor().to_fixed(0)}", 0, -14, 15)
  })
}

// Once she has had her answer, an arrow beside each cue shows which way her trust in it went.
fn draw_bubble(pen: Pen, place: Int, clues: Clues, reward: Reward?) {
  cues = clues.cues()
  spacing = if reward is none { 46.0 } else { 60.0 }
  half = if cues.is_empty() { 72.0 } else { spacing * F64(cues.size) / 2.0 + 18.0 }
  trail_x = crate_x(place) - 90.0
  for (y, radius) in [(268.0, 3.5), (218.0, 5.5), (164.0, 7.5), (122.0, 10.0)] {
    pen.dot(paper, trail_x, y, radius)
  }

  pen.at(trail_x.clamp(half + 6.0, floor_plan.width - half - 6.0), 70, () => {
    pen.box("#00000040", -half, -29, half * 2.0, 68, radius: 34)
    pen.box(paper, -half, -34, half * 2.0, 68, radius: 34)
    if cues.is_empty() { pen.write("#6f6250", "just bananas", 0, 0, 17) }
    for index, cue in cues {
      x = spacing * F64(index) + 41.0 - half
      emblems.draw(
        pen,
        cue,
        x,
        0,
        size: if cue == :mold and clues.smell == :faint { 0.75 } else { 1.2 },
      )
      if reward == :treat { pen.line("#2e8b3d", 3.5, "M{x + 29.0} 9V-9m-5 6 5-6 5 6") }
      if reward == :nothing { pen.line("#c0392b", 3.5, "M{x + 29.0}-9V9m-5-6 5 6 5-6") }
    }
  })
}

// A biscuit flies in from where the trainer stands, and then hearts float up.
fn draw_treat(pen: Pen, dog_x: F64, seconds: F64) {
  flight = seconds / 0.45
  if flight < 1.0 {
    y = mix(450.0, 325.0, flight) - 130.0 * (flight * pi).sin()
    return pen.at(dog_x + mix(190.0, 66.0, flight), y, turn: flight * 7.0, () => {
      pen.line("#fbe3b0", 9, "M-11 0H11M-13-4v8M13-4v8")
    })
  }

  age = min(seconds - 0.45, 1.0)
  for (drift, size) in [(-34.0, 0.9), (0.0, 1.3), (30.0, 0.8)] {
    pen.at(
      dog_x + 24.0 + drift * (0.5 + age),
      286.0 - 55.0 * size * age,
      size: size,
      opacity: 1.0 - age * age,
      () => { pen.shape("#ff6f8b", "M0 10C-18-2-8-16 0-6 8-16 18-2 0 10z") },
    )
  }
}

fn draw_snores(pen: Pen, clock: F64) {
  for index in 0..3 {
    cycles = clock * 0.3 + F64(index) / 3.0
    age = cycles - cycles.floor()
    pen.at(
      basket_x + 56.0 + 30.0 * age,
      296.0 - 70.0 * age,
      size: 0.6 + age,
      opacity: 1.0 - age,
      () => { pen.write(paper, "z", 0, 0, 20) },
    )
  }
}
