// The banner at the end of her shift.
import ../rules/cues { Cue }
import ../rules/shift { Grade }
import ./emblems
import ./floor_plan { height, width }
import ./pen { Pen }

pub fn draw(pen: Pen, name: Str, grade: Grade, clock: F64) {
  pen.at(width / 2.0, 0, turn: 0.015 * clock.sin(), () => {
    pen.line("#e9dcbc", 3, "M-170-10V80M170-10V80")
    pen.shape("#00000040", "M-230 80H230l-26 50 26 50H-230l26-50z")
    pen.shape("#ffd83d", "M-230 74H230l-26 50 26 50H-230l26-50z")
    pen.write("#6f4720", name, 0, 98, 22)
    pen.write("#24504f", grade.title.upper_ascii(), 0, 140, 44)
  })

  if grade is :top_dog | :hired { draw_confetti(pen, clock) }
}

// The multipliers are only there to scatter the pieces.
fn draw_confetti(pen: Pen, clock: F64) {
  for index in 0..70 {
    offset = F64(index)
    falls = clock * (0.1 + 0.012 * F64(index % 7)) + offset * 0.37
    x = F64(index * 487 % 1260) + 14.0 * (clock * 2.0 + offset).sin()
    pen.at(x, height * (falls - falls.floor()), turn: clock * 3.0 + offset, () => {
      pen.box(emblems.color(Cue.all[index % Cue.all.size]), -6, -3, 12, 6)
    })
  }
}
