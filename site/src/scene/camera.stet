// The part of the picture that's in view. On a narrow screen the whole row would be too small to
// see, so the view pans.
import ./floor_plan { mix }

const smallest_scale = 0.6

pub data Camera { left: F64 = 0.0, width: F64 = floor_plan.width }

pub fn Camera.follow(edit self, x: F64, screen_width: F64, seconds: F64) {
  @width = (screen_width / smallest_scale).clamp(500.0, floor_plan.width)
  centered = mix(@left, x - @width / 2.0, min(seconds * 6.0, 1.0))
  @left = centered.clamp(0.0, floor_plan.width - @width)
}

test "a wide screen shows everything, and a narrow one pans without leaving the picture" {
  var camera = Camera {}
  camera.follow(1170.0, 1000.0, 1.0)
  expect camera == Camera { left: 0.0, width: 1260.0 }
  camera.follow(630.0, 360.0, 1.0)
  expect camera == Camera { left: 330.0, width: 600.0 }
  camera.follow(1170.0, 360.0, 1.0)
  expect camera == Camera { left: 660.0, width: 600.0 }
}
