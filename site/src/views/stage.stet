// The canvas.
import browser
import ../game
import ../scene/floor_plan
import ../scene/pen { Pen }
import ../scene/picture

fn paint(canvas: HTMLCanvasElement) {
  pen = Pen { context: canvas.get_context("2d") else return }
  var last_frame = await Window.next_frame()
  loop {
    now = await Window.next_frame()

    // A hidden tab gets no frames, so a long gap counts as a short one.
    game.pass_time(min(now - last_frame, 250.0) / 1000.0)
    last_frame = now

    clock = if Window.matches_media("(prefers-reduced-motion: reduce)") {
      0.0
    } else {
      now / 1000.0
    }

    sharpness = window.device_pixel_ratio.clamp(1.0, 2.0)
    resize(canvas, floor_plan.width * sharpness, floor_plan.height * sharpness)
    pen.at(0, 0, size: sharpness, () => picture.draw(pen, game.current, game.motion, clock))
  }
}

// Setting a canvas's size is slow, even if it doesn't change.
fn resize(canvas: HTMLCanvasElement, width: F64, height: F64) {
  (columns, rows) = (width.to_int_clamped(1, 4096), height.to_int_clamped(1, 4096))
  if canvas.width == columns and canvas.height == rows { return }
  canvas.width = columns
  canvas.height = rows
}

pub view Stage() {
  <canvas
    role="img"
    aria-label="A row of six banana crates"
    on.mount={await paint(element)}
  ></canvas>
}
