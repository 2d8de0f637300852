// The canvas, and the loop that keeps it moving.
import browser
import ../animation
import ../attention
import ../game
import ../scene/camera { Camera }
import ../scene/floor_plan
import ../scene/pen { Pen }
import ../scene/picture

var lens = Camera {}

fn animate(canvas: HTMLCanvasElement) {
  pen = Pen { context: canvas.get_context("2d") else return }
  var last_frame = await Window.next_frame()
  loop {
    now = await Window.next_frame()

    // A hidden tab gets no frames, so a long gap counts as a short one.
    seconds = min(now - last_frame, 250.0) / 1000.0
    last_frame = now
    animation.pass_time(seconds)
    center = attention.center(game.current, animation.motion)
    @lens.follow(center, F64(canvas.client_width), seconds)

    is_calm = Window.matches_media("(prefers-reduced-motion: reduce)")
    paint(canvas, pen, if is_calm { 0.0 } else { now / 1000.0 })
  }
}

fn paint(canvas: HTMLCanvasElement, pen: Pen, clock: F64) {
  pixels = F64(canvas.client_width) * min(window.device_pixel_ratio, 2.0)
  scale = pixels / @lens.width
  resize(canvas, pixels, floor_plan.height * scale)
  pen.at(
    -@lens.left * scale,
    0,
    size: scale,
    () => picture.draw(pen, game.current, animation.motion, clock),
  )
}

// Setting a canvas's size is slow, even if it doesn't change.
fn resize(canvas: HTMLCanvasElement, width: F64, height: F64) {
  (columns, rows) = (width.to_int_clamped(1, 4096), height.to_int_clamped(1, 4096))
  if canvas.width == columns and canvas.height == rows { return }
  canvas.width = columns
  canvas.height = rows
}

// The crate has to stay under the pointer, for the next click.
fn repack_crate(event: PointerEvent) {
  scale = @lens.width / event.width
  place = floor_plan.crate_at(@lens.left + event.x * scale, event.y * scale) else return
  game.play_without_panning(:pack(place, game.current.layout.next_contents(place)))
}

// The cards under the canvas say what it shows, and can do all that a click on it does.
pub view Stage() {
  <canvas
    id="picture"
    width="1260"
    height="440"
    role="presentation"
    on.click={repack_crate(event)}
    on.mount={await animate(element)}
  ></canvas>
}
