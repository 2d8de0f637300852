// A small picture of each cue, 32 units square. The canvas and the controls both draw these, so a
// cue looks the same everywhere.
import ../rules/cues { Cue }
import ./pen { Pen }

pub data Layer { color: Literal, path: Literal }

pub table color(cue: Cue) -> Literal {
  :mold     => "#4c8a4f"
  :tape     => "#2563d9"
  :sandwich => "#d98a2b"
  :puddle   => "#2bb0c4"
  :sticker  => "#dc3b3b"
  :last     => "#8d55c9"
}

pub fn layers(cue: Cue) -> List<Layer> {
  main = color(cue)
  match cue {
    :mold => [
      layer(main, "M7 27a6 6 0 0 1-1-12 7 7 0 0 1 11-8 6 6 0 0 1 9 7 6.6 6.6 0 0 1-1 13z"),
      layer("#d8efd0", "M9 20a2.5 2.5 0 1 0 0-.1zM13 12a2 2 0 1 0 0-.1zM19 19a3 3 0 1 0 0-.1z"),
    ]
    :tape => [
      layer(main, "M14 28a12 12 0 1 1 10-6h8l-2 3 2 3z"),
      layer("#e8f0ff", "M8.5 16a5.5 5.5 0 1 0 0-.1z"),
    ]
    :sandwich => [
      layer(main, "M2 15 20 4l10 11v3H2zM2 24h28v4H2z"),
      layer("#f8dfa8", "M3 15 20 5l9 10z"),
      layer("#ee8590", "M1 21h30v3H1z"),
      layer("#6dbb45", "M1 18h30q-2 6-6 2-3 4-6 0-3 4-6 0-3 4-6 0-4 4-6-2z"),
    ]
    :puddle => [
      layer(main, "M16 2q10 12 10 18a10 10 0 0 1-20 0Q6 14 16 2z"),
      layer("#dcf8fb", "M10 19q0 7 7 7-4-2-4-7z"),
    ]
    :sticker => [
      layer(main, "M3 16a13 13 0 1 0 0-.1z"),
      layer("#fff", "m16 7 2.6 5.6 6 .7-4.4 4.2 1.1 6-5.3-3-5.3 3 1.1-6-4.4-4.2 6-.7z"),
    ]
    :last => [layer("#5b4a3c", "M6 2h3v28H6z"), layer(main, "m9 3 21 8-21 8z")]
  }
}

fn layer(fill: Literal, path: Literal) -> Layer { Layer { color: fill, path } }

// Draws the emblem centered on the point.
pub fn draw(pen: Pen, cue: Cue, x: F64, y: F64, size: F64 = 1.0) {
  pen.at(x - 16.0 * size, y - 16.0 * size, size: size, () => {
    for part in layers(cue) { pen.shape(part.color, part.path) }
  })
}
