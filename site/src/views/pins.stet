// Whether the picture and the prompt stay put while the crates' cards scroll between them.

// This is enough for a control or a forecast, with the largest text.
const least_room = 100

// These are in pixels. Toasts and notices float over the top of the window, as far down as
// `floating`.
pub data Sizes { width: Size, height: Size, picture: Size, prompt: Size, floating: Size }

// How much of the window each of them can cover, which is 0 for one that scrolls with the page.
pub data Pins { picture: Size = 0, prompt: Size = 0, floating: Size = 0 }

pub fn pins_for(sizes: Sizes) -> Pins {
  // Whatever is pinned, there's room left in which to see a control.
  claim if result.picture > 0 or result.prompt > 0 {
    sizes.height - max(result.picture, sizes.floating) - result.prompt >= 100
  }

  // In a window that's 640 high or more, the prompt is pinned whenever that leaves such room.
  claim if sizes.height >= 640 and sizes.height - sizes.floating - sizes.prompt >= 100 {
    result.prompt == sizes.prompt
  }

  Sizes { width, height, picture, prompt, floating } = sizes
  is_phone = width <= 560
  spare = height - prompt - least_room
  pins_prompt = height >= (if is_phone { 480 } else { 360 }) and floating <= spare
  pins_picture = pins_prompt and is_phone and height >= 640 and picture <= spare
  Pins {
    picture: if pins_picture { picture } else { 0 },
    prompt: if pins_prompt { prompt } else { 0 },
    floating,
  }
}

test "as the prompt grows, first the picture and then the prompt scrolls with the page" {
  phone = Sizes { width: 360, height: 640, picture: 264, prompt: 276, floating: 0 }
  expect pins_for(phone) == Pins { picture: 264, prompt: 276 }
  expect pins_for(Sizes { ..phone, prompt: 277 }) == Pins { prompt: 277 }
  expect pins_for(Sizes { ..phone, prompt: 541 }) == Pins {}
  expect pins_for(Sizes { ..phone, floating: 265 }) == Pins { floating: 265 }
  expect pins_for(Sizes { ..phone, width: 561 }) == Pins { prompt: 276 }
}
