// Whether there's room for the picture and the prompt to stay put while the crates' cards scroll
// between them. All lengths are in pixels.

// This is enough for a control or a forecast, with the largest text.
const least_room = 100

// This has to match `max-width: 560px` in the sheets that lay the page out for a phone: style.css,
// and logbook.css, masthead.css, packing.css and prompt.css in views/.
const widest_phone = 560

// In a lower window, a pinned prompt would hide her. These are about what the prompt and the
// picture take together, which is more on a phone, where the prompt's buttons go under its words.
const least_height_for_prompt = 360
const least_phone_height_for_prompt = 480

// This holds a phone's picture and a long prompt, with `least_room` between them.
const least_phone_height_for_picture = 640

// Toasts and notices float over the top of the window, as far down as `floating`.
pub data Sizes { width: Size, height: Size, picture: Size, prompt: Size, floating: Size }

pub type Placement = scrolls | pinned(height: Size)

// How much of the window it can cover.
pub fn Placement.cover(self) -> Size {
  match self {
    :scrolls => 0
    :pinned(height) => height
  }
}

pub data Pins { picture: Placement = :scrolls, prompt: Placement = :scrolls, floating: Size = 0 }

pub fn pins_for(sizes: Sizes) -> Pins {
  // Whatever is pinned, there's room left in which to see a control.
  claim if result.picture != :scrolls or result.prompt != :scrolls {
    sizes.height - max(result.picture.cover(), sizes.floating) - result.prompt.cover() >= 100
  }

  // In a window that's 640 high or more, the prompt is pinned whenever that leaves such room.
  claim if sizes.height >= 640 and sizes.height - sizes.floating - sizes.prompt >= 100 {
    result.prompt == :pinned(sizes.prompt) and result.prompt.cover() == sizes.prompt
  }

  Sizes { width, height, picture, prompt, floating } = sizes
  is_phone = width <= widest_phone
  least_height = if is_phone { least_phone_height_for_prompt } else { least_height_for_prompt }
  spare = height - prompt - least_room
  pins_prompt = height >= least_height and floating <= spare
  pins_picture =
    pins_prompt and is_phone and height >= least_phone_height_for_picture and picture <= spare
  Pins {
    picture: if pins_picture { :pinned(picture) } else { :scrolls },
    prompt: if pins_prompt { :pinned(prompt) } else { :scrolls },
    floating,
  }
}

test "as the prompt grows, first the picture and then the prompt scrolls with the page" {
  phone = Sizes { width: 360, height: 640, picture: 264, prompt: 276, floating: 0 }
  expect pins_for(phone) == Pins { picture: :pinned(264), prompt: :pinned(276) }
  expect pins_for(Sizes { ..phone, prompt: 277 }) == Pins { prompt: :pinned(277) }
  expect pins_for(Sizes { ..phone, prompt: 541 }) == Pins {}
  expect pins_for(Sizes { ..phone, floating: 265 }) == Pins { floating: 265 }
  expect pins_for(Sizes { ..phone, width: 561 }) == Pins { prompt: :pinned(276) }
}
