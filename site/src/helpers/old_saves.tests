// Games that earlier releases saved.

// The first release wrote this, two crates into Hazel's second pallet.
pub const first_release_save: [u8] = embed "first_release_save.json"

// The last release without a notebook wrote this, at the end of Mabel's second lesson.
pub const before_notebook_save: [u8] = embed "before_notebook_save.json"
