// Tells a player whose save couldn't be read why they're meeting a new puppy.
import ../pinning

pub view SaveNotice() {
  // A reload scrolls the page back to where it was, so this waits until that's over.
  task come_into_sight {
    _ = await Window.next_frame()
    await pinning.show("#save-notice")
  }

  <p id="save-notice" class="alert warning" role="alert">
    "Your saved game couldn't be read, so here is a new puppy."
  </p>
}
