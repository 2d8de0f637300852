// Tells a player whose save couldn't be read why they're meeting a new puppy.

pub view UnreadableNotice() {
  <p id="unreadable-notice" class="alert warning" role="alert">
    "Your saved game couldn't be read, so here is a new puppy."
  </p>
}
