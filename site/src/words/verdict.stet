// What the inspector concludes.
import ../rules/cues { Shortcut }
import ../rules/diary { Entry }
import ../rules/mind { least_trust }

pub fn finding(entry: Entry, suspect: Shortcut) -> Text {
  if entry.search.tally().false_alarms > 0 {
    "Caught! She has been following {suspect.phrase}."
  } else if entry.mind.trust(suspect) > least_trust {
    "Her favorite shortcut is {suspect.phrase}, but it didn't fool her."
  } else {
    "He tried {suspect.phrase}, but she has no shortcuts left."
  }
}

pub fn explanation(entry: Entry, suspect: Shortcut, guess: Shortcut) -> Text {
  about_guess = if guess == suspect {
    "You called it."
  } else if entry.was_guessed() {
    "Your guess was just as good."
  } else {
    "You had blamed {guess.phrase}."
  }

  about_clipboard = if entry.was_guessed() {
    "You've earned his clipboard, so your notebook has all six."
  } else {
    "You haven't earned a look at his clipboard."
  }

  "{about_guess} Her trust in the cue that he tested is {entry.mind.trust(suspect)} out of 100, "
    + "and in mold it's {entry.mind.trust(:mold)}. {about_clipboard}"
}
