import ../rules/inspection
import ../rules/mind { Mind }
import ../rules/search { Search }

fn report(mind: Mind, guess: Shortcut) -> Text {
  var search = Search(inspection.row_for(mind, 0))
  for _ in 0..6 { search.sniff(mind) }
  suspect = mind.favorite_shortcut()
  entry = Entry { day: 1, occasion: :inspection(suspect, guess), search, mind }
  "{finding(entry, suspect)} {explanation(entry, suspect, guess)}"
}

test "she's only caught if she fell for the cue" {
  expect report(Mind { levels: [30, 10, 10, 60, 10, 10] }, :puddle)
    .starts_with("Caught! She has been following a puddle. You called it.")
  expect report(Mind { levels: [30, 10, 10, 59, 10, 10] }, :tape).starts_with(
    "Her favorite shortcut is a puddle, but it didn't fool her. You had blamed blue tape."
  )
}

test "a guess that ties with the tested cue isn't called wrong" {
  expect report(Mind {}, :last)
    .starts_with("He tried blue tape, but she has no shortcuts left. Your guess was just as good.")
}

test "he says whether the guess earned his clipboard, and a tie does" {
  mind = Mind { levels: [30, 60, 59, 60, 10, 10] }
  expect report(mind, each(:tape, :puddle))
    .ends_with("You've earned his clipboard, so your notebook has all six.")
  expect report(mind, :sandwich).ends_with("You haven't earned a look at his clipboard.")
}
