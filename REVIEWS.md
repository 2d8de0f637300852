# Reviews

## 2027-01-08, at 65868ac

I found no bug in the game's rules, its figures or its saving.

### What I tried

All of it was on the built page, in Chromium.

- 24 whole games with random puppies, rows, answers, guesses and reloads, against a separate model of the README's rules. Every wag, outcome, range, forecast, tested cue and grade agreed. The line about her shift always allowed her real grade.
- The ticket's game with Mabel, to its ending.
- Double clicks and taps, held keys, refused layouts, and dialogs that are open when she sits.
- Two tabs that answer the same sit, and another game saved under an open tab.
- Saves that are cut short, empty, edited or erased, and storage that's full or blocked.
- The prompt in ten sizes of phone and tablet, and the line's longest wordings at widths from 280 to 1920.

### For the owner to decide

None of these breaks SPEC.md or README.md. The first matters most.

1. **The line can leave "Is she ready?" unanswered, right up to her shift.** Play the ticket's game, but guess the puddle on day 7. After day 8's lesson she's a top dog, and the line is "anywhere from Office dog to Top dog". Before her shift it's "anywhere from Office dog to Hired", and she's hired. It also allows grades that the player can rule out: on the morning of day 7 it goes up to "Hired", though no dog is hired straight after the guard's visit. README.md chooses ranges, to keep the guard's prop a secret. Is that vague an answer what you wanted?
2. **Two quick presses of Enter or Space spend a lesson.** At "Call it a day" on day 2, press either twice, 0.1 s apart. She's sent along yesterday's row on day 3, and that can't be undone. A double click and a held key are both safe.
3. **If the save is erased while the page is open, the dog goes without a word.** On day 9, clear the site's storage from another tab. The open tab shows a new puppy at once. With a damaged save, it would have kept its dog and said so.
4. **On a small phone, two things get covered.** At 360 by 640, the picture hides "Knock, knock. Surprise inspection!" until you scroll. At 390 by 800 with storage full, "Your changes couldn't be saved on this device" lies over "Give a treat" and "No treat" until it's dismissed.
5. **The line can be wrong in an edited save,** as README.md warns. On day 2, edit her trust to 100 for mold and 10 for the rest. She'd be top dog, and the line still says "Office dog".
