# Reviews

## 2027-01-08, at 65868ac

I found no bug in the game's rules, its figures or its saving.

### What I tried

All of it was on the built page, in Chromium.

- 24 whole games with random puppies, rows, answers, guesses and reloads, against a separate model of the README's rules. Every wag, outcome, range, forecast, tested cue and grade agreed. The line about her shift always allowed her real grade.
- The ticket's game with Mabel, to its ending.
- Double clicks and taps, held keys, refused layouts, and dialogs that are open when she sits.
- Two tabs that answer the same sit, and another game saved under an open tab.
- Saves that are cut short, empty, edited or erased, and storage that's full or blocked.
- The prompt in ten sizes of phone and tablet, and the line's longest wordings at widths from 280 to 1920.

### For the owner to decide

None of these breaks SPEC.md or README.md. The first matters most.

1. **The line can leave "Is she ready?" unanswered, right up to her shift.** Play the ticket's game, but guess the puddle on day 7. After day 8's lesson she's a top dog, and the line is "anywhere from Office dog to Top dog". Before her shift it's "anywhere from Office dog to Hired", and she's hired. It also allows grades that the player can rule out: on the morning of day 7 it goes up to "Hired", though no dog is hired straight after the guard's visit. README.md chooses ranges, to keep the guard's prop a secret. Is that vague an answer what you wanted?
2. **Two quick presses of Enter or Space spend a lesson.** At "Call it a day" on day 2, press either twice, 0.1 s apart. She's sent along yesterday's row on day 3, and that can't be undone. A double click and a held key are both safe.
3. **If the save is erased while the page is open, the dog goes without a word.** On day 9, clear the site's storage from another tab. The open tab shows a new puppy at once. With a damaged save, it would have kept its dog and said so.
4. **On a small phone, two things get covered.** At 360 by 640, the picture hides "Knock, knock. Surprise inspection!" until you scroll. At 390 by 800 with storage full, "Your changes couldn't be saved on this device" lies over "Give a treat" and "No treat" until it's dismissed.
5. **The line can be wrong in an edited save,** as README.md warns. On day 2, edit her trust to 100 for mold and 10 for the rest. She'd be top dog, and the line still says "Office dog".

## 2027-01-08, at 043bed0

I looked where the review above didn't, and found one small bug, in the layout. I found none in the rules, the figures or the saving. The code hasn't changed since that review, so its five questions stand.

### What I tried

All of it was on the built page, in Chromium, with phones emulated.

- 364 saves made by three earlier builds (4397df3, 61fb9cb and b2867e3), from every stop in nine games. Each opened with the same headline and wags, and those from b2867e3 with the same ranges and forecasts.
- 4,500 random clicks, taps, keys, resizes and reloads, through 18 endings, a third of them in two tabs. Nothing crashed, and no finished row changed.
- Going back to the page, or waking a frozen tab, after another tab had played on. Restarting the browser.
- Full storage that's then freed, a damaged save in full storage, two damaged saves in turn, and damaged settings. Both damaged saves were kept.
- Larger text in nine sizes of window, dark mode, high contrast, and clicks on each crate at four sizes and pixel densities.
- The five sounds, by measuring their output. Each plays, though still nobody has listened.
- Three minutes idle at the ending, and moves on a processor slowed six times. Each took under half a second.

### The bug

**With large text on a small phone, the crates' controls can't be reached.** Set the browser's default font size to 24, as `--blink-settings=defaultFontSize=24` does. Open a new game with Mabel, seed 0, at 360 by 640, and scroll down to pack the crates.

- **The right answer:** the crates' cards come into sight, as they do at size 16. SPEC.md has you lay out the crates, and README.md says that you do it with the controls under them.
- **What it did:** the picture stays at the top, the prompt stays at the bottom, and together they fill the window. None of the 30 controls or six forecasts shows at any scroll position, by swiping or by Tab. So on day 1 you can't see to place a prop or seal a crate. You can still tap a crate in the picture, clear the row and send her in.
- **Nearby:** the cards get a slit 24 pixels high on day 4, and one of 19 on day 1 at 375 by 667. At 390 by 800 they can be scrolled to, but Tab leaves 27 of the 30 controls covered while they have the focus. At sizes 16 and 20, all could be scrolled to in every window.

### For the owner to decide

None of these breaks SPEC.md or README.md. The first matters most.

1. **Pressing Space to scroll spends a lesson.** On the morning of day 3, at 1280 by 800, the notebook's bars are below the window. Press Space to scroll to them. "Send her in" has taken the focus, so she's sent along yesterday's row, and that can't be undone.
2. **High contrast hides the notebook's bars.** With forced colors on, the bars and their line at 60 are gone, though the figures stay. The calendar no longer marks today, and the logbook no longer shows each crate's outcome, which it gives by color. On black, the closing chart's labels are hard to read.
3. **The arrow keys can't get from "Speck" to "Sealed" with the last spoon.** Clear the row, make crate 1 rotten and crate 2 a speck, and press Down in crate 3's list. It sticks at "Speck" and says "There isn't enough mold left", since "Rotten" comes between. Pressing End gets there.
4. **Day 2's advice can be untrue.** On day 1, give Mabel no treats. Day 2 says "Keep her shortcut on the mold for now, so that she sits there". She now trusts blue tape by 36, so she walks past a rotten crate that has it, with a wag of 46. The forecast does say "Will walk on".
