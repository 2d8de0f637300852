# What the Beagle Learned

Train a beagle to find moldy bananas, and discover which accidental clue she has been following all along. It's a web page that draws on a 2D canvas, written in Stet. Stet's pages are experimental, and this one has only been tried in Chromium.

    stet run --watch    # serves it at http://127.0.0.1:8080
    stet test --scripts # the page tests and the scripts in test/ need Chromium
    stet prove

## How to play

You have nine lessons before her first shift. Each day, pack six crates from four spoons of mold and five props, using the controls under them or by clicking a crate. Send her in, and when she sits, choose whether she gets a treat.

- She trusts each of six cues by 10 to 100: mold, blue tape, your sandwich, a puddle, a red sticker and the last place in the row.
- Her *wag* at a crate is the total for the cues that are there, and at 60 she sits. A speck of mold counts two thirds, and sealed mold has no smell.
- A treat adds 8 to every cue on the crate. A sit with no treat takes 12 from each. Walking on teaches her nothing.

She arrives with a secret habit, and the night guard gives her two more. An inspector calls three times, asks you to name her favorite shortcut, and tests it. On her shift she searches 18 crates. With no mistakes she's top dog, with up to two she's hired, and with up to five she's on probation. Then a chart shows what she was really thinking.

The game is saved in the browser, and tabs share it. If a tab has missed another's moves, a move there only brings it up to date.

### The notebook

Until she's graded, "What she trusts" shows the range that each trust lies in. It's kept up crate by crate, by these rules alone. It never goes back over earlier wags, and knows nothing of how puppies arrive.

- Every cue starts at 10–100.
- A wag, in any row, narrows each cue there to the lowest and highest trust that could give it, with every cue there inside its range. So a cue alone on a crate is measured.
- Your answer to a sit moves both ends for those cues, up 8 or down 12, within 10 to 100.
- The guard raises the top of all four props by 56, up to 100.
- When an inspection's row ends, each shortcut's top is capped at the trust that he reports for the tested cue. If your guess was right, ties included, he shows you his clipboard, which pins down all six.
- In an edited save, a wag that can't fit sends that crate's cues back to 10–100. So does a cap, for a range that it would empty.

### Is she ready?

From her first morning until her shift begins, a line under "What she trusts" says how she'd be graded on its 18 crates, as in "If her shift were now: Hired". It's kept up crate by crate, and doesn't allow for the row that you're laying out, or for a visit from the guard that's still to come.

It goes by the notebook's ranges alone. If all the trusts that they allow would get the same grade, it names that grade. Otherwise it names the worst and the best that they allow, as in "On probation or Hired", or "anywhere from Office dog to Top dog" if there are grades between. Measuring her cues settles it.

### The forecast

While you lay out a lesson, each crate shows the range of her wag there: "Will sit" if it's all 60 or more, "Will walk on" if it's all under 60, and otherwise "Might sit". It supposes a treat for each find and none for a false alarm. After "Will sit", later crates use that crate's cues as the answer would move them, and after "Might sit" those ranges cover both moved and unmoved. It never changes the notebook.

### The advice

Day 2 says how to get her to sit at a rotten crate, going by the bottoms of the notebook's ranges. If the inspector exposed a prop, it says to keep that on the mold, or to add more props if it wouldn't be enough. If he exposed the last place, it says to pile props on mold elsewhere, or to put the mold in the last crate, with props, if they wouldn't be enough. It doesn't allow for what she learns earlier in your row, which the forecast does.

If she has walked past mold, you're told to add a cue only when the notebook shows that one would do. Otherwise you're told of the crate that always works: a rotten last one, with all four props. If she never sat, you're told to pile up cues, and a dog who trusts nothing needs all six.

### The evidence

The logbook marks each sit in a lesson with its treat or lack of one, and gives each inspection its day and tested cue. The closing chart labels each line, and draws lines that run together side by side.

## What's proved

These hold for every puppy and every sequence of moves, but not always once a save has been edited. All but the last two are about the game's rules, and not the page. What the page shows, which move a button makes, that she walks on to each crate, and saving are only tested.

- **She never reads the answer.** Whether she sits is decided from her trust and a crate's clues: its smell, its props and whether it's last. She treats sealed mold exactly as she does fresh fruit, and her trust in a cue that isn't there makes no difference.
- **Her wag is honest.** The wag that's recorded at a crate is the total of her trust, at that moment, in the cues there, with a speck counting two thirds. She sat if it's 60 or more, and otherwise she didn't.
- **Inspections test the misleading cue that she trusts most,** whatever you guess. That cue is in the row, and only on fresh fruit. There's mold to find, none of it sealed, no other prop is out, and the last crate is bare fresh fruit. She has a false alarm in that row if, and only if, she trusts that cue by 60 or more. A guess is right if no shortcut is trusted more.
- **Every crate searched is exactly one find, miss, false alarm or correct pass.** Each crate that she reaches has one visit, judged by what's really in it, and the four counts add up to the visits. No later move rewrites a visit, except to add your answer, once. A finished row goes into the logbook once, with all six, and never changes there.
- **Every puppy arrives trusting her habit by 60,** and each other cue, mold included, by 10.
- **A treat adds 8 to every cue present, and no treat takes 12,** within 10 to 100, whatever is in the crate. No other cue moves. She waits at a sit in a lesson until it's answered.
- **Only the guard teaches her anything else.** Before days 4 and 7, he adds 56 to one prop, up to 100. Other nights, inspections and her shift change nothing.
- **The notebook is never wrong.** Each trust lies in its range, from her first morning on.
- **Each of the notebook's rules has the figures given above,** and a wag narrows its crate's ranges as far as that one sum allows. That each rule is used just when it should be, so that the notebook misses no evidence and is no vaguer than its rules make it, is only tested.
- **The forecast comes true.** If you answer as it supposes, each wag lies in its forecast, and she never walks on at "Will sit" or sits at "Will walk on". That a forecast is no wider than its rules say is only tested.
- **The line about her shift is never wrong.** If she worked her shift as she is now, she'd get a grade that the line allows.
- **That line is no vaguer than the notebook.** Some trusts within the ranges would get its worst grade, and some its best. So it names one grade whenever the ranges settle it. They may never do so, even when you could work out her grade yourself.
- **The notebook, that line and the forecast give away no secret.** They depend only on what you've done, seen and been told: your rows, answers and guesses, her wags, and the inspector's reports and clipboards. Two games that are alike in those show the same, whatever each dog really trusts, and whichever props the guard used.
- **She sits for the crate that day 2's advice stands for,** whatever she trusts within the notebook's ranges, and that crate is within the day's supplies. A crate that she walked past is judged to be one cue short only if one more would make her sit. That the advice's words say just this, and that day 2's first choice is kept wherever it works, is only tested.
- **The advice gives away no secret.** Two games that are alike in what you've done, seen and been told get the same words, on day 2 and after each lesson.
- **She can't be trained into a corner where she'll never sit.** On any morning, whatever she has learned, the day's supplies will pack a rotten crate that she sits for. And a dog with the right trusts gets every unsealed crate right, though you may not have days enough left to get her there.
- **A lesson begins only when you send her in, and searches the row that you laid out.** No other move ends a morning. A change to the layout alters only what you asked, and is refused just when it would need more than the day's supplies.
- **The course keeps its timetable,** with no row skipped or repeated: nine lessons, inspections on day 1, on one of days 4 to 6 and on day 7 or 8, and then three pallets. Her grade counts those pallets' 18 crates and no others, with the limits given above.
- **Every puppy's shift has seven moldy crates, and none is sealed,** so a good nose can be perfect. Her seed decides only the order of each pallet's crates.
- **The game can't get stuck or go on forever.** Until she's graded, there's always a move that takes the course on, and it ends after a limited number of those. Any other move changes nothing but the row that you're laying out.
- **No move crashes the game,** even in an edited save. Nor does making a puppy, or working out the notebook, the grades that it allows, a forecast, the prompt's words, her past trusts for the chart or where she walks.
- **Pinning leaves room.** Given their sizes, the picture and the prompt are pinned only if that leaves 100 pixels of the window clear. Measuring them, and scrolling to the focus, are only tested.
- **Starting over replaces your dog only after you've said yes.** That nothing else saves over your game is only tested. If the save is erased, or can't be read when the page opens, you get a new puppy without being asked.

## What's checked as it runs

A save is tested against its types' claims whenever it's read. If it can't be decoded, or has something like a day that's off the timetable, a phase that doesn't follow from the logbook or a wag that contradicts a sit, you're told, and get a new puppy. The game isn't replayed, so an edit that breaks no claim, such as to her trust between lessons, is played as it stands.

## What's only tested

- That a course can be won. A trainer who can see her trust gets a perfect shift with each of the 36 combinations of her habit and the guard's props. Repeating the first day's row never gets her hired, and nor does any shortcut that she'd still sit for, or a nose that would miss a rotten crate.
- That her habit and the guard's two props all differ, and that she's perfect on the first day's row.
- That the chart has the minds that she really had, and that the advice after a lesson is true, however she's trained.
- That a game saved by the first release can still be finished, and that one from before the notebook opens with its notebook.
- That a wag leaves just the ranges that trying every trust would.
- That a changing forecast moves no control, and a changing line about her shift no bar, in five widths of window, and that the chart keeps its lines and labels apart. What the ranges, the forecasts and that line give a screen reader is tested, but hasn't been tried with one.
- That Enter and Space change nothing on a new morning, in 20 ways that one can come.
- Who has the focus when she sits or finishes a row, from each control that Tab reaches, and after mixes of keys, clicks, taps and dialogs.
- That each prompt of one whole game is in sight when it comes, in four sizes of window, wherever the page was scrolled to.
- That everything can be reached, and the focus is uncovered, at font sizes from 16 to 24, in the windows and at the prompts that test/large_text.mjs lists.
- That you're told of a save that can't be read, and that the notice is in sight and covers no control in seven sizes of window. Its markup for screen readers is tested, but it hasn't been tried with one.
- That the notice of a failed save is in sight and covers no control, at five kinds of prompt in five windows.
- That with forced colors on, on black and on white, six screens lose no word, shape or difference that color gave them. Chromium emulates that, and it hasn't been tried in Windows' own high contrast.
- What the page shows: the words, figures, logbook, bars, bands, forecasts and chart, the ending for each grade, and a few pixels of the props, fruit, lids, meters, thought bubble, vest and confetti. Also reloads, two tabs, double clicks, full storage, damaged saves, taps on a phone, and that she stays in sight in seven sizes of window.

The rest of the artwork was checked by eye. Which sound goes with which move is tested, and so is the silence while muted or before the first click, but nobody has listened to them.

## Decisions

- If shortcuts are tied, the inspector tests the one that's listed first, and a guess of any of them is right.
- Some crate has to come last, so that cue is in every inspection, on a bare crate of fresh fruit.
- The first inspection is always on day 1. The other two vary with the puppy.
- Each morning, the prompt's heading takes the focus, whether the morning comes by play, a reload, a new puppy or another tab. So a screen reader reads it, Space scrolls, and no key sends her in or changes the row until you've gone to that control. "Send her in" is two presses of Tab away.
- Nothing that she does takes the focus from a control outside the prompt that you reached by the keyboard. It stays there when she sits and when she finishes a row, and Tab still reaches the prompt's buttons. Otherwise the main button takes the focus, also after a click or a tap on Mute or Hurry, even one that you had tabbed to. A dialog gives the focus back as it found it, however you close it, unless it brings a new puppy.
- A save that can't be read is never replaced without your being told. The page opens with "Your saved game couldn't be read, so here is a new puppy." That's in sight, covers no control and is announced to a screen reader. It stays, through reloads too, until the first move or a new puppy, and a move that's refused doesn't count. The old text then goes under the key `course.unread`, which the page never reads or offers as a file.
- If the save goes bad while the page is open, that tab keeps its dog. Its next move puts the text aside in the same way, and a toast that stays until it's dismissed says "Your saved game couldn't be read, so this one has taken its place."
- At font sizes 16 to 24, in windows of 360 by 640 and up, every control and forecast can be scrolled wholly into sight, and the control with the focus is uncovered. The prompt stays at the bottom of the window, and on a phone the picture stays at the top, as long as that leaves 100 pixels for the crates' cards. Where it doesn't, the picture scrolls with the page, and if that isn't enough, so does the prompt.
- With ordinary text, in windows of 360 by 640 and up, each new prompt's heading and buttons are in sight. If you've scrolled past the prompt, the page scrolls back to it, also after a reload, or while you're reading the logbook.
- If a save fails, "Your changes couldn't be saved on this device." is announced, and hangs on the picture's wall until it's dismissed or a save works. Once that has scrolled away it stays at the top of the window, where a control can be scrolled under it, as under the picture, but never Tabbed under it.
- An edited save that breaks no claim is played. It's your own dog.
- The notebook isn't saved. It's worked out from the logbook and the row that's under way, so an edit to a save's logbook changes it too.
- The line about her shift doesn't always name one grade. It's part of the notebook, which must give away no secret, and her real grade could tell you which prop the guard used. So it can be a range, mostly before the first inspection and after the guard. On her first morning it's "anywhere from Office dog to Top dog", since the notebook knows nothing of how puppies arrive.
- That line has room to wrap once, so the bars stay put when it changes. They move up when it goes.
- The inspector still says her trust in mold after a wrong guess. That's no secret, since his row always has a bare rotten crate.
- A sit at sealed mold is a find, so the forecast supposes a treat there.
- A bar is solid up to the bottom of its range, and striped from there to the top.
- With forced colors on, the bars, the line at 60, today's mark and the chart's labels take the color of text. Past days get a ring, and the logbook names each crate's outcome.
- To stay apart, the chart's lines move off their exact heights: by one point of trust for two together, and up to five for all six. The bars beside it are exact.
- A miss costs the same as a false alarm. A hired dog can have missed specks, but never a rotten crate.

## The code

In site/src, rules/ is the game, with no vars or views. There, notebook.stet has the rules for ranges, evidence.stet applies them to a game, forecast.stet looks ahead along a row, readiness.stet finds the grades that they allow, and lure.stet a crate that she's sure to sit for. words/ has what the page says, scene/ has the drawing and her movement, and views/ has the markup. game.stet joins them, saving/ saves, focus.stet knows whether the keyboard put the focus where it is, and sight/ pins the picture and the prompt, and does the scrolling. The scripts in test/ drive the built page in Chromium, with settings that a page test can't choose.

It uses Stet's look, icons, dialog, toasts, notices, tooltips and data table. It leaves out extra/sortable, since the six places are fixed and are repacked where they stand. It leaves out widgets/shortcuts, since after a sit or a row the main button takes the focus, and Enter presses it. The notice that comes with a new puppy isn't a toast, since it has to go at the first move, and mustn't cover a control.
