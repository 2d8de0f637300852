# What the Beagle Learned

This is a game about getting the right answers for the wrong reasons. You train a beagle to find moldy bananas, but she credits each treat to everything that she noticed, such as blue tape. You have nine lessons in which to find her shortcuts and untangle them before her first real shift.

It's a web page, written in Stet. To start it, run this with node 22.15 or later, and open http://127.0.0.1:8080.

    stet run --watch

## How to play

Each morning you pack a row of six crates, with the controls under them or by clicking a crate, and send her in. When she sits, you choose whether she gets a treat. Your aim is a dog who sits for mold and nothing else. So dress up the mold with things that she likes, and put those on fresh fruit too, where they earn her nothing.

### A first lesson

Your puppy is chosen at random, and this goes the same way with any of them.

1. Click "Clear the row".
2. Set crate 6 to "Rotten, 2 spoons", and turn on all four props under it. Its forecast says "Will sit".
3. Click "Send her in". She walks past five crates, and sits at the sixth with a wag of 110.
4. Click "Give a treat". The page says "6 of 6 right.", and she looks like a genius.
5. Click "Call it a day". An inspector knocks, and asks which misleading cue she trusts most. Pick any.
6. Watch her search his crates. She misses both moldy ones, and he says "Caught!" and names her shortcut. She trusts it by 68, and mold by only 18.

## The rules

### How she thinks

She has six *cues*: mold, blue tape, your sandwich, a puddle, a red sticker and the last place in the row. All but mold are *shortcuts*, and the four that you can put on a crate are *props*. She trusts each cue by 10 to 100. She arrives with a secret habit, which is a shortcut that she trusts by 60, and she trusts each other cue by 10.

Her *wag* at a crate is the total of her trust in the cues there, and at 60 she sits. A speck of mold counts two thirds, and sealed mold has no smell. Each crate that she searches counts as one find, miss, false alarm or correct pass, by what's really in it. So a sit at sealed mold is a find.

### Lessons and the night guard

Each day you have four spoons of mold and five props, and a change that needs more is refused. At a sit, she waits for your answer. A treat adds 8 to every cue at the crate, and no treat takes 12 from each, whatever is inside. Walking on teaches her nothing.

Before days 4 and 7, the night guard feeds her biscuits, which add 56 to one prop. He doesn't say which. Her habit and his two props all differ.

### Inspections

An inspector calls on day 1 and, depending on the puppy, on one of days 4 to 6 and on day 7 or 8. He asks you to name her favorite shortcut, and then tests the one that she really trusts most. If several are tied, he tests the one that's listed first, and a guess of any of them is right.

In his row, the tested cue is only on fresh fruit, no other prop is out, and there's mold to find, none of it sealed. Some crate has to come last, so the last is always bare fresh fruit. He reports her trust in the tested cue and in mold. A right guess also earns his clipboard, with all six figures.

### Her shift

After the ninth lesson she searches 18 crates, on three pallets. Seven are moldy and none is sealed, and puppies differ only in each pallet's order. A miss and a false alarm are each one mistake. With no mistakes she's top dog, with up to two she's hired, with up to five she's on probation, and with more she's an office dog. A hired dog can have missed specks, but never a rotten crate.

## What the page tells you

### The notebook

Until she's graded, "What she trusts" shows the range that each trust lies in. A bar is solid up to the bottom of its range, and striped from there to the top. The notebook is kept up crate by crate, by these rules alone. It never goes back over earlier wags, and knows nothing of how puppies arrive.

- Every cue starts at 10–100, and no range goes beyond that.
- A wag, in any row, narrows each cue there to the lowest and highest trust that could give it, with every cue there inside its range. So a cue alone on a crate is measured.
- Your answer to a sit moves both ends for those cues, up 8 or down 12.
- The guard raises the top of all four props by 56.
- When an inspection's row ends, each shortcut's top is capped at the trust that he reports for the tested cue. His clipboard pins down all six.
- In an edited save, a wag that can't fit sends that crate's cues back to 10–100. So does a cap, for a range that it would empty.

### Is she ready?

Until her shift begins, a line in the notebook says how she'd be graded on it, as in "If her shift were now: Hired". It's kept up crate by crate, and doesn't allow for the row that you're laying out, or for a visit from the guard that's still to come. It has room to wrap once, so the bars move only when it goes.

It goes by the notebook's ranges alone, since her real grade could tell you which prop the guard used. If they allow more than one grade, it names the worst and the best, as in "On probation or Hired". With grades between them, it reads as it does on her first morning: "anywhere from Office dog to Top dog". Measuring her cues settles it.

### The forecast

While you lay out a lesson, each crate shows the range of her wag there. It says "Will sit" if that's all 60 or more, "Will walk on" if it's all under 60, and otherwise "Might sit". It supposes a treat for each find and none for a false alarm. After "Will sit", later crates use that crate's cues as the answer would move them, and after "Might sit" those ranges cover both moved and unmoved. It never changes the notebook.

### The advice

Day 2 says how to get her to sit at a rotten crate, going by the bottoms of the notebook's ranges. If the inspector exposed a prop, it says to keep that on the mold, or to add more props if it wouldn't be enough. If he exposed the last place, it says to pile props on mold elsewhere, or to put the mold in the last crate, with props, if they wouldn't be enough. Unlike the forecast, it doesn't allow for what she learns earlier in your row.

If she has walked past mold, you're told to add a cue only when the notebook shows that one would do. Otherwise you're told of the crate that always works: a rotten last one, with all four props. If she never sat, you're told to pile up cues, and a dog who trusts nothing needs all six.

### The logbook and the chart

The logbook has every finished row. It marks each sit in a lesson with its treat or lack of one, and gives each inspection its day and tested cue.

At the end, a chart shows what she was really thinking, with a label on each line. Lines that run together are drawn side by side, which moves them by one point of trust for two, and by up to five for all six. The bars beside the chart are exact.

## How the page behaves

### Saving

The game is saved in the browser, and tabs share it. If a tab has missed another's moves, a move there only brings it up to date. Starting over asks first, but if the save is erased you get a new puppy without being asked.

A save is checked whenever it's read. It's *unreadable* if it can't be decoded, or if it breaks a claim, as with a day that's off the timetable, a phase that doesn't follow from the logbook or a wag that contradicts a sit. The game isn't replayed, so any other edit, such as to her trust between lessons, is played as it stands. The notebook is worked out from the logbook and the row that's under way, so an edit to those changes it too.

An unreadable save is never replaced without your being told. Its text then goes under the key `course.unread`, which the page never reads or offers as a file.

- **If it's unreadable when the page opens,** a notice says "Your saved game couldn't be read, so here is a new puppy." That's in sight, covers no control and is announced to a screen reader. The notice and the old save stay, through reloads too, until a new puppy or the first move that isn't refused.
- **If it goes bad while the page is open,** that tab keeps its dog. Its next move replaces the save, and a toast that stays until it's dismissed says "Your saved game couldn't be read, so this one has taken its place."
- **If a save can't be written,** "Your changes couldn't be saved on this device." is announced, and hangs on the picture's wall until it's dismissed or a save works. Once the wall has scrolled away, it stays at the top of the window. A control can be scrolled under it, as under the picture, but never Tabbed under it.

### The keyboard

Each morning, the prompt's heading takes the focus, whether the morning comes by play, a reload, a new puppy or another tab. So a screen reader reads it, Space scrolls, and no key sends her in or changes the row until you've gone to that control. "Send her in" is two presses of Tab away.

When she sits or finishes a row, the prompt's main button takes the focus, unless the keyboard put it on a control outside the prompt. Then it stays there, and Tab still reaches the prompt's buttons. A click or a tap on Mute or Hurry doesn't hold the focus, even if you had tabbed there. A dialog gives the focus back as it found it, however you close it, unless it brings a new puppy.

### Small windows, large text and forced colors

These hold in windows of 360 by 640 and up.

- At font sizes 16 to 24, every control and forecast can be scrolled wholly into sight, and the control with the focus is uncovered.
- The prompt is pinned to the bottom of the window, and on a phone the picture is pinned to the top, as long as that leaves 100 pixels for the crates' cards. Where it doesn't, the picture scrolls with the page, and if that isn't enough, so does the prompt.
- With ordinary text, each new prompt's heading and buttons are in sight. If you've scrolled past the prompt, the page scrolls back to it, even after a reload or while you're reading the logbook.

With forced colors on, the bars, the line at 60, today's mark and the chart's labels take the color of text. Past days get a ring, and the logbook names each crate's outcome.

## Known limits

- With one spoon left, the arrow keys stick at "Speck", though End reaches "Sealed".
- A wide font at size 24 can overflow a small phone sideways.
- A toast can lie over the notice of a failed save for five seconds.
- Stet's pages are experimental, and this one has only been tried in Chromium. Nobody has tried a real phone, a screen reader or Windows' own high contrast, or listened to the sounds.

## What's proved

`stet prove` proves these for every puppy and every sequence of moves, though not always once a save has been edited. All but the last two are about the game's rules, and not the page.

- **She never reads the answer.** She goes only by her trust in the cues that are there, and treats sealed mold exactly as she does fresh fruit.
- **She arrives, wags, sits and learns by the figures above.** She waits at a sit in a lesson, and only your answers and the guard change her trust.
- **Inspections test the shortcut that she trusts most,** with the row and the guesses as described. She has a false alarm there just when she trusts it by 60 or more.
- **Every crate searched has exactly one outcome,** which is never rewritten. A sit is answered only once, and a finished row goes into the logbook once, whole, and never changes.
- **Only sending her in ends a morning,** and she searches the row that you laid out. A change to it alters only what you asked, and is refused only for want of supplies.
- **The course keeps its timetable,** with no row skipped or repeated. Her shift has the crates described, and her grade counts just those, with the limits above.
- **The game can't get stuck or go on forever.** A move that doesn't take it on changes nothing but the row that you're laying out.
- **She can't be trained into a corner.** On any morning, you can pack a rotten crate that she sits for. The right trusts get every unsealed crate right, though you may lack the days to teach them.
- **The notebook is never wrong.** Its rules have the figures above, and a wag narrows as far as that one sum allows. That each rule is used just when it should be is only tested.
- **The line about her shift is never wrong,** and some trusts within the ranges would get its worst grade, and some its best. It may stay a range even when you could work out her grade.
- **The forecast comes true,** if you answer as it supposes. That it's no wider than its rules say is only tested.
- **She sits for the crate that day 2's advice stands for,** and it's within the day's supplies. A crate is judged one cue short only if one more would make her sit. The advice's words, and that its first choice is kept wherever it works, are only tested.
- **No secret is given away.** Two games that are alike in what you've done, seen and been told get the same notebook, line and forecasts, and the same advice on day 2 and after each lesson.
- **No move crashes the game,** even in an edited save. Nor does making a puppy, or working out the notebook, its grades, a forecast, the prompt's words, her past trusts or where she walks.
- **Pinning leaves 100 pixels clear,** given the sizes. Measuring them is only tested.
- **Starting over replaces your dog only after you've said yes.** That nothing else saves over your game is only tested.

## What's only tested

`stet test --scripts` runs the tests, and needs Chromium.

- A trainer who can see her trust can make a top dog of all 36 combinations of habit and guard's props, which always differ.
- She's perfect on the row that she comes with, but repeating it never gets her hired. Nor is she hired while she'd sit for a shortcut or miss a rotten crate.
- The chart has the minds that she really had, the advice after a lesson is true, and a wag leaves just the ranges that trying every trust would.
- The page shows the right words and figures, its buttons make the right moves, and she walks on to each crate. The first lesson above is played with each habit. A few pixels of the artwork are tested, and the rest was checked by eye.
- Saving, the keyboard, small windows, large text and forced colors work as described, in a sample of windows and prompts. Games saved by the first release, or before there was a notebook, still open.
- A changing forecast moves no control, and the chart keeps its lines and labels apart.
- Each move has the right sound, and there's silence while muted or before the first click.

## The code

The page is in site/src, and starts at app.stet. The game is in rules/, which has no vars or views. Begin there with course.stet, and find the longer proofs in rules/proofs/. What the page says is in words/, its markup in views/ and its drawing in scene/. Storage and tabs are in saving/, and pinning and scrolling in sight/.

Saved games fix two names: the *diary* is the logbook, and a *mishap* is the guard's visit. The tests share what's in helpers/, and the scripts in test/ drive Chromium with settings that a page test can't choose.

The page uses Stet's look, icons, dialog, toasts, notices, tooltips and data table. It leaves out extra/sortable, since crates are repacked where they stand, and widgets/shortcuts, since Enter presses the main button. The notice of an unreadable save isn't a toast, since it has to go at the first move, and mustn't cover a control.
