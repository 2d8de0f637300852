# What the Beagle Learned

Train a beagle to find moldy bananas, and discover which accidental clue she has been following all along. It's a web page that draws on a 2D canvas, written in Stet. Stet's pages are experimental, and this one has only been tried in Chromium.

    stet run --watch    # serves it at http://127.0.0.1:8080
    stet test           # the page tests need Chromium
    stet prove

## How to play

You have nine lessons before her first shift. Each day, pack six crates from four spoons of mold and five props, using the controls under them or by clicking a crate. Send her in, and when she sits, choose whether she gets a treat.

- She trusts each of six cues by 10 to 100: mold, blue tape, your sandwich, a puddle, a red sticker and the last place in the row.
- Her *wag* at a crate is the total for the cues that are there, and at 60 she sits. A speck of mold counts two thirds, and sealed mold has no smell.
- A treat adds 8 to every cue on the crate. A sit with no treat takes 12 from each. Walking on teaches her nothing.

She arrives with a secret habit, and the night guard gives her two more. An inspector calls three times, asks you to name her favorite shortcut, and tests it. On her shift she searches 18 crates. With no mistakes she's top dog, with up to two she's hired, and with up to five she's on probation. Then a chart shows what she was really thinking.

The game is saved in the browser, and tabs share it.

## What's proved

These are claims in site/src/rules.

- **She never reads the answer.** Whether she sits is decided from her trust and a crate's clues: its smell, its props and whether it's last. She treats sealed mold exactly as she does fresh fruit, and her trust in a cue that isn't there makes no difference.
- **Inspections test the misleading cue that she trusts most.** Throughout one, no other shortcut is trusted more than the tested cue. That cue is in the row, and only on fresh fruit. There's mold to find, and no other prop is out.
- **Every crate searched is exactly one find, miss, false alarm or correct pass.** Each crate that she reaches has one visit, judged by what's really in it, and the four counts add up to the visits. A finished row goes into the logbook once, with all six.
- **A treat credits every cue present,** up to 100, and no other. Her mind changes only when a sit in a lesson is answered, or overnight.
- **She can't be trained into a corner.** Whatever she has learned, she'll sit for a rotten crate that has every cue. And some state of mind gets every unsealed crate right.
- **A lesson's layout never uses more than the day's supplies.**

## What's only tested

- The wag's arithmetic, that withholding a treat weakens the right cues, and what the guard teaches.
- The timetable, the shift's total and the grades.
- That the game can be won. A trainer who can see her trust gets a perfect shift from five puppies, one with each habit. Repeating the first day's row never gets her hired.
- What the page shows: the words, figures, logbook, bars and chart, and a few pixels of the props, fruit, lids, meters and thought bubble. Also reloads, two tabs, double clicks, full storage, a damaged save and a phone's width.

The rest of the artwork was checked by eye. Which sound goes with which move is tested, but nobody has listened to them.

## Decisions

- If shortcuts are tied, the inspector tests the one that's listed first, and a guess of any of them is right.
- Some crate has to come last, so that cue is in every inspection, on a bare crate of fresh fruit.
- The first inspection is always on day 1. The other two vary with the puppy.

## The code

In site/src, rules/ is the game, with no vars or views. words/ has what the page says, scene/ has the drawing and her movement, and views/ has the markup. game.stet joins them and saves.

It uses Stet's look, icons, dialog, toasts, tooltips and data table. It leaves out extra/sortable, since the six places are fixed and are repacked where they stand. It leaves out widgets/shortcuts, since the main button takes the focus and Enter presses it.
