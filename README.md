# Ripples in the Glasses

A deduction puzzle in a web page. Something large walked through the house last night, and each water glass recorded only whether a footstep was stronger than the one before, fainter or equal. Parts of the strips are missing. Trace the walk, and watch it replay to find out who it was.

    stet run     # serves it at http://127.0.0.1:8080
    stet test    # needs Node 22.15 or later, and Chromium
    stet prove

It's written in Stet, whose pages are experimental, and it has only been tried in Chromium.

## How to play

- Select a beat on the strips. The moves that agree with every glass are shaded. Press a square to number it, and press the selected number again to rub it out.
- If several squares are shaded, press **Pencil shaded** and look at the next beat, or work back from the last print. A right click pencils one square.
- A circle shows what each reading means, and pointing at a square gives its exact squared distances.
- **Hint** says where to look, or which mark is wrong. The question mark has the rules and the keys.

There are three houses, each with 9,999 nights. The address names the puzzle, so it can be shared. Marks are kept in the browser.

## The rules

The brief left some of these open, and they were decided here.

- The creature steps to any of the eight squares around it, and never revisits one. Diagonal steps are what make "equal" possible, since a straight step always changes the distance to the center of a square. The walk may cross itself between squares.
- It keeps off the furniture, and leaves a room only straight through a doorway. Walls don't affect a tremble.
- The first and last footsteps are given, as muddy prints.
- Distances are compared as exact squared whole numbers.
- A reading is erased only if the walk can still be deduced without it. *Deduced* means by the page's own tools and with no guessing: shade a beat next to a marked one, pencil in what's left, and number a square that's the only one. It never takes more than 2 pencil marks for a beat in the cottage, 3 in the townhouse or 5 in the manor.
- Shading reflects the clues and the player's marks alone. So it follows a wrong mark as readily as a right one, and a number turns red only if it visibly breaks a rule.

## What's proved

These are claims in site/src/rules, and they hold for every call that returns. A walk *fits* if it keeps the rules in `fits`, in clues.stet.

- A tremble is stronger, equal or fainter exactly as the squared distance falls, stays or rises.
- Every puzzle, before and after each erasure, has exactly one walk that fits, and deduction reaches it. The code runs the deduction for each erasure. What's proved is that no puzzle can skip that, and that deduction never rules out a walk that fits.
- A square is shaded exactly when it's free, an agreeing move reaches it from where the marks allow the footstep before, and one leads on to the next footstep if that's marked. While the player's marks are right, the true square is always shaded, and no step is called faulty.
- A hint never blames a mark that's right, and never suggests one that leaves out the true square.
- The player can't change a muddy print, or put a number on furniture or on another number, even through edited saved data.
- A board is solved exactly when its numbers make a walk that fits.

## What's only tested

- What counts as a step (`House.can_step`) and as agreeing with a strip (`Glass.agrees`). The claims take those as their definitions.
- That making up a puzzle ends, and leaves gaps in the strips. The tests try some nights in each house, and search each of those for a second walk by brute force. All 29,997 were made once, outside the tests.
- That deduction keeps to each house's limit on pencil marks.
- That there's always a hint, and that following the hints solves the puzzle.
- Everything on the page: the strips, the figures, the sentences, undo, saving and the replay. The page tests play in Chromium, and read the shading, the paws, the circles and the ripples back from the canvas.

The look of the furniture and the creatures was checked by eye, as was the exact numeral on each paw and pencil mark. The sound runs in the tests, but nobody has listened to it, and nobody has tried a screen reader.

## The code

| In site/src | What it has |
|-|-|
| rules/ | The house, the clues, the board, shading, deduction, hints and the generator, with no vars or views |
| picture/ | Drawing on the canvas, from a plain `Scene` |
| game, notebook, cursor, replay, sound | The page's state, and what changes it |
| app, masthead, plan, strips, panel, tools, finale, help, words | The views and their sentences |

Links and saved marks name a puzzle by its house and night, so a change to the generator or to a floor plan changes what they mean. A test pins the first nights.

The page uses Stet's look, icons, tabs, dialog, tooltips, shortcuts and extra/undo. The strips are tabs and not an extra/data_table, since what's selected is a column, and there's nothing to sort or filter. There are no toasts, because each message is about the selected beat and belongs in its panel.
