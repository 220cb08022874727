# Ripples in the Glasses

This is a deduction puzzle in a web page. Something large walked through the house last night, and the water glasses on the tables trembled at every step. You work out its walk and number the footsteps on the floor plan. Then the walk replays, and you see who it was.

Each footstep is one *beat*. On each beat, a glass records a *reading*: stronger if the footstep was nearer than the one before, fainter if it was farther, or equal. A glass's row of readings is its *strip*, and a missing reading is a *gap*.

## Running it

The page is written in Stet, whose pages are experimental. You need `stet` and Node 22.15 or later, and the tests need Chromium, the only browser that has been tried.

    stet run              # serves the page at http://127.0.0.1:8080
    stet test --scripts   # runs the tests
    stet prove            # proves the claims

## Playing it

Select a beat on the strips, and the plan shades the squares that agree with every glass, with arrows for the moves. A panel says the same in words. Press a square to number it, and press the selected number again to rub it out. When several are shaded, pencil them in and look at the next beat, or work back from the end. Your numbers and pencil marks are your *marks*.

Try the cottage's calm night 1, at http://127.0.0.1:8080/?house=cottage&night=1. The walk starts at the muddy print on B5.

1. Beat 2 is selected, and only C5 is shaded. Press C5.
2. Beat 3 could be on C4 or D4. Press **Pencil shaded**, and press it again for beat 4, which could be on D4 or E4.
3. For beat 5, the panel says "Only F3 agrees with the glasses and your marks." Press F3.
4. Select beat 4, where only E4 is shaded now, and press it. That leaves D4 for beat 3.

A right click or a Shift-click pencils one square. A circle shows what each reading means, and pointing at a square gives its squared distances. **Hint** says where to look or which mark is wrong, and the question mark lists the keys.

Each of the three houses has 9,999 calm nights and 9,999 stormy ones, which are harder. The address names the puzzle, so you can share it, and the browser keeps your marks.

## The rules

SPEC.md is the owner's brief. What it left open was decided here.

### What must always hold

Your marks are *right* if every number is on its true square, and every penciled beat has its true square among its marks.

- Every puzzle has just one walk, which can be deduced with no guessing. A reading is erased only if that stays so.
- Distances are compared as exact squared whole numbers.
- Shading reflects the clues and your marks alone, so it follows a wrong mark as readily as a right one.
- Ink numbers a beat only on a square that was penciled for it, and makes no mark wrong while the marks are right. One Undo brings back every mark as it was.
- Doing only what a hint asks, one mark at a time, never makes Hint blame you or tell you more before you've finished.
- Undo and Redo change only the night that's showing, and never wipe out another tab's marks.
- A link means the same puzzle for everyone, and goes on meaning it.

### The walk and the puzzles

- The creature steps to any of the eight squares around it, and never revisits one, though its path may cross between squares. Only a diagonal step can be "equal".
- It keeps off the furniture, and leaves a room only straight through a doorway. Walls don't affect a tremble.
- The first and last footsteps are given, as muddy prints.
- A calm night is *deduced* by shading a beat beside a marked one, penciling in what's left, and numbering a square that's the only one. A beat never needs more than 2 pencil marks in the cottage, 3 in the townhouse or 5 in the manor.
- A stormy night has the plan, beats and number of glasses of the calm night with its number, but another walk. It loses every reading that it can do without, and has at least as many gaps. It opens within a second on a desktop.
- In a storm the calm steps get stuck, however much is penciled, and the limits are 4, 4 and 6. You need two *ideas*, which rub out pencil marks. Neither counts a hidden mark or says anything of a blank beat, and the shading, arrows, red numbers and tools never apply one for you.
  - *A pair.* If two beats are each penciled on the same two squares and no others, no third beat can be on either.
  - *No turning back.* A penciled beat lies between two marked beats. It can't be on a square that has just one agreeing move in and just one out, if both join it to the same square.

### Marks and tools

- A number turns red only if its step visibly breaks a rule, which makes the step *faulty*. Nothing is shaded for a muddy print's beat, or on a solved plan.
- A number *hides* the pencil marks under it until it goes, and their beats still count as penciled. Any other pencil mark is *showing*, even if there's no room to draw it.
- A square with more than nine pencil marks draws the eight nearest the selected beat, in rising order, and a count of the rest. The earlier wins a tie.
- **Pencil shaded** gives a blank beat every shaded square, and leaves a penciled beat just its shaded marks. If none is shaded, nothing changes and the panel says so. It's disabled on a numbered beat.
- **Ink** numbers every beat that had exactly one pencil mark showing before the press, and changes no other. It trusts the marks, whatever is shaded or selected, and works with the pencil up or down. If several beats are down to one square, the earliest gets it, and selecting another of them says that a mark is wrong.
- After Ink, the selection goes where it would on opening the night, and the panel counts the new numbers, which make no sound or ripple. If they complete the walk, the night is solved and there's no count.
- With nothing to ink, its button is disabled and its key, I, does nothing. Holding I down is one press.
- **Undo** and **Redo** are kept for each night, in each house and weather, wherever you go meanwhile. They end at a reload, or when another tab changes that night, even while it isn't showing. **Start over** doesn't ask first.

### Hints

- A hint gives a wrong mark first, and then whatever follows from the shading within the limit on pencil marks. Only then, and only in a storm, does it give an idea: a pair before a turn, and then the earliest beat that loses a mark, however many it has.
- A hint selects its beat. An idea's hint names the idea, the beats and squares that it rests on, and the marks to rub out. The plan picks out those squares while it shows.
- A hint that asks for pencil marks to be made or rubbed out is *under way* until they all have been, in any order. Meanwhile its words and squares stay the same. A hint that gives a number or names a mistake is never under way.
- Selecting another beat hides a hint that's under way, until Hint brings it back. A refusal, as for a press on the furniture, covers it only while the refusal lasts.
- A hint ends when it's carried out, or when the marks change in any other way. That includes taking back one of its marks, and any Undo, Redo or move in another tab, even one that does as it asked. Opening another night or reloading ends it too.

### Addresses

- An address names a house and a night, and a stormy one adds `&weather=storm`. With no weather, or `weather=calm`, the night is calm.
- An address with none of the three leads to the puzzle played last, or else to the first. In any other, a part that's absent or isn't understood becomes the cottage, night 1 or calm. An address is rewritten only if it lacks a house or a night, or has a part that isn't understood.
- The panel names each part that wasn't understood, even an empty one, until your next action. Pointing at a square isn't one. It calls the night stormy if it is, and calm if the weather wasn't understood.
- The weather's switch opens this house's first unsolved night in the other weather. The house buttons, the night arrows and Next night keep the weather.

### Saving

- Tabs share their marks. Each weather has its own marks and solved nights, under its own key, so that an older page can't mix them up. A save that names no weather is calm.
- A night that has ever been solved has a paw beside its name, and counts once on its house's button while its weather is showing. The plan, the tools and the ending follow the marks that are there now.
- Saved marks that don't belong on the board are dropped one square at a time, and a beat with none left is blank. Damage to part of the saved text loses only that part, as long as it's still JSON with a list of nights.

### The screen

- The whole plan, the strips, the tools and the weather's switch are in view together, with squares at least 30 pixels wide, at 1366 by 650, 844 by 390 and 390 by 664. On a phone, you may have to scroll to the panel's readings or the end of a long hint.
- The opening sentences give way in a window under 768 pixels high, and the strips scroll sideways only if the beats don't fit. On a solved plan, a word about the link takes the readings' place while it lasts.
- At those three sizes no tooltip covers a tool. A tooltip never takes a click, since the mouse goes through it.
- On the strips, the arrow keys go from the selected beat, and only that beat is framed.
- A screen reader is told where a square's doorway leads, how each beat is marked and on which squares, hidden ones too, and the night's weather and whether it has been solved.
- With forced colors, every beat is drawn in the system's. A blank beat's number is bare, a penciled one has a dashed ring, and a numbered one is on a disc, or on a square if its step is faulty. A contradicted reading is inverted.
- In a storm it rains around the house. Nothing flashes, no mark gets harder to read, and the rain keeps still if you ask for less motion.

## Limits

- If a weather's saved text isn't JSON, its marks and solved nights are lost, and the page doesn't say so.
- If two tabs save at the same instant, one of the moves can be lost, even on different nights.
- If a tab is asleep while another makes a move and takes it back, its Undo lasts, since it goes by the saved marks.
- On a slow device, a stormy night can take over a second to open.
- In a smaller window than those above, such as 375 by 553, you may have to scroll to the tools and a hint.
- The letter keys don't work on a layout for another alphabet, such as Russian. The buttons do all that they do.
- If the browser's graphics restart, the plan is blank until the mouse moves over it.

## What's proved

The proofs are about site/src/rules and notebook.stet, and hold for every call that returns. What the page does with their answers is only tested.

- **The walk.** A step is allowed exactly when the rules above allow it, and a glass reads stronger, equal or fainter exactly as the squared distance falls, stays or rises. A board is solved exactly when its numbers make a walk that fits all the clues, and a full board that isn't solved has a faulty step.
- **The puzzles.** Each has its house's number of beats and glasses, starts at the front door, and has just its two prints. No glass stands where the creature could step. Exactly one walk fits it, and can be deduced within the limit on pencil marks, as reasoning.stet defines that. An erasure takes out one reading, and is refused only if the deduction needs it.
- **Stormy nights.** One can't be deduced without an idea, and has another walk than the calm night. It has at least 9 gaps in the cottage, 25 in the townhouse and 69 in the manor.
- **Shading and faults.** A square is shaded exactly when it has no furniture or other beat's number, an agreeing move reaches it from where the marks allow the footstep before, and one leads on to the next beat if that's marked. The arrows are exactly the agreeing moves between shaded squares and the marks on either side. A step is faulty exactly when both ends are numbered and it's illegal or goes against a reading, and just those readings are contradicted.
- **The tools.** The pencil changes one beat alone. Pencil shaded and Ink leave just the marks that the rules above say, and a crowded square is given just the marks to draw that they say.
- **Hints.** A puzzle has a hint until it's solved, whatever has been marked, and it's chosen in the order above. An idea is found exactly when one applies. A hint never blames a right mark or rules out the true square, and a mark that it suggests is news and can be made. It asks to rub out just the showing marks that are ruled out. After a change to the marks, some of it is left to do exactly when only marks that it asked for have changed, and not all of them.
- **Right marks stay right.** While they are, the true square is shaded, the true steps to and from a marked beat have arrows, no step is faulty, and no beat's pencil marks are all hidden. Pencil shaded, Ink, an idea and a finished hint all leave them right.
- **Saved marks.** No mark changes a print or lands on furniture, and no two numbers share a square, even in an edited save. Restoring marks keeps all that belong on the board, and makes none up. Neither that nor working out the shading, the arrows, Ink or a hint ever panics.
- **Solved nights.** In one tab's memory, a night counts exactly once from when it's saved as solved, and saving it changes no other night.

Some of this is checked on every call. The generator tries walks and erasures until they pass its checks, and what's proved is that the checks are right and no puzzle skips them. A house checks that each doorway's squares share a side, and the rules check that a beat or a glass is in range.

## What's only tested

- **Making puzzles.** It's only tested that this ends, that it uses the right floor plan, that a calm night has exactly 9, 25 or 69 gaps, and that a stormy one isn't solved by Pencil shaded on beats with no marked neighbor. Some nights are searched for a second walk by brute force.
- **Links.** The tests pin 16 puzzles in each house and weather, and compare two of each with what the browser makes. slow/every_night.stet pins all 59,994.
- **Speed.** slow/opening_time.mjs times the stormy nights that take the most tries. The slowest, the manor's 498, opens in 0.4 to 0.7 seconds on a desktop.
- **Everything on the page.** That covers the buttons and keys, the sentences, how long a hint lasts, Undo, the address, saving, two tabs, the layout and the replay. The tests play in Chromium and read the canvas back. The scripts in test/ check its numerals, high contrast and the rain.

The furniture, the creatures, the storm and the help's pictures were checked only by eye. Nobody has listened to the sound, tried a screen reader or Windows' own high contrast, or timed a phone.

## The code

| In site/src | What it has |
|-|-|
| rules/ | The puzzle's rules and their claims, with no vars or views |
| picture/ | Drawing on the canvas, from a plain `Scene` |
| address, game, selection, cursor | Which puzzle is open, its board, and the beat and square in hand |
| marking, hinting, history, notebook | What the tools do, Undo and Redo, and what's saved |
| message, words | Which message the panel shows and when it ends, and the sentences |
| replay, sound | The ripples, the replay and the footsteps' sound |
| app, masthead, plan, strips, panel, tools, finale, help, storm | The views |

Tests are filed by subject, mostly beside the file of the same name. The pencil, Ink, the houses, the layout and the tooltips have test files of their own, and player.tests has the page tests' helpers.

A change to the generator or to a floor plan changes what links and saved marks mean. The tests don't run slow/every_night.stet, so run it after any change in rules/, as its first lines say.

The page uses Stet's look, icons, tabs, dialog, tooltips, shortcuts and extra/undo. The strips are tabs and not an extra/data_table, since what's selected is a column, and there's nothing to sort or filter. There are no toasts, because each message is about the selected beat and belongs in its panel.
