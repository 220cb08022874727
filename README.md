# Ripples in the Glasses

A deduction puzzle in a web page. Something large walked through the house last night, and each water glass recorded only whether a footstep was stronger than the one before, fainter or equal. Parts of the strips are missing. Trace the walk, and watch it replay to find out who it was.

    stet run              # serves it at http://127.0.0.1:8080
    stet test --scripts   # needs Node 22.15 or later, and Chromium
    stet prove

It's written in Stet, whose pages are experimental, and it has only been tried in Chromium.

## How to play

- Select a beat on the strips. The moves that agree with every glass are shaded. Press a square to number it, and press the selected number again to rub it out.
- If several squares are shaded, press **Pencil shaded** and look at the next beat, or work back from the last print. A right click pencils one square.
- **Ink**, or the key I, numbers every beat that's down to one pencil mark.
- A circle shows what each reading means, and pointing at a square gives its exact squared distances.
- **Hint** says where to look, or which mark is wrong. On a stormy night it can name an idea. The question mark has the rules and the keys.

There are three houses, each with 9,999 calm nights and 9,999 stormy ones, which take some thought. The switch in the header changes the weather. The address names the puzzle, so it can be shared. Marks are kept in the browser.

## The rules

The brief left some of these open, and they were decided here.

- The creature steps to any of the eight squares around it, and never revisits one. Diagonal steps are what make "equal" possible, since a straight step always changes the distance to the center of a square. The walk may cross itself between squares.
- It keeps off the furniture, and leaves a room only straight through a doorway. Walls don't affect a tremble.
- The first and last footsteps are given, as muddy prints.
- Distances are compared as exact squared whole numbers.
- A reading is erased only if the walk can still be deduced without it. *Deduced* means by the page's own tools and with no guessing: shade a beat next to a marked one, pencil in what's left, and number a square that's the only one. On a calm night it never takes more than 2 pencil marks for a beat in the cottage, 3 in the townhouse or 5 in the manor.
- Shading reflects the clues and the player's marks alone. So it follows a wrong mark as readily as a right one, and a number turns red only if it visibly breaks a rule.
- Nothing is shaded for a beat with a muddy print, or on a solved plan.
- A number hides the pencil marks under it, and they come back when it goes. Their beats still count as penciled.
- **Pencil shaded** gives a blank beat every shaded square, and leaves a penciled beat just those of its marks that are shaded. If none of them is, nothing changes and the panel says so. It's disabled on a numbered beat.
- A square with more than nine pencil marks shows the eight that are nearest the selected beat, in rising order, and a count of the rest. The earlier wins a tie.
- A night that has ever been solved counts once in its house, and has a paw beside its name. Each weather has its own marks, paws and counts, and the house buttons count the weather that's showing. What was saved before there were storms is calm. The plan, the tools and the ending follow the marks that are on the board now. Start over doesn't ask first.
- For a screen reader, a square's description says where its doorway leads, and each beat on the strips says how it's marked and on which squares, including pencil marks that a number hides. The night's name says its weather, and whether it has been solved.
- The whole plan, the strips, the tools and the weather's switch are in view together, with squares at least 30 pixels wide, at 1366 by 650, 844 by 390 and 390 by 664. The opening sentences give way in a window under 768 pixels high, and the strips scroll sideways only if the beats don't fit. On a phone, the panel's readings and the end of a long hint may have to be scrolled to. On a solved plan, a word about the link takes the readings' place while it lasts.
- On the strips, the arrow keys go from the selected beat, however it was selected, and only that beat is framed.
- With forced colors, the strips are drawn in the system's, whether a beat is selected or not. A blank beat's number is bare, a penciled one has a dashed ring, and a numbered one is on a disc, or on a square if its step is faulty. A contradicted reading is inverted.
- At the promised sizes no tooltip covers a tool. The mouse goes through a tooltip to whatever is under it, so a tooltip never takes a click.
- Saved marks that don't belong on the board are dropped, one square at a time, and the rest are kept. A beat with none left is blank. Damage to one part of the saved text loses only that part, as long as the text is still JSON with a list of nights.
- A stormy address adds `&weather=storm`. With no weather, or `weather=calm`, the night is calm.
- An address with no house, night or weather is replaced by that of the puzzle played last, in its weather, or of the first. Otherwise a house that's absent or isn't understood becomes the cottage, such a night becomes night 1, a weather that isn't understood becomes calm, and the address is replaced. The panel names each part that wasn't understood, even an empty one, until the player's next action. Pointing at a square isn't one. A good address is left as it is.
- Tabs share their marks. Another tab's change to the same night ends a hint.
- Each night, in each house and weather, keeps its own Undo and Redo while the page stays open, however the player leaves it and comes back. They end at a reload, or when another tab changes that night, even while it isn't showing. It must always hold that they change only the night that's showing, and never wipe out another tab's marks.

### A hint that's under way

- A hint that asks for pencil marks to be made or rubbed out is *under way* until they all have been, in any order. Meanwhile its words stay as they were, and so do the squares that it picks out. A hint that gives a number or points out a mistake is never under way.
- Selecting another beat hides it, until Hint brings it back and selects its beat. A refusal, as for a press on the furniture, covers it only while the refusal lasts.
- It ends when it's carried out, or when the marks change in any other way. That includes taking back one of its marks, and any Undo, Redo or move in another tab, even one that does as it asked. Opening another night or reloading ends it too.
- It must always hold that doing only what a hint asks, one mark at a time, never makes Hint blame the player or tell them more before they've finished.

### Ink

- One press numbers every penciled beat that has exactly one mark showing, on that square. It works in both weathers, whichever beat is selected, and with the pencil up or down. A mark is showing unless a number hides it, even if a crowded square has no room to draw it.
- It goes by the marks as they were before the press, so a beat that's left with one mark by the new numbers waits for the next. All other beats keep their marks, hidden ones too.
- It trusts the pencil marks, and doesn't look at the shading or the ideas. A number that breaks a step turns red, as usual.
- When several beats have their one mark on the same square, the earliest is numbered. The rest keep their marks under it and aren't counted, and selecting one of those says that a mark is wrong.
- Afterwards the selection goes where it would if the night had just been opened, and the panel says how many footsteps were inked. They make no sound or ripple. A press that completes the walk solves the night as a number by hand does, and the panel doesn't count them.
- When there's nothing to ink, the button is disabled and the key does nothing. Holding I down counts as one press.
- It must always hold that Ink numbers a beat only on a square that was penciled for it, that it makes no mark wrong while the marks are right, and that one Undo brings back every mark as it was.

### Stormy nights

- A stormy night has its house's plan, two prints, as many beats and glasses as a calm one, and at least as many gaps. Its walk differs from the calm night's of that number. It's the same for everyone, and opens within a second on a desktop. It loses every reading that the deduction can do without, so its strips are much barer.
- Two ideas rub out pencil marks. Neither counts a mark that a number hides, and neither says anything of a blank beat.
  - *A pair.* Two beats are each penciled on the same two squares, and no others. No third beat can be on either.
  - *No turning back.* A penciled beat lies between two marked beats. One of its squares has just one agreeing move in from those marks and just one out, and both join it to the same square. The beat can't be there.
- *Deduced* means by a calm night's steps and these ideas, with at most 4 pencil marks for a beat in the cottage and the townhouse, or 6 in the manor. The calm steps alone get stuck, however much is penciled. Shading, arrows, red numbers and Pencil shaded never apply an idea.
- A hint gives a wrong mark first, then whatever follows from the shading within the limit, and only then an idea: a pair before a turn, and then the earliest beat that loses a mark, however many that beat has. It selects that beat, and names the idea, the beats and squares that it rests on, and that beat's marks to rub out. While it shows, the plan picks out those squares. A calm night's hints never give an idea.
- A word about a link calls the night stormy if it is, and calm if the weather wasn't understood.
- The switch opens this house's first unsolved night in the other weather. The house buttons, the night arrows and Next night keep the weather.
- It rains around the house. Nothing flashes, no mark gets harder to read, and the rain keeps still for those who ask for less motion.

## Limits

- If a weather's saved text isn't JSON, its marks, paws and counts are lost, and the page doesn't say so.
- If two tabs save at the same instant, one of the moves can be lost, even on different nights.
- On a slow device, a stormy night can take over a second to open.
- In a window under the promised sizes, such as 375 by 553, the tools and a hint may have to be scrolled to.
- The letter keys don't work on a layout for another alphabet, such as Russian. The buttons do all that they do.
- If the browser's graphics restart, the plan is blank until the mouse moves over it.

## What's proved

The proofs are about the rules, in site/src/rules and notebook.stet, and hold for every call that returns. **What the page does with their answers is only tested:** that a button or key saves the right marks, that Undo takes them back, what's drawn, and what the panel says.

A walk *fits* if it goes from print to print by legal steps, never revisits a square, and agrees with every strip. The player's marks are *right* if every number is on its true square, and every penciled beat has its true square among its marks. So a beat that's only half penciled may not be right yet.

**The walk and the glasses**
- A step goes to one of the eight squares around, from clear floor to clear floor, within a room or through a doorway. It never leaves a room diagonally.
- A tremble is stronger, equal or fainter exactly as the squared distance falls, stays or rises. A glass records that for every footstep but the first.
- A step agrees with a strip exactly when the reading is missing or is what the glass would feel.

**The puzzles**
- Every puzzle has exactly one walk that fits, before and after each erasure.
- That walk can be deduced from the bare clues, one mark at a time. Each move picks a beat beside a marked one, and narrows it to its shaded squares. On a stormy night, a move may instead rub out what an idea rules out. reasoning.stet has the exact rule.
- This never takes more than 2 pencil marks for a beat in the cottage, 3 in the townhouse or 5 in the manor. In a storm the limits are 4, 4 and 6.
- On a stormy night, those moves can't reach the walk without an idea, however much is penciled. That it doesn't help to press Pencil shaded on a beat with no marked neighbor is only tested.
- A stormy night's walk differs from the calm night's of that number. It has at least 9 gaps in the cottage, 25 in the townhouse and 69 in the manor. That a calm night has just that many is only tested.
- An erasure takes out one reading and changes nothing else. It's refused only if the walk couldn't be deduced without that reading.
- A puzzle has its house's number of beats and glasses, starts at the front door, and has prints for just its first and last footsteps. No glass stands where the creature could step.
- The generator gets there by trying walks and erasures, and checking each one. What's proved is that no puzzle can skip the checks, and that the deduction ends, and reaches the walk exactly when those moves could.

**Shading, arrows and faults**
- A square is shaded exactly when three things hold. It has no furniture and no other beat's number. An agreeing move reaches it from somewhere that the marks allow for the footstep before. And if the next beat is marked, an agreeing move leads on to it.
- The arrows are exactly the agreeing moves between the shaded squares and the marks on either side.
- A step is faulty exactly when both of its ends are numbered, and it isn't a legal step or goes against a glass. A reading is contradicted exactly when the numbers at both ends go against it.
- A puzzle with every beat numbered is solved, or has a faulty step.
- A beat's pencil marks are called hidden exactly when every one is under a number.
- While the player's marks are right, the true square is always shaded, the true steps to and from a marked beat have arrows, no step is faulty, and no beat's pencil marks are all hidden.

**Pencil shaded**
- It gives a blank beat every shaded square, and leaves a penciled beat just its shaded marks. It does nothing if the beat is numbered or no square would be left.
- It never adds a square to a beat that's marked. While the player's marks are right, it never rubs out the true square.

**Ink**
- It numbers exactly the beats that had one pencil mark showing, each on that square. If several had the same square, only the earliest is numbered.
- Every other beat keeps its marks. Something changes whenever a beat had just one mark showing.
- It numbers a beat only on a square that was penciled for it. While the player's marks are right, it never makes one wrong.

**The ideas**
- An idea is found exactly when a pair or a turn rules out a pencil mark that no number hides. A pair comes before a turn, and then the earliest beat that loses a mark.
- The marks that are listed to rub out are exactly those that the idea rules out on that beat.
- While the player's marks are right, no idea rules out the true square.

**Hints**
- A puzzle has a hint until it's solved, whatever has been marked and in whatever order, and has none after that.
- The hint is the earliest wrong mark if there is one. Otherwise it's a mark that follows from the shading, within the limit on pencil marks. Only if there's neither, and only on a stormy night, is it the first idea.
- A hint never blames a mark that's right, and never rules out the true square.
- A mark that it suggests can always be made, and is news: a number, a beat's first pencil marks, or fewer of them than are showing.
- The pencil marks that it asks for are all of a blank beat's squares, or else exactly the marks showing that the shading or the idea rules out. If the player's marks were right, they're right again once all of that is done.
- After a change to the marks, some of a hint is left to do exactly when only marks that it asked for have changed, and not all of them. What's left is the rest.
- Putting a hint into words is only tested. So is that the page keeps a hint while some of it is left, and ends it on Undo, another tab's move or another night.

**The board**
- The player can't change a muddy print, or put a number on furniture or on another number. A penciled beat has at least one square, and they're all different and all on the floor. That holds even through edited saved data.
- Marking one beat changes no other. The pencil adds or takes away just the one square, except on a numbered beat, where the pencil mark replaces the number.
- Restoring a board's own marks gives them all back. Restoring damaged ones makes none up, and keeps all that belong on the board.
- A square with no number shows all its pencil marks if there are nine or fewer. Otherwise it shows the eight nearest the selected beat, with the earlier winning a tie, and a count of the rest. They're in rising order, and the selected beat's own is never left out.
- A board is solved exactly when its numbers make a walk that fits.
- Restoring a board, and working out its shading, its arrows, Ink or a hint, never panics, whatever the marks are.

**Solved nights**
- Saving a night as solved makes it count. No save makes another night count, stops one from counting, or removes another night's marks.
- A house's count in each weather is of exactly the nights that count, each once.
- This is about one tab's notebook, in memory. It's only tested that the page saves each move in the right weather and as solved or not, that it finds a night's latest marks again, and that all this outlasts reloads and other tabs.

## What's checked as it runs

- That a doorway's two squares share a side, when a house is built. The proof about diagonal steps relies on it.
- That a puzzle's walk can be deduced, and that a stormy night needs an idea, has its gaps and has a walk of its own, as it's made up. The proofs above say that none can skip those checks.
- That a beat or a glass which the page asks about is in range.

## What's only tested

- That making up a puzzle ends, uses its house's floor plan and leaves its share of gaps in the strips. The tests try some nights in each house, and search some for a second walk by brute force.
- That a link goes on meaning the same puzzle. The tests pin 16 nights in each house and weather, and check that the browser makes the same strips as native code does for two of them. slow/every_night.stet makes all 59,994 and pins them too. It takes a few minutes, so it isn't part of `stet test`.
- That a stormy night opens within a second. slow/opening_time.mjs times each house's night that takes the most tries. The slowest, the manor's 498, took 0.7 seconds in a new Chromium on a desktop, and a usual one takes under 0.3. Nobody has timed a phone.
- The three floor plans.
- That following the hints to the end solves the puzzle, that their sentences ask for the marks that were meant, which squares are picked out, and which beat is selected next.
- Everything on the page: the strips, the figures, the sentences, the address, the weather's switch, what's spoken, the tooltips, the focus on the strips, what's in view at each size with a mouse or a touch screen, undo, saving, damaged saves, two tabs and the replay. The page tests play in Chromium. They read the walls, the glasses, the shading and the paws back from the canvas in all three houses, and an arrow, the circles and the ripples in the cottage.
- That a hint holds still while it's carried out. The tests do drawn hints in every house and weather, one mark at a time and in a shuffled order.
- That each night keeps its Undo and Redo, and that they spare another tab's marks. Two tabs play at random against a plain list for each night. A tab goes by the saved marks, so if it's asleep while another makes a move and takes it back, its Undo lasts.
- The numerals on the paws and pencil marks, and the names of the rows and columns. In each house, test/numerals.mjs checks what's written on which square of an unsolved plan, and that it isn't painted over. In the manor it also checks that a crowded square follows the selected beat, and the size of its numerals.
- The strips in high contrast. test/high_contrast.mjs forces dark and light colors, selects each of the cottage's beats, and measures every number and reading in a screenshot. Nobody has tried it on Windows.
- The rain. test/storm.mjs checks that it falls, that only its position is animated, and that it keeps still when less motion is asked for.

The look of the furniture, the creatures, the storm and the help's pictures was checked by eye. The sound runs in the tests, but nobody has listened to it, and nobody has tried a screen reader.

## The code

| In site/src | What it has |
|-|-|
| rules/ | The house, the clues, the board, shading, Ink, the ideas, deduction, hints, what they ask for and the generator, with no vars or views |
| picture/ | Drawing on the canvas, from a plain `Scene` |
| game, history, notebook, cursor, replay, sound | The page's state, and what changes it |
| app, masthead, plan, strips, panel, tools, finale, help, storm, words | The views and their sentences |

Links and saved marks name a puzzle by its house, night and weather, so a change to the generator or to a floor plan changes what they mean. Run slow/every_night.stet after any change in rules/, as its first lines say.

Stormy nights are saved under a key of their own, so that a tab which still runs an older page can't take them for calm ones.

The page uses Stet's look, icons, tabs, dialog, tooltips, shortcuts and extra/undo. The strips are tabs and not an extra/data_table, since what's selected is a column, and there's nothing to sort or filter. There are no toasts, because each message is about the selected beat and belongs in its panel.
