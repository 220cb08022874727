# Reviews

## 2027-01-09, after Ink (11f0d3d)

**No bug was found.**

### What was tried

The built page was played in Chromium, with real mouse, key and touch events.

- 53 random nights, drawn from every house and both weathers, against a model of the rules that shares no code with the page. A search found just one walk in each. Over 11,000 actions, right and wrong, the marks, the shading on the canvas, Pencil shaded, Ink, Undo, Redo, reloads and the hints all matched. Doing what the hints said solved every night.
- slow/every_night, which found all 59,994 puzzles as they were pinned. The manor's stormy nights were each timed natively, and night 498 and the eight slowest were then opened five times in a new browser. None took over 0.92 seconds.
- 17 odd addresses, Back, keys while the help is open, the keyboard alone, and Undo or a change of house in the middle of a replay.
- Saved text damaged in ten ways, full storage, 3,000 saved nights, two tabs, a frozen tab, and one brought back from the browser's cache after another had played.
- The three promised sizes, with a mouse and with touch, on night 9,999 with three-digit counts.

### For the owner to decide

Neither the spec nor README.md rules these out, but a player could be hurt by them. The worst is first.

1. **Saved text that isn't JSON loses a whole weather's progress, without a word.** Solve the cottage's night 1, cut the last character from `notebook` in local storage, and reload. The marks, the paw and the count are gone, and nothing says why. The next move starts a new notebook. The old text is kept as `notebook.unread`, but the page never offers it back. README.md names this gap. Should the player be told?
2. **Start over can't be undone after a look at another night.** Number a few footsteps, and press Start over, Night after and Night before. Undo is disabled, so the marks are gone for good. A reload does the same. README.md mentions only another tab as ending Undo, and Start over doesn't ask first.
3. **The arrow keys on the strips go from the beat that was last clicked, and not from the selected one.** In the cottage, click beat 2, press the period key five times to reach beat 7, and press the right arrow. Beat 3 is selected, where a player would expect 8. The S key leaves the focus behind in the same way, and meanwhile both beats have a gold frame.
4. **A stormy night can take over a second on a slow device.** With Chromium's processor slowed four times, the manor's stormy 498 opened in about 1.8 seconds, and its night 1 in 0.8. README.md says that nobody has timed a phone.
5. **Two tabs that save at the same instant lose one of the moves,** even on different nights. Pressing S in both at once left only one night saved, in 10 tries of 10. One press after the other lost nothing, so one person is unlikely to meet it.

README.md's open question, on two beats whose one pencil mark is on the same square, behaves as it's written there, and is still open.

## 2027-01-09, a second look (eb1b79e)

**No bug was found.**

### What was tried

This review went where the one above didn't. It played the release build in Chromium.

- What the page says, in 62 random nights from every house and both weathers, against a model that shares no code with it. About 2,800 boards, with right and wrong marks, had the right sentence in the panel, squared distances, verdicts, red readings and words for a screen reader. Each night had one walk, the right ending, and the right readings in its gaps once it was solved.
- A whole replay beat by beat, and Start over, Undo and the help in the middle of one.
- Presses just inside the corners of squares, at four sizes and pixel ratios. A long press, slow clicks on strips that scroll, and double clicks on a square and on an Ink that solves the night.
- 42 window sizes, high contrast, the key events of Caps Lock and of French and Russian layouts, and keys after the focused button is disabled.
- Back and Forward with the weather's switch, and links with a fragment or a tracking parameter.
- Storage that's blocked, where the page says so and plays on, and storage that another tab clears.
- A restart of the browser's graphics process.

### For the owner to decide

Neither the spec nor README.md rules these out, and none loses a mark. The worst is first.

1. **Hint blames a player who's halfway through doing what it said.** On the manor's calm night 3, number B6 as footstep 29, and press Hint: "Footstep 2 is on one of D6, F6, D7 and F7. Pencil those in". Pencil D6, and the hint goes. Press Hint to see it again, and it says "Footstep 2 wasn't on any of the squares that you've penciled for it." With D7 penciled instead, it gives the answer away: "Footstep 2 can only be on D7." README.md says that a half-penciled beat may not be right yet. Should a hint stay until it's been carried out?
2. **The upper tools' tooltips cover the lower tools, and take their clicks.** At 1366 by 650, pencil a square, rest the mouse on Ink for a second, and move it down to Hint. The tooltip stays, over Redo, Erase, Start over and Hint. The first click only closes it, and a second gives the hint. It's the same from Pencil to Undo, and from Pencil shaded to Erase or Hint.
3. **The plan vanishes if the browser's graphics process restarts.** Open a night, and send DevTools' `Browser.crashGpuProcess`. Ten seconds later the plan is still blank. It comes back when the mouse moves over it, but nothing tells the player so.
4. **In dark high contrast, the selected beat's readings can hardly be seen on the strips.** With `forced-colors: active` emulated, open the cottage's night 1 and select beat 4. Its signs are nearly black on black, though the panel still gives them. A numbered beat also looks just like a blank one there. Real Windows wasn't tried.
5. **On a small phone, Hint and Undo are mostly below the window.** On the manor's stormy night 1 with touch, the tools run 40 pixels past the bottom at 375 by 553, and 33 at 360 by 560. A hint's words are out of view altogether. These windows are smaller than the three that are promised.
6. **The letter keys don't work on a Russian layout.** The key in S's place does nothing, though Ctrl+Z works. The buttons do all that the keys do.
