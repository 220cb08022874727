# Reviews

## 2027-01-09, after Ink (11f0d3d)

**No bug was found.**

### What was tried

The built page was played in Chromium, with real mouse, key and touch events.

- 53 random nights, drawn from every house and both weathers, against a model of the rules that shares no code with the page. A search found just one walk in each. Over 11,000 actions, right and wrong, the marks, the shading on the canvas, Pencil shaded, Ink, Undo, Redo, reloads and the hints all matched. Doing what the hints said solved every night.
- slow/every_night, which found all 59,994 puzzles as they were pinned. The manor's stormy nights were each timed natively, and night 498 and the eight slowest were then opened five times in a new browser. None took over 0.92 seconds.
- 17 odd addresses, Back, keys while the help is open, the keyboard alone, and Undo or a change of house in the middle of a replay.
- Saved text damaged in ten ways, full storage, 3,000 saved nights, two tabs, a frozen tab, and one brought back from the browser's cache after another had played.
- The three promised sizes, with a mouse and with touch, on night 9,999 with three-digit counts.

### For the owner to decide

Neither the spec nor README.md rules these out, but a player could be hurt by them. The worst is first.

1. **Saved text that isn't JSON loses a whole weather's progress, without a word.** Solve the cottage's night 1, cut the last character from `notebook` in local storage, and reload. The marks, the paw and the count are gone, and nothing says why. The next move starts a new notebook. The old text is kept as `notebook.unread`, but the page never offers it back. README.md names this gap. Should the player be told?
2. **Start over can't be undone after a look at another night.** Number a few footsteps, and press Start over, Night after and Night before. Undo is disabled, so the marks are gone for good. A reload does the same. README.md mentions only another tab as ending Undo, and Start over doesn't ask first.
3. **The arrow keys on the strips go from the beat that was last clicked, and not from the selected one.** In the cottage, click beat 2, press the period key five times to reach beat 7, and press the right arrow. Beat 3 is selected, where a player would expect 8. The S key leaves the focus behind in the same way, and meanwhile both beats have a gold frame.
4. **A stormy night can take over a second on a slow device.** With Chromium's processor slowed four times, the manor's stormy 498 opened in about 1.8 seconds, and its night 1 in 0.8. README.md says that nobody has timed a phone.
5. **Two tabs that save at the same instant lose one of the moves,** even on different nights. Pressing S in both at once left only one night saved, in 10 tries of 10. One press after the other lost nothing, so one person is unlikely to meet it.

README.md's open question, on two beats whose one pencil mark is on the same square, behaves as it's written there, and is still open.
