# Reviews

The owner has since decided every point that these two reviews raise. README.md says what holds today.

## 9 January 2027, after "Give the courtiers some elbow room"

**No bug was found.** A dot is written as (tax in percent, days).

### What was tried

The built site was played in Chromium. Touch was emulated, and no other browser was tried.

- 104 whole reigns from "New reign", in all four realms, against a separate model. Every height, warning, crown and record agreed, at par and one over it too, and no court had neighbors. The 78 reports below an empire matched a list of every fitting court.
- 60 empires with bunched or lined-up trials. The Vizier always answered, within half a second.
- "Today's kingdom" in six time zones, around midnight, on a leap day and after the clocks change.
- Bad links, broken and edited saves, full and blocked storage, two tabs and a frozen tab.
- Double taps where a dialog's button lies over "Proclaim all three" or a courtier's cross, a held Enter, a drag off the chart, a circle lifted and put back, and 1,400 random presses, keys, scrolls and reloads.
- An empire with a report open, in 13 windows from 320 by 568 to 1920 by 1080.

### For the owner to decide

Each of these was seen, and may be what's wanted.

1. **A link's question can outlive the reign that it asked about.** With a trial made, open a link to another court in a second tab, and leave its question open. In the first tab, begin an empire and make a trial. "Take it" in the second tab now abandons that empire for good, without asking again.
2. **A ring can mark a place that the trials rule out.** In Barony no. 1, try (5, 6), (20, 3), (50, 10) and (35, 10), and choose the Jester. Every dot off the rim has a ring, and the desk says "Rings mark where it could still be". Put him on the ring at (50, 3), and the Vizier says that he can't be there. Rings go only by trials that pleased nobody or everybody.
3. **A court that's been revealed can be won again for the records.** Finish a barony, press "Another barony", and open the first one's link. Drawing it from memory earns three crowns with no trials, and another win.
4. **A save that can't be read is passed over in silence.** The page shows a fresh Barony no. 1. Only a save that was damaged by hand did this.
5. **In a window under 1056 pixels wide, the tools still scroll the chart away.** At 1024 by 768, scrolling to "Proclaim all three" under an empire's report leaves less than half of the chart in view.
6. **Two numbers can deal the same court,** as Barony no. 26 and no. 36411 do. So "never the one just played" holds for the number, and by calculation about one new barony in 770,000 repeats the last court. README.md's table counts numbers. They deal 74,871 different baronies and 71,960 duchies, and no kingdom or empire twice.

## 9 January 2027, a second review of the same code

**No bug was found.** This one looked where the review above didn't.

### What was tried

The released site was played in Chromium. Touch was emulated, no other browser was tried, and nobody listened to the sounds.

- 169 reports on empires, with 18 to 60 trials and with true, wrong and partial maps, against a separate list of every fitting court. All three parts agreed each time.
- 105,600 audiences in empires, run natively, with random maps and with trials in grids, on the rim, in a star, row by row and at random. The Vizier couldn't tell in 6, all on one 5 by 5 grid.
- The records, from a tab that came back by the Back button, was frozen, or missed another's saves. No reign was lost or counted twice.
- "Today's kingdom" with the date and the time zone changed under an open tab, in a Thai locale, and once it's finished.
- Links to a site in a subfolder, links with tracking parameters, and a clipboard that refuses.
- Shortcuts behind dialogs, with Ctrl, in capitals and with the focus lost. V and the right button during a drag, two fingers, and a long press.
- Double presses on "New reign", "Another empire", the report's fold, and a toast's cross that lies over "Proclaim all three".
- "New reign" during the final reading, the verdict in seven windows, large fonts, forced colors, a killed browser, and 24 empires in one tab, which kept memory under 5 MB.

### For the owner to decide

Each of these was seen, and may be what's wanted.

1. **A pinch on the chart can spend a trial.** In a window 390 wide, with Try, rest one finger on (20, 4) and spread a second away from it. Nothing zooms, and lifting them floats a trial at (20, 4).
2. **The Vizier can name a dot where a click won't put the courtier.** In Barony no. 1, try (0, 0), put the Jester at (30, 6), and ask. He says that the Duchess could be at (30, 6). Choose her and click there: the Jester is chosen instead, and she stays off the map, with no word of why. Dragging her there works.
3. **A browser that's killed can lose the latest moves, without saying so.** Nine trials were made, and Chromium was killed ten seconds after the last. It reopened with one. Killed after 70 seconds, it kept all nine. README.md says only that the proofs stop at the browser's storage.
4. **The dialog of realms warns of a loss that won't happen.** With a trial made in today's kingdom, it says "This abandons the reign that you're in", though "Today's kingdom" carries on with it.
5. **Large fonts bring back the blemish at 1366 by 768.** With the browser's font at 24 pixels, reaching "Proclaim all three" under an empire's report takes the whole chart out of view. At 20 pixels it stays. This is the earlier review's fifth point, in a wider window.
6. **The shortcuts go by the letter that's typed.** On a Russian layout the V key does nothing, and on a French one the courtiers' digits need Shift. The buttons still work.
