# The Sinking Throne

A deduction game in a web page. Each courtier secretly approves of the decrees inside a circle on a chart of taxes and festivals. Your throne stands one notch high for each courtier who approves of the latest decree, and that's all that you're told.

1. **Try.** Pick points on the chart, and watch the throne.
2. **Map.** Place and drag each courtier's circle until the map explains every trial. A trial is gold while it's in too few circles, and red in too many.
3. **Decree.** Proclaim three decrees. If they leave anyone out, you go in the moat.

A win earns a crown, a true map a second, and keeping to par a third. The Vizier says what your trials prove, for a price. There are four realms, of three to six courtiers, and a daily court. A link gives a friend the same court. It works by mouse, touch or keyboard, and "How to rule" lists the keys.

It's written in Stet, whose pages are experimental, and it has been tried only in Chromium.

    stet run --watch    # serves it at http://127.0.0.1:8080
    stet test           # runs the tests, which need Node 22.15 or later and Chromium
    stet prove          # proves the claims
    stet release        # writes the site to site/dist

## Links

A link to another court asks first, and names what would be lost: "This abandons your reign in Barony no. 1." If another tab has made a move or begun a reign since then, "Take it" loses nothing, and asks again about the reign as it now stands. There's no question if there's no work to lose, or if the linked court is already in play.

This must always hold: a link never throws away work done after its question appeared, without asking again.

## Elbow room

Two dots are *neighbors* if they're at most one step apart in tax and also in days, so diagonals count. The game passes over any court in which two ideals are neighbors. It does that by its choice of number, and each number deals the court that it always has. So an old save or link keeps its court, even a crowded one. The player may still draw circles on neighboring dots, and the Vizier still allows for them.

- **A new reign,** from "New reign" or the buttons under the verdict, has a number up to 99,999, and never the one just played.
- **Today's kingdom** has the local date as its number, such as 20270113, if that court has room. Otherwise it has the first that does of 23 spare numbers, which belong to that date alone. They add 31 or 62 to the day, and twelves to the month.

These must always hold: no court that the game picks has two courtiers on neighboring dots, and everyone gets the same "Today's kingdom" on the same date.

slow/elbow_room.stet goes through every random number, and every date in the years 0 to 9999. Each date has a court, and the realms have these to draw from:

| | Barony | Duchy | Kingdom | Empire |
|-|-|-|-|-|
| Numbers whose court has elbow room | 78,725 | 72,061 | 50,722 | 25,848 |
| Most that are passed over in a row | 10 | 9 | 13 | 35 |

In Chromium on a desktop, picking an empire took about a millisecond, and 23 at the most in 300 tries.

## The Vizier

"Ask the Vizier", or V, gets an audience, from the first trial until the proclamation. He reasons only from the trials. A court *fits* if each courtier is on a dot off the rim, shared or not, and every trial gets its height.

- **The map.** He names the first courtier who's off the map, or whom no fitting court has where they're drawn while everyone above stays as drawn. He gives the nearest dot where they could be, measured from where they're drawn or else from the middle. Ties go to the lower tax, and then to fewer days. With nobody to name, the map fits.
- **The doubt.** A dot is in doubt if two fitting courts give it different heights. He counts and marks those. If there are none and the map fits, it's true.
- **The decrees,** if three are drafted. He names each courtier whom some fitting court leaves out. If there's nobody, they're safe.

An audience counts as one trial toward par, and uses none up. It's free if the trials, the map and the draft are as he last saw them, and otherwise his report is shown as out of date. The report stays until the next audience or the proclamation, and a dot loses its mark once it's tried. If the reckoning is too long, he says that he can't tell yet, charges nothing and leaves the last report.

These must always hold: he's never wrong, he never peeks at the court, and asking him changes no trial, height, circle or decree.

### How rarely he can't tell

With well-spread trials it never happened in 192,000 audiences. He was asked after every trial, in 500 courts of each realm, by slow/rarity.stet.

| Trials | Barony, duchy and kingdom | Empire |
|-|-|-|
| Evenly spread | 0 of 66,000 | 0 of 30,000 |
| At random, all over the chart | 0 of 66,000 | 0 of 30,000 |
| Bunched in the middle 7 by 7 dots | 0 of 64,500 | 71 of 24,500, or 0.3% |

His limit is on work and not time, so every device gives the same answer. In Chromium on a desktop, a report on an empire took about a tenth of a second or less, and giving up about half a second. With the processor slowed six times, giving up took 2.6 seconds, so a device that's much slower still could pass three. The page waits meanwhile.

## Pointing at the chart

A portrait or a shield that would hide something on its dot is drawn small, beside it.

- Pointing anywhere on a portrait or a shield means the dot that it belongs to, for the sights, the line under the chart, a click and the start of a drag. Where two overlap, the one on top counts. A portrait's shadow and the rings round a dot aren't part of either.
- Everywhere else, the nearest dot is meant. The Vizier's marks and the stars make no difference.
- A press that never leaves its dot, or what shows of that dot's portrait and shield, is a click on that dot. Once it has left them it's a drag, and follows the nearest dot, whatever it passes over.
- With Map, a click on a portrait chooses that courtier. But while the chosen one is off the map, it puts them on that portrait's dot, as Enter does, and they stay chosen. Dragging a portrait with Map always chooses its owner.
- The second half of a double click or tap isn't a click, on the chart or on a decree's cross. It can still become a drag.
- Once two fingers are on the chart together, nothing that they do is a move, until every finger has lifted. A circle that was being dragged goes back, and the chart doesn't zoom. A finger beside the chart counts only once it slides onto it.

So dragging a portrait moves that courtier and nobody else, and a click on a portrait or a shield never acts on another dot. No mark covers the center of another dot, so each can always be picked there.

These must always hold: two fingers on the chart never change the reign, and placing or dragging one courtier never moves another.

## The rules, and what's proved

These are proved for every court and every order of moves, in site/src/rules.

- **The height of a decree is exactly the number of circles that contain it, with edges inside.** That holds for every trial on record, and for each final decree as it's read out.
- **Courtiers never move during a reign.** Its court is always the one that's dealt for its realm and number, and no move changes those.
- **A court is dealt only if three decrees on the chart cover all of its members.** So any unfinished reign can still be won. Dealing always ends, and never panics.
- **A court that's picked at random, or for a date, has no two ideals on neighboring dots.** A random number is never the one just played, though two numbers can deal the same court. A daily number follows from the date alone, is no other date's, and is the date itself if that court has room. That a court is always found is only tested and measured.
- **A saved reign comes back as it was,** through its JSON too, with the same court, trials, heights, latest trial, map, decrees, audiences and report. A save that was edited by hand still gives a reign that keeps these rules, if it can be read at all, though an edited report is shown as it's written.
- Each courtier's circle has the size that's listed for them, and its center is never on the chart's rim.
- A new point is accepted as a trial exactly when the reign is unfinished and has trials left. A point that was tried before costs nothing.
- Placing a courtier moves nobody else, and only those at court can be on the map. Once the draft is proclaimed, neither it nor the map can change.
- A reign has *work to lose* exactly when it's unfinished and has a trial, a circle, a drafted decree or an audience.
- A reign is won, and earns a crown, exactly when its three decrees please everyone. It can be proclaimed only once. Until then, it neither reveals its court nor names who's pleased.
- A win earns another crown exactly when the map gives the right height at every point, which it does if everyone was found. It earns another exactly when the trials and the audiences together are within par.
- After a loss, and only then, stars mark decrees that would have won. There are at most three, each pleases someone, and together they please everyone.
- The courtiers that a decree is said to please are exactly those whose circles hold it. The forecast above the drafted decrees leaves out exactly those whose drawn circles hold none of them, or who aren't on the map. With everyone found, it foretells the verdict.
- Recording a reign adds one to its realm's reigns, and to its wins if it earned a crown. It keeps the best number of crowns, and leaves the other realms alone. It never panics, and a count that was edited up to its limit stays there.
- A trial counts as explained exactly when it lies in as many of the map's circles as its height.
- The rings go only by the rim, and by trials that pleased nobody or everybody. No court that fits the trials has a courtier on a dot without their ring, so their true place always has one. Many dots with a ring may be ruled out too.
- **The Vizier's report is exactly as described above, for the trials that he's shown:** whom he names, the nearest dot with its ties, the dots in doubt, and who may be left out. That he's shown every trial is only tested. That he answers at all, and in time, is only tested and measured.
- **He's never wrong** about the map and the decrees as he saw them. A map that he calls true is true, decrees that he calls safe win, and a map with everyone found is never corrected.
- **He never peeks.** Two courts of a realm that were played alike, and gave the same heights, get the same report, or both get none.
- **Asking him changes no trial, height, circle or decree.** He refuses exactly when there's no trial yet or the reign is over. A new report adds one audience, and nothing else does. Asking is free if his last report is current, and changes nothing if he can't tell. Telling whether it's current is only tested.
- No other move changes his report, but the proclamation, which removes it. The marked dots are exactly those that he had in doubt and that haven't been tried.

These are proved of every handler and task on the page, by the claims in site/src/app.stet.

- **The reign in play is replaced only when the player asks for another, in this tab or any other.** The page only ever builds a reign from the save. A new one is saved only by the dialog of realms, the buttons under the verdict, or the link that the page was opened with.
- **The dialog of realms, and the buttons under the verdict, ask only for courts with no neighbors.** That a newcomer's barony has none is only tested.
- **A link replaces a reign only if it has no work to lose, or if the player agreed to a question about that very reign, as it stands.**
- A new reign is saved only if the page found that its court isn't the one in play.
- A move or a new reign is saved only after the tab has looked for another tab's move, and found none.
- A reign goes in the records only after a proclamation that was accepted. That it goes in exactly once is only tested.
- The page can't peek. It deals a court only to restore the saved reign, or to check a new one for elbow room. It tries a decree, proclaims or asks the Vizier only in a real move, or to restore the saved reign.

Three more are in site/src/art. The number that's written on a coin is its trial's height. Each number on the gauge is written level with its own notch. A label on the chart's axes is put under its own column, or beside its own row. That the throne is drawn at the right notch, with that notch's lamp lit, is only tested.

### Where the proofs stop

- They're about one version of the dealer. That it deals what it always has is only tested.
- They end at the save's JSON, and say nothing of the browser's storage. If two tabs save within a few milliseconds, one move may be lost. A browser that's killed, or that crashes, can lose about the last minute's moves, and the page doesn't say so.
- The page's claims say only which steps may lead to which. So it's only tested that a new reign gets the very court that was picked or linked to, that it takes a click to begin one, and that the reign in play is the one that's saved. So is noticing that a court is already in play, or that another tab has moved.
- What the page hands to a rule is only tested, such as the local date, the number just played, the realm that a reign is recorded under, the trials that the rings go by, or the dots that get a mark. So are the warning in the dialog of realms, the words of a link's question, and that it asks again instead of giving up.
- No claim says what a view shows, or what a number looks like once it's painted.
- They take Stet's libraries on trust, and its model of a page, which is experimental. They suppose that memory doesn't run out.

## What's only tested

Page tests play the game by pointer, touch and keys, with interrupted gestures and full storage. They read back its words and figures, and pixels of the throne, the circles and the markers. These are only tested too:

- That old saves and links keep their courts. rules/pinned.tests pins 400 courts in each realm. One of each is also opened by its link in the browser, as is a save in the first release's layout.
- That two browsers get the same "Today's kingdom", and that asking again carries on with it. Five dates' numbers are pinned.
- That tabs agree. Two take turns, ask the Vizier and reload against a plain model, and one that missed another's save has to catch up. Saves are drawn at random while a link's question is open, and its tab hears only some of them.
- That only the total is shown. Two courts that give the same heights have the same words and the same sampled pixels, before and after an audience, until the proclamation.
- The rules for pointing, above. The pointer is compared with the painted pixels on crowded charts, in four windows, and all the way round a shield's edge. Every portrait's and shield's place is tried against every dot's center. Clicks, taps and drags with Map are drawn at random on dots that are taken.
- That two fingers never change the reign, and that one works straight afterward. Gestures of up to three are drawn at random, with every tool. Touch is emulated, and no real phone was tried.
- That a double click or tap leaves the reign as one press would, on the chart, the crosses and the dialogs' buttons, and that no dialog opens with the focus on something that changes it.
- That the throne and the chart fit together on eleven sizes of screen, either way up.
- That the chart stays in view while an empire's tools are reached, in 56 windows from 559 by 304 to 1600 by 1100 and in five common ones. A large font is tested as a smaller window.
- The painted digits, which are read back by their shapes: 0 to 4 on each look of coin and on the lit lamp, and 0 to 6 on the gauge's other lamps. The shields' numerals are read by their strokes.
- The Vizier's words, his price and the tally. His marks are read back from the pixels, on a phone and on top of portraits and shields too. His reports are also compared with a plain list of every fitting court, in eight courts of each realm.
- That neither his marks nor a star hides a height, and that no coin covers a motto.
- That the courts are fun, as below, and that a reload keeps the same portrait on top.

The characters, and how the chart's labels look, were checked only by eye. The sounds are played in the tests, but nobody has listened to them.

## Choices where the brief is silent

- The chart has 13 by 13 points, for taxes of 0 to 60% and 0 to 12 festival days. A radius is counted in steps between points, and each courtier's is known.
- Trials are limited. The limits and pars are in rules/realm.stet, and nothing promises that a given court can be mapped within them.
- The dealer looks for a court in which no two ideals are the same, and which needs all three decrees (two, in a barony). After 200 tries it takes any that can be won. It knows nothing of elbow room.
- The Vizier takes the same three decrees in another order as the same draft. His report can be folded away, to bring the tools back into a short window.
- Wherever the desk stands beside the chart, and the window is tall enough for the chart, all of it stays in view while the desk is scrolled. So does the throne, unless it stands above one of them. The line under the chart gets the room that's left, so a window that's only just tall enough cuts it off.
- A map is true if it gives the right height at every point.
- The throne is at no notches before the first trial. It stays at the last decree's height even after a loss, when it's the monarch who goes in the moat.
- One reign is saved at a time, and all tabs share it. A tab that missed another's move catches up when it's next played, says so, and drops the move or the choice of realm that was made on the old reign. An abandoned reign isn't counted as a loss, and a link replaces a finished one without asking.
- A link asks again even after moves that undo each other, unless its tab was frozen and heard none of them.
- A court follows from its realm and number, so the secret isn't safe from someone who runs the dealer, or who plays the same court twice, which counts in the records again. A change to the dealer would change the courts of saved reigns and old links, so the tests refuse one.

## The code

| In site/src | What's there |
|-|-|
| rules/ | The rules and their claims, with no vars or views. play holds the reign, the player's map and the audiences, and every move goes through it. choosing picks the number of a court with elbow room. vizier makes a report, from the searches in reckoning |
| art/ | The drawing of the chart and the throne room, on 2D canvases. chart_layout places the marks and outline shapes the shield, for both the drawing and the pointer |
| game, ceremony, succession | The reign in play, its final reading, and saving or replacing it |
| controls, double_press, pinch, keys, sharing, sound | Input, links and noises |
| app, and each `_view` | The markup. app also has the claims about the whole page |

The page uses Stet's look, icons, dialog, tabs, toasts, tooltips and shortcuts. It leaves two parts that might have fitted. extra/gestures is for panning and zooming, and the chart does neither. It also knows only of fingers that are put down on the chart, and not of one that slides onto it. extra/undo has little to undo here, since a trial can't be unseen and a circle goes back with one drag.
