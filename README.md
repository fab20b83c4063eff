# The Sinking Throne

This is a deduction game in a web page. You rule a court, and each courtier secretly approves of the decrees inside a circle on a chart of taxes and festivals. When you try a decree, your throne stands one notch high for each courtier who approves, and that's all that you're told. From those heights you work out where the circles lie. Then you proclaim three decrees, and if they leave anyone out, you go in the moat.

It's written in Stet, whose pages are experimental, and it works by mouse, touch or keyboard.

    stet run --watch    # serves it at http://127.0.0.1:8080
    stet test           # runs the tests, which need Node 22.15 or later and Chromium
    stet prove          # proves the claims
    stet release        # writes the site to site/dist

## A short reign

One game is called a *reign*, and your first is in Barony no. 1. To come back to it from another, open `/?realm=barony&court=1`. A dot on the chart is written here as (tax in percent, days).

1. The Try tool is in use, so click (50, 2). The page says "50% tax, 2 festival days: nobody approves, and your feet are wet."
2. Click (20, 10), and the throne stands 2 notches high. Click (60, 8), and it stands 1 notch high. No circle here is wide enough to hold both dots, so between them they please all three courtiers.
3. Make a guess at the map. Choose the Jester in the list beside the chart, and click (15, 8). Put the Duchess at (25, 10) and the Bishop at (55, 8) in the same way. Your trials are now counted as "3 explained by your map".
4. Choose the Decree tool, and click (20, 10), (60, 8) and (0, 0). The page says "If your map is right, everyone is pleased."
5. Press "Ask the Vizier". He says "Your map fits the trials. 129 dots are in doubt. Your decrees are safe."
6. Press "Proclaim all three". Once the decrees have been read, you're "Your Majesty the Bold", with "2 of 3 crowns". You missed one because "Your map was not true", which would have taken more trials.

## The rules

### The court

The chart has 13 by 13 dots, for taxes of 0 to 60% and for 0 to 12 festival days. Each courtier's circle is centered on their *ideal*, which is a secret dot off the chart's rim. You know each radius, which is counted in steps between dots.

| Courtier | Jester | Duchess | Bishop | Treasurer | Astrologer | General |
|-|-|-|-|-|-|-|
| Radius | 4 | 3½ | 3 | 2½ | 4½ | 2 |

There are four realms, and each seats the first few of those courtiers. *Par* is the most trials that you can use and still earn all three crowns.

| Realm | Barony | Duchy | Kingdom | Empire |
|-|-|-|-|-|
| Courtiers | 3 | 4 | 5 | 6 |
| Par | 24 | 30 | 36 | 42 |
| Limit on trials | 36 | 44 | 52 | 60 |

A court follows from its realm and its number, which is from 1 to 99,999,999. The dealer looks for one in which no two ideals are the same, and which needs all three decrees, or two in a barony. After 200 tries it takes any that can be won.

### Try, Map and Decree

- **Try** floats a trial, and leaves a coin with its height on the dot. A new dot is accepted while the reign is unfinished and has trials left, and a dot that was tried before costs nothing. The throne is at no notches before the first trial, and then at the latest decree's height, even after a loss.
- **Map** places the chosen courtier's circle, which can then be dragged by its portrait with any tool. Circles may be drawn on the same or neighboring dots. A trial is *explained* when it lies in as many of your circles as its height. Its coin is gold in too few, and red in too many.
- **Rings** show while you place a circle. They go only by the rim, and by trials that pleased nobody or everybody. So a dot without a ring is ruled out, and a dot with one may be too.
- **Decree** drafts up to three decrees, which are shown as shields, and a second click strikes one out. A forecast tells whom they leave out by your map, counting anyone who isn't on it. If it leaves anyone out, you're asked before you proclaim.

### The verdict

You can proclaim only once, and after that neither the map nor the decrees can change. Until then the court isn't revealed, and nobody who's pleased is named.

You win, and earn a crown, if the three decrees please everyone. A win earns a second crown if your map is *true*, which means that it gives the right height at every dot. It earns a third if your trials and your audiences with the Vizier together are within par. A loss earns nothing, and stars then mark up to three decrees that would have won, each of which pleases someone.

Each realm keeps a record of its reigns, its wins and its best number of crowns. An abandoned reign isn't counted.

### The Vizier

You can ask the Vizier for an *audience* from the first trial until the proclamation. He reasons only from the trials. A court *fits* if each courtier is on a dot off the rim, shared or not, and every trial gets its height. His report has three parts.

- **The map.** He names the first courtier who's off the map, or whom no fitting court has where they're drawn while everyone above stays as drawn. He gives the nearest dot where they could be, measured from where they're drawn or else from the middle. Ties go to the lower tax, and then to fewer days. With nobody to name, the map fits.
- **The doubt.** A dot is in doubt if two fitting courts give it different heights. He counts those, and marks each until it's tried. If there are none and the map fits, it's true.
- **The decrees.** If three are drafted, he names each courtier whom some fitting court leaves out. If there's nobody, they're safe.

An audience counts as one trial toward par, and uses none up. It's free if the trials, the map and the drafted decrees, in any order, are as he last saw them. Otherwise his report is shown as out of date. It can be folded away, and it stays until the next audience or the proclamation.

If the reckoning is too long, he says that he can't tell yet, charges nothing and leaves the last report. His limit is on work and not time, so every device gives the same answer.

### New reigns

Two dots are *neighbors* if they're at most one step apart in tax and also in days. When the game picks a court, it passes over any number whose court has two ideals that are neighbors. A save or a link can still have such a court.

- "New reign", or a button under the verdict, picks a number up to 99,999, and never the one just played. The dialog of realms warns you if you have *work to lose*, which is an unfinished reign with a trial, a circle, a drafted decree or an audience.
- "Today's kingdom" has the local date as its number, such as 20270113. If that court has neighbors, it takes the first that doesn't of 23 spare numbers, which belong to that date alone. They add 31 or 62 to the day, and twelves to the month.
- A link gives a friend the same court. If they have work to lose, it asks first, and names it: "This abandons your reign in Barony no. 1."
- Asking for the court that's already in play carries on with its reign, with no question.

### Saving, and several tabs

One reign is saved at a time, and all tabs share it. A tab that missed another's move catches up when it's next played, says so, and drops the move or the choice of realm that was made on the old reign.

Another tab may also move while a question is open.

- "Proclaim anyway?" holds good if the reign stands as it did, even after moves that undo each other. Otherwise it closes, and nothing is proclaimed.
- A link's question holds good only if the reign is untouched. Otherwise "Take it" loses nothing, and the link starts over with the reign as it now stands. Even moves that undo each other count, unless its tab was frozen and heard none of them.

### Pointing and keys

The *sights* are the red corners round the dot that you're aiming at, and the line under the chart describes that dot. The arrow keys move the sights, and Enter or Space picks their dot. "How to rule" lists the other keys.

- A portrait or a shield that would hide something on its dot is drawn small, beside it. It never covers another dot's center.
- Pointing anywhere on a portrait or a shield means the dot that it belongs to, and where two overlap, the one on top counts. Everywhere else the nearest dot is meant, even on a shadow, a ring, a star or the Vizier's mark.
- A press is a click if it never leaves its dot, or what shows of that dot's portrait and shield. Once it has left them it's a drag, and follows the nearest dot, whatever it passes over.
- With Map, a click on a portrait chooses that courtier. But while the chosen one is off the map, it puts them on that portrait's dot, as Enter does, and they stay chosen. Dragging a portrait with Map always chooses its owner.
- The second half of a double click or tap isn't a click, on the chart or on a decree's cross. It can still become a drag.
- Once two fingers are on the chart together, nothing that they do is a move until every finger has lifted. A circle that was being dragged goes back, and the chart doesn't zoom. A finger beside the chart counts only once it slides onto it.

The *desk* is the column with the courtiers and the tools. Wherever it stands beside the chart, and the window is tall enough, the whole chart stays in view while the desk is scrolled. So does the throne, unless it stands above one of them.

## What must always hold

1. A decree's height is exactly the number of circles that contain it, with edges inside.
2. Courtiers never move during a reign.
3. A court is dealt only if three decrees on the chart cover all of its members, so any unfinished reign can still be won.
4. No court that the game picks has two courtiers on neighboring dots, and everyone gets the same "Today's kingdom" on the same date.
5. The Vizier is never wrong about what he saw. A map that he calls true is true, decrees that he calls safe win, and a map with everyone found is never corrected.
6. The Vizier never peeks. Two courts of a realm that were played alike, and gave the same heights, get the same report or both get none.
7. Asking the Vizier changes no trial, height, circle or decree.
8. Placing or dragging one courtier never moves another.
9. A saved reign comes back as it was.
10. The reign in play is replaced only when the player asks for another, in this tab or any other.
11. A link never throws away work done after its question appeared, without asking again.
12. Two fingers on the chart never change the reign.
13. Each number deals the court that it always has, so that old saves and links keep theirs.

## What's proved

The claims in site/src/rules hold for every court and every order of moves. They prove rules 1 to 9 of that list, and the points below. That the page hands them the right values is only tested.

- Dealing always ends without a panic, and gives each circle its listed radius and a center off the rim.
- A random number is never the one just played. A daily number is no other date's, and is the date itself if that court has no neighbors.
- The rules above hold for accepting a trial, for explaining one, for which dots get rings, for whom the forecast leaves out and for work to lose. Only those at court can be on the map.
- The rules under "The verdict" hold for proclaiming, for the crowns, for the stars and for adding a reign to a record. A decree is said to please exactly those whose circles hold it. With everyone found, the map is true and the forecast foretells the verdict.
- The Vizier's report is exactly as described, for the trials that he's shown. So are his refusals, his price, his marks and how long his report stays.
- A save that was edited by hand still gives a reign that keeps these rules, if it can be read at all. An edited report is shown as it's written, though, and a count that was edited up to its limit stays there.

The claims in site/src/app.stet cover every handler and task on the page. They prove these parts of rules 4, 10 and 11, and a little more.

- The page builds a reign only from the save. A new one is saved only by the dialog of realms, the buttons under the verdict or the link that the page was opened with, and only if the page found that its court isn't the one in play.
- The dialog and those buttons ask only for courts with no neighbors.
- A link replaces a reign only if it has no work to lose, or if the player agreed to a question about that very reign, as it stands.
- A move or a new reign is saved only after the tab has looked for another tab's move, and found none.
- A reign goes in the records only after a proclamation that was accepted.
- The page can't peek. It deals a court only to restore the saved reign, or to check a new one for neighbors. It tries a decree, proclaims or asks the Vizier only in a real move, or to restore the saved reign.

The claims in site/src/art prove that a coin's number is its trial's height, and that each number on the throne's gauge and on the chart's axes is written level with its own notch, row or column.

The proofs end at the save's JSON, and say nothing of the browser's storage or of what a view shows. They trust Stet's libraries and its experimental model of a page, and suppose that memory doesn't run out.

## What's only tested

Page tests play the game in Chromium by pointer, touch and keys, and read back its words and pixels. One of them plays the short reign above. All of these are tested and not proved.

- Rule 12 and the rules for pointing are tested with random gestures, and against the painted pixels. A double press has to leave the reign as one press would, and no dialog may open with the focus on something that changes the reign.
- Rule 13 is tested by pinning 400 courts in each realm, five dates' numbers and a save from the first release.
- Tests check what the page hands to a rule, such as the local date, the number just played, the realm of a record, the courtier who's dragged, the dots that get a mark, and the trials that the rings and the Vizier go by.
- They check that it takes a click to begin a reign, that it gets the court that was picked or linked to, that the reign in play is the one that's saved, and that it's recorded exactly once. They also check that a newcomer's barony has no neighbors.
- They check that the page notices another tab's move, a court that's already in play and a report that's out of date. That includes both kinds of open question, and two tabs that take turns against a plain model.
- They check the page's words and warnings, the throne's notch and lit lamp, the shapes of the painted digits, that no mark or star hides a height, that no coin covers a motto, and that a reload keeps the same portrait on top. Two courts that give the same heights have to look the same until the proclamation.
- They check, in some 90 windows, that the throne and the chart fit together or that the chart stays in view. A large font is tested as a smaller window.
- They check that the dealer finds the kind of court that it looks for.

That a court without neighbors is always found, and that the Vizier answers at all, are only tested and measured, by the programs in slow/. Every date in the years 0 to 9999 has a kingdom, and the realms have these numbers to pick from.

| | Barony | Duchy | Kingdom | Empire |
|-|-|-|-|-|
| Numbers whose court has no neighbors | 78,725 | 72,061 | 50,722 | 25,848 |
| Most that are passed over in a row | 10 | 9 | 13 | 35 |

The Vizier always answered in 192,000 audiences with well-spread trials. With trials bunched in the middle 7 by 7 dots, he couldn't tell in 71 of 24,500 audiences in empires, and in none of 64,500 in smaller realms.

On a desktop, picking an empire took 23 milliseconds at the most, a report on one took about a tenth of a second or less, and giving up took about half a second.

## Known limits

- The game has been tried only in Chromium, with touch emulated. The characters and the chart's labels were checked only by eye, and nobody has listened to the sounds.
- Nothing promises that a given court can be mapped within par, or within the limit on trials.
- The secret isn't safe from someone who runs the dealer, or who plays the same court twice, which counts in the records again. Two numbers can also deal the same court.
- If two tabs save within a few milliseconds, one move may be lost. A browser that's killed, or that crashes, can lose about the last minute's moves, and a save that can't be read gives a fresh reign. The page doesn't say so.
- The page waits while the Vizier reckons. With the processor slowed six times, giving up took 2.6 seconds, so a device that's slower still could pass three.
- The line under the chart gets the room that's left, so a window that's only just as tall as the chart cuts it off.
- The drafted decrees overlap each other in a sideways window about 560 to 600 pixels wide.
- The dialog of realms warns of a loss even if "Today's kingdom" would only carry on with the reign.
- The shortcuts go by the letter that's typed, so some don't work on other keyboard layouts.

## The code

| In site/src | What's there |
|-|-|
| rules/ | These are the rules and their claims, with no vars or views. Every move goes through play. choosing picks a court's number, and vizier makes a report from the searches in reckoning. found and never_wrong have only proofs. |
| art/ | These draw the chart and the throne room on 2D canvases. chart_layout places the portraits and shields, for both the drawing and the pointer. |
| game, ceremony, succession | These hold the reign in play, read out its final decrees, and save or replace it. |
| controls, double_press, keys | controls follows a press from down to up, and keys has the shortcuts. |
| sharing, sound, wording | These have the links, the noises and the phrases that several views use. |
| app, and each `_view` | These have the markup, and app has the claims about the whole page. |
| player.tests, ruler.tests | The page tests share these steps, and these measurements of the chart. |

The page uses Stet's look, icons, dialog, tabs, toasts, tooltips and shortcuts. It leaves two parts that might have fitted. extra/gestures is for panning and zooming, and the chart does neither. It also knows nothing of a finger that slides onto the chart. extra/undo has little to undo here, since a trial can't be unseen and a circle goes back with one drag.
