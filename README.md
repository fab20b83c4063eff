# The Sinking Throne

A deduction game in a web page. Each courtier secretly approves of the decrees inside a circle on a chart of taxes and festivals. Your throne stands one notch high for each courtier who approves of the latest decree, and that's all that you're told.

1. **Try.** Pick points on the chart, and watch the throne.
2. **Map.** Place and drag each courtier's circle until the map explains every trial. A trial is gold while it's in too few circles, and red in too many.
3. **Decree.** Proclaim three decrees. If they leave anyone out, you go in the moat.

A win earns a crown, a true map a second, and keeping to par a third. There are four realms, of three to six courtiers, and a daily court. A link gives a friend the same court. It works by mouse, touch or keyboard, and "How to rule" lists the keys.

It's written in Stet, whose pages are experimental, and it has been tried only in Chromium.

    stet run --watch    # serves it at http://127.0.0.1:8080
    stet test           # runs the tests, which need Node 22.15 or later and Chromium
    stet prove          # proves the claims
    stet release        # writes the site to site/dist

## Pointing at the chart

A portrait or a shield that would hide something on its dot is drawn small, beside it.

- Pointing anywhere on a portrait or a shield means the dot that it belongs to, for the sights, the line under the chart, a click and the start of a drag. Where two overlap, the one on top counts. A portrait's shadow and the rings round a dot aren't part of either.
- Everywhere else, the nearest dot is meant.
- A press that never leaves its dot, or what shows of that dot's portrait and shield, is a click on that dot. Once it has left them it's a drag, and follows the nearest dot, whatever it passes over.

So dragging a portrait moves that courtier and nobody else, and a click on a portrait or a shield never acts on another dot. No mark covers the center of another dot, so each can always be picked there.

## The rules, and what's proved

These are proved for every court and every order of moves, in site/src/rules.

- **The height of a decree is exactly the number of circles that contain it, with edges inside.** That holds for every trial on record, and for each final decree as it's read out.
- **Courtiers never move during a reign.** Neither a trial nor the proclamation changes the court.
- **A court is dealt only if three decrees on the chart cover all of its members.** So any unfinished reign can still be won.
- Each courtier's circle has the size that's listed for them, and its center is never on the chart's rim.
- A new point is accepted as a trial exactly when the reign is unfinished and has trials left. A point that was tried before costs nothing.
- A reign is won, and earns a crown, exactly when its three decrees please everyone. It can be proclaimed only once, and it doesn't hand over its court until then.
- A trial counts as explained exactly when the circles that it's compared with give its height.
- The check behind the rings, which mark where a circle could still be, never rules out the true place.

## What's only tested

No claim covers what the page draws or how it calls the rules. Page tests play it by pointer, touch and keys, with interrupted gestures, reloads and two tabs. They read back its words and figures, and pixels of the throne, the circles and the markers. These are only tested too:

- The rules for pointing, above. The pointer is compared with the painted pixels on crowded charts, in four windows. Every portrait's and shield's place is tried against every dot's center.
- That dealing finishes without a panic. It's tried for every courtier around every decree.
- That a saved reign comes back as it was, and that a link gives the same court.
- The crowns for the map and for par, the records, the forecast under the draft, and the names of those whom each final decree pleases.

The tests tell one painted digit from another, but which digit it is was checked by eye, as were the characters. The sounds are played in the tests, but nobody has listened to them.

## Choices where the brief is silent

- The chart has 13 by 13 points, for taxes of 0 to 60% and 0 to 12 festival days. A radius is counted in steps between points, and each courtier's is known.
- Trials are limited. The limits and pars are in rules/realm.stet, and nothing promises that a given court can be mapped within them.
- The dealer looks for a court in which no two ideals are the same, and which needs all three decrees (two, in a barony). After 200 tries it takes any that can be won.
- A map is true if it gives the right height at every point.
- The throne is at no notches before the first trial. It stays at the last decree's height even after a loss, when it's the monarch who goes in the moat.
- One reign is saved at a time, and all tabs share it. An abandoned reign isn't counted as a loss.
- A court follows from its realm and number, so the secret isn't safe from someone who runs the dealer, or who plays the same court twice. A change to the dealer would change the courts of saved reigns and old links.

## The code

| In site/src | What's there |
|-|-|
| rules/ | The rules and their claims, with no vars or views |
| art/ | The drawing of the chart and the throne room, on 2D canvases. chart_layout places the marks, for both the drawing and the pointer |
| game, ceremony, succession | The reign in play, its final reading, and saving or replacing it |
| controls, keys, sharing, sound | Input, links and noises |
| app, and each `_view` | The markup |

The page uses Stet's look, icons, dialog, tabs, toasts, tooltips and shortcuts. It leaves two parts that might have fitted. extra/gestures is for panning and zooming, and the chart does neither. extra/undo has little to undo here, since a trial can't be unseen and a circle goes back with one drag.
