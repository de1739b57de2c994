# Lunch Under the Steamroller

This is a puzzle game about folding things in your head. A decorated carton tumbles into the road and shows you all its sides, and a steamroller presses it open. Your job is to say which of the flat patterns on the asphalt was your lunch.

A week has fifteen lunches: cubes, cheese wedges, juice boxes, and two kinds of eight-sided sweets packet. Wrong patterns begin with a picture that was never there, go on to swap two, and end with just one turned.

## Starting it

The game is a web page written in Stet, whose pages are experimental. You need `stet` and Node 22.15 or later. Run this in the project's folder, and open http://127.0.0.1:8080.

    stet run --watch

## Playing a round

1. Open http://127.0.0.1:8080/?lunch=3&deal=5, which always gives the same cube.
2. Drag the carton to study it, and note which pictures meet at which edges.
3. Press **Flatten it!** The steamroller leaves four patterns.
4. Click pattern A. It folds itself up beside the original, and the two turn to the corner that gives it away. The page says "The cupcake should be where you see the ice cream." A slider unfolds it again, so you can see where that corner came from.
5. Press **Try again**, and click pattern D. The page says "That's your lunch!" and gives you one star.
6. Press **Next carton** to go on, or pick any lunch from the menu at the top. Each new carton is dealt afresh.

You earn three stars from memory, two after a peek, the scissors or both, and one after a miss. A peek or a miss brings out a spare carton to look at. Your best stars for each lunch are kept in the browser. The help lists the keys, except on a phone.

## The bench

While the patterns lie on the road, **Look closer** (L) opens the bench, for free. It shows one pattern as large as it will go, and the spare if that's out. It opens on the first pattern that's neither missed nor crossed off, or on A if there's none.

| Control | Key | What it does |
|-|-|-|
| A letter | A to D | Shows that pattern, and chooses nothing |
| The round arrows | R, Shift+R | Turn it by 30 degrees, on the bench alone |
| Cross off, Restore | X | Dims a pattern that hasn't been folded, so that it can't be chosen. On the road, its click or key only restores it, even if that's doubled or held |
| Scissors and tape | S | Takes them up for the rest of the round, without bringing out the spare |
| A cut edge, or Next edge | E, Shift+E | With the scissors, gives that edge a solid mark and the one that it meets a dotted one, and names their pictures. A click or a tap selects the nearest edge within 44 pixels, or else none |
| Join | J | Tapes those two together, and cuts the first crease on the way from the selected face to the other. The selected face moves, with all that hangs on it, and the rest keeps its angle |
| Undo | U | Takes back this pattern's last join, and leaves it turned as it is |
| As it fell | I | Restores its first cut and angle |
| Fold this one | F | Chooses it |
| Back to the road | Escape | Leaves the bench |

A pattern keeps its new cut on the road, and folds up from it. The patterns there share one scale, so a straggling cut makes them all smaller. Cuts, angles and crossings last through peeks and misses, and a new carton clears them and the scissors.

## The carton that waits

The browser keeps the last carton that was freshly dealt in any tab. Until it's solved, it comes back under "Your lunch is still here" whenever the page opens with no link, or with one that names no puzzle. Nothing is added to the address.

- It comes back as the very same puzzle, with its peek, scissors and misses, but without its cuts, angles and crossings.
- Coming back is free until it's flattened. After that, opening or reloading the page counts as a peek, and the page says so.
- Pages that have the kept carton share one round, whether they're other tabs or ones that Back brings back. A peek, the scissors, a miss or the answer in one counts in all. Flattening it in one shows the patterns in all, for free.
- If it can't be read, the page deals afresh. If the browser won't store it, play goes on with no error and no carton is kept. The page does say when stars couldn't be saved.

## Deals and links

A fresh deal settles all of its patterns first, and then draws one by lot to be the lunch.

- On Monday 1, each pattern has a different picture on one face.
- On Tuesday 3, Wednesday 3, Thursday 3, Friday 2 and Friday 3, each has one picture a different way round. That can be any picture with a clear top, and makes three choices on a triangle and otherwise four.
- The other lunches pick two changes on separate faces, and a pattern has neither, one, the other or both. Monday 2 shows three of those four.

The link button copies a link to the puzzle on show, without your cuts, angles or crossings. A link has a lunch from 1 to 15, and a seed that's any 64-bit whole number. `?lunch=3&deal=5` uses the dealer's second edition, as fresh deals do. `?lunch=3&carton=5` uses its first, where each wrong pattern has one change, so the answer is usually the pattern most like the others. If a link has both, `carton` is the one that's read.

If the browser won't copy a link, one notice shows all of it, scrolling if it has to, with a button to try again. It stays until it's closed, a link is copied or a new carton is dealt.

## The rules that it keeps

1. Exactly one choice folds into the carton, allowing for every rotation of the solid and any symmetry in its pictures. A mirror image is a different carton, and each wrong pattern has a corner that's nowhere on the original.
2. Each pattern is one connected piece, with every face once and no overlaps.
3. Every join works. However a pattern is cut and taped, it keeps rule 2, folds into the same carton and gets the same verdict. Edges that are marked as meeting really meet, and without the scissors none are marked.
4. Three stars mean no peek, no scissors and no miss. A peek and the scissors cost one star between them, and are free after a miss or the answer. Each button and each look costs just what it says. Nothing wins a star back, not even Undo or coming back to the carton, and a solved round's stars are settled on every page that shares it.
5. Neither a replay, nor keeping a carton or failing to, ever lowers your saved stars.
6. A link that has been shared always gives the same puzzle.
7. The patterns don't give the answer away. In a fresh deal each is equally likely to be the lunch, to someone who sees only them, and the bench treats the right one just as it treats the others.
8. For half a second after you ask for a new carton, by its button, the N key or the menu, Enter and Space don't flatten it. The F key works at once.
9. On any screen from 320 by 260 up, the carton is in view as it tumbles, the patterns once they're flat, and both ringed corners at the verdict. The page scrolls to the road whenever there's something new on it, though words and buttons may take scrolling. Each letter, with its tick or cross, stays plainly with its own pattern and covers no face.
10. With text up to 24 pixels, on screens from 360 wide, every stage, the menu and the help fit the width, with no button over any words.

## Limits

- A link is always a replay, even when it's reloaded, and can earn full stars. Its puzzle isn't kept, and it leaves the kept carton alone. So the kept carton's own link shows that carton, and its answer, at no cost.
- Pages share a round only while it's the one that's kept, solved or not. Once another carton is dealt, a page with the old one plays on alone from what it had heard, and can earn more stars. Opening the page with no link deals one, if the last was solved. Pages also play alone if the browser won't store the round.
- A tab that's hidden just after Flatten pauses its steamroller, and shows the rest of the carton's bursting when it's seen again. That costs nothing.
- Saved stars can be lost in three rare ways. If two tabs save in the same few milliseconds, one result is lost. If any part of them can't be read, all are set aside and you aren't told. A browser that's killed can lose its last minute of saves.
- Damage to the kept carton isn't noticed if it leaves a well-formed round, as a changed digit in the seed does.
- A fresh deal comes from one of a million seeds, so a program that tried them all could find the answer from the patterns.
- Beyond rule 10's sizes, buttons may run off the screen. The road has to fit the window, so under about 520 pixels high its words grow less than the rest.
- The game needs sight, since the patterns have no spoken description. It has only been tried in Chromium.

## What's proved, and what's only tested

The proofs are about puzzles, patterns and rounds as data.

- **Rules 1 and 2 are checked on every deal, and rule 2 on every join.** It's proved that nothing skips those checks, and that whatever passes keeps the rules. The proofs take the pictures' symmetries and the five shapes as given, and take a face's sides to be at evenly spaced angles. Those are only tested. It's also only tested that a pattern folds in space as the rules say, and that the dealer finds a puzzle at all.
- **Of rule 3,** it's proved that the edge which is paired with a selected one is on another face, between the same two corners of the carton. It's also proved that Undo removes just the last join, and that "As it fell" gives the first cut. That a join succeeds, cuts the right crease and keeps the verdict is only tested.
- **Rule 4 is proved of a round as one page holds it.** Each move costs what the rule says, no move wins back a star, and a solved round's stars never change. An unsolved round that hears of another page's moves takes the lower stars. That the page makes those moves, shows their prices and passes them to other pages is only tested.
- **Of rule 5,** it's proved that adding a round to your stars never lowers a best, and that keeping a carton writes nothing but a true record of its round, apart from the stars. That anything is saved, and comes back as it was left, is only tested.
- **Of rule 7,** it's proved that each of a fresh deal's patterns is the answer to just one of the puzzles that the lot is drawn from, and that those all have the same patterns. That the lot is even, and that the bench is fair, is only tested.

Everything else is only tested, including rules 6, 8, 9 and 10 and all that's drawn and said. The page tests read the drawings back, and solve each shape from them alone.

## Working on it

    stet test --scripts # runs the tests, which need Chromium
    stet prove          # proves the claims
    stet release        # writes the site to site/dist

| Folder | What it has |
|-|-|
| site/src/rules | Solids, nets, cutting, puzzles, the dealer and the stars, with most of the claims. Start at puzzle.stet |
| site/src/scene | Tumbling, folding, spreading out on the bench and projecting, in floats |
| site/src/state | The page's vars, animations and keys. game.stet has the stage and the moves, and kept.stet shares a round between pages |
| site/src/views | The HTML and SVG, with their style sheets beside them and what they share in parts/. site/style.css says which units to use |
| site/src/testing | The page tests' shared helpers, which driving.tests lists. The tests themselves are beside the code |
| site/test | Scripts for what only a real browser can show |

The page uses Stet's look, dialogs, tabs, toasts, tooltips, shortcuts, icons and gestures. The week's menu is a list of buttons and there's no table to sort, so most other parts don't fit. The bench leaves extra/zoomable, since its pattern has to stay whole, and extra/undo, which keeps its earlier steps where a claim can't reach them. The street has its own colors, which stay the same in dark mode.
