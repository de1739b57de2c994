# Lunch Under the Steamroller

A carton tumbles into the road and shows you all its sides. A steamroller presses it open. Which of the flat patterns on the asphalt was your lunch?

Drag the carton to study it, press **Flatten it!**, and pick a pattern. It folds itself up beside the original, and if it's wrong, the two turn to the corner that gives it away. A slider unfolds it again, so you can see where that corner came from. You get three stars from memory, two after a peek, and one after a miss.

A week has fifteen lunches: cubes, cheese wedges, juice boxes, and two kinds of eight-sided sweets packet. Wrong patterns begin with a picture that was never there, go on to swap two, and end with just one turned. Every carton is dealt afresh, your best stars are kept in the browser, and the link button copies a puzzle for a friend. The help lists the keys. It's a puzzle for the eyes, and the patterns have no spoken description.

    stet run --watch    # serves it at http://127.0.0.1:8080
    stet test           # needs Node 22.15 or later, and Chromium
    stet prove
    stet release        # writes the site to site/dist

It's written in Stet, whose pages are experimental. It has only been tried in Chromium.

## The rules that it keeps

1. Exactly one choice folds into the carton, allowing for every rotation of the solid and any symmetry in its pictures. A mirror image is a different carton.
2. Each pattern is one connected piece, with every face once and no overlaps.
3. Each wrong pattern has a corner that's nowhere on the original.
4. A solved puzzle's stars can't change, and a replay never lowers your best.

## What's proved, and what's only tested

The dealer proposes puzzles at random, and **rules 1 to 3 are checked on every deal.** What's proved is that no puzzle can be made without passing the checks, and that these are true of one that does:

- A solid's list of rotations has every way to move it that keeps its edges' lengths, joins and order, and nothing else.
- Under those rotations, the answer's pictures match the carton's, and no other choice's do.
- A pattern's panels are the true size of their faces, and printed side up. Each but the first is creased to an earlier one along an edge that they share on the carton, each face comes once, and a straight line separates any two. This is in whole numbers, with no tolerance.
- A wrong choice's giveaway corner matches the original under no rotation.

Rule 4 is proved of the types that hold an attempt and the best stars. That the page feeds them properly is tested.

These are only tested:

- **That the dealer finds a puzzle,** and makes it by its level's tricks. Checks that refused everything would satisfy the proofs.
- **That the five solids are described correctly,** including the angle of each side. Their numbers of rotations and nets are compared with the known ones, such as the cube's 24 and 11.
- **That a pattern really folds as the rules say.** A second method folds the dealer's patterns in space and tries them against the carton each way round, at every level.
- **All that's drawn and said.** Page tests solve each shape from the SVG alone, by noting which pictures meet at which edges. Others read back the rings, the explanations and the stars, and interrupt the tumble, the steamroller and the fold.

A symmetric picture is drawn by repeating one motif, so it has the symmetry that the rules give it. That no picture has any more was checked by eye.

## The code

| Folder in site/src | What it has |
|-|-|
| rules/ | Solids, nets, puzzles, the dealer and the stars, with all of the claims. Start at puzzle.stet |
| scene/ | Tumbling, folding and projecting, in floats |
| state/ | The page's vars and animations, the keys and the link |
| views/ | The HTML and SVG, with their style sheets beside them |

It uses Stet's look, dialogs, toasts, tooltips, shortcuts, icons and gestures. The week's menu is a list of buttons, and nothing here is a table to sort or a picture to pan, so the other parts don't fit. The street has its own colors, which stay the same in dark mode.
