# Lunch Under the Steamroller

A carton tumbles into the road and shows you all its sides. A steamroller presses it open. Which of the flat patterns on the asphalt was your lunch?

Drag the carton to study it, press **Flatten it!**, and pick a pattern. It folds itself up beside the original, and if it's wrong, the two turn to the corner that gives it away. A slider unfolds it again, so you can see where that corner came from. You get three stars from memory, two after a peek, the scissors or both, and one after a miss.

A week has fifteen lunches: cubes, cheese wedges, juice boxes, and two kinds of eight-sided sweets packet. Wrong patterns begin with a picture that was never there, go on to swap two, and end with just one turned. In between, a wrong pattern can have two changes. Each new carton is dealt afresh, and an unfinished carton waits for you if the page is closed. Your best stars are kept in the browser, and the link button copies a puzzle for a friend. The help lists the keys, except on a phone.

    stet run --watch    # serves it at http://127.0.0.1:8080
    stet test --scripts # needs Node 22.15 or later, and Chromium
    stet prove
    stet release        # writes the site to site/dist

It's written in Stet, whose pages are experimental. It has only been tried in Chromium.

## The bench

While the patterns lie on the road, **Look closer** (L) opens the bench, for free. It shows one pattern as large as it will go, and the spare if that's out. It opens on the first pattern that's neither missed nor crossed off, or on A if there's none.

| On the bench | Key | What it does |
|-|-|-|
| A letter | A to D | Shows that pattern, and chooses nothing |
| The round arrows | R, Shift+R | Turn it by 30 degrees. It keeps that angle on the bench, but not on the road |
| Cross off, Restore | X | Dims a pattern that hasn't been folded, here and on the road. It can't be chosen then, and on the road its click or key only restores it |
| Scissors and tape | S | Takes them up for the rest of the round. They cost the same star as a peek, so they're free after a peek, a miss or the answer. They don't bring out the spare |
| A cut edge, or Next edge | E, Shift+E | With the scissors, marks that edge and the one that it meets when folded, and names their pictures |
| Join | J | Tapes those two together, and cuts the first crease on the way from the selected edge's face to the other. That face moves, with all that still hangs on it, and the rest keeps its angle |
| Undo | U | Takes back this pattern's last join, and leaves it turned as it is |
| As it fell | I | Restores its first cut and angle. Like Undo, it gives back no star |
| Fold this one | F | Chooses it |
| Back to the road | Escape | Leaves the bench |

A pattern keeps its new cut on the road, and folds up from it. Cuts, angles and crossings last through peeks and misses, and a new carton clears them and the scissors. A link has none of them. The patterns on the road share one scale, so a straggling cut makes them all smaller.

A click or a tap selects the nearest cut edge within 44 pixels, and one that's farther off selects none. The selected edge gets a solid mark, and its partner a dotted one. A double click or a held key restores a crossed-off pattern, and doesn't go on to fold it.

## The carton that waits

The last carton that was freshly dealt in this browser is kept until it's solved. It comes back when the page opens with no link, or with one that names no puzzle, and tumbles in again under "Your lunch is still here". Nothing is added to the address.

- **It's the same round.** Its peek, its scissors and its misses come back with it. Cuts, angles and crossings don't.
- **Once it's been flattened, seeing it again is a peek,** as rule 11 requires. That leaves two stars at most and brings out the spare, and the page says so. Before it's flattened, coming back is free.
- **Only one is kept.** "Next carton" and the menu deal afresh, and the latest deal in any tab takes its place. Tabs that have the kept carton share its round, so a peek or a miss in one counts in all.
- **A link's puzzle isn't kept,** and playing it leaves the kept carton alone, even if they're the same puzzle.
- **If it can't be read,** the page deals afresh. If the browser won't store it, play goes on with no error, and nothing is kept, so that an older carton or a lost star can't come back. The page still says when stars couldn't be saved.

## Deals and links

A fresh deal settles all of its patterns first, and then draws one by lot to be the lunch.

| Lunches | The patterns on the road |
|-|-|
| Monday 1 | Each has a different picture on one face |
| Tuesday 3, Wednesday 3, Thursday 3, Friday 2 and Friday 3 | Each has one picture a different way round. That can be any picture with a clear top. On a triangle it makes three choices, and otherwise four |
| The others | Two changes are picked, on separate faces, and a pattern has neither, one, the other or both. Monday 2 shows three of those four |

A link has one of two forms. Lunches are numbered from 1 to 15, and the seed is any 64-bit whole number. The link button copies the form that gives the puzzle on show.

| Link | What it gives |
|-|-|
| `?lunch=3&deal=5` | A puzzle as they're dealt now, by the dealer's second edition |
| `?lunch=3&carton=5` | The puzzle that it always gave, by the first edition. Each wrong pattern has one change, so the answer is usually the pattern most like the others. If a link has both `carton` and `deal`, it's read this way |

## The rules that it keeps

1. Exactly one choice folds into the carton, allowing for every rotation of the solid and any symmetry in its pictures. A mirror image is a different carton.
2. Each pattern is one connected piece, with every face once and no overlaps.
3. Each wrong pattern has a corner that's nowhere on the original.
4. Once a round is solved its stars can't change, and a replay never lowers your best. Reloading a link counts as a replay.
5. A link that has been shared always gives the same puzzle.
6. In a freshly dealt puzzle, each pattern on the road is equally likely to be the lunch, to someone who sees only the patterns.
7. For half a second after a player asks for a new carton, by its button, the N key or the menu, Enter and Space don't flatten it. The F key works at once.
8. No letter, with or without its tick or cross, covers a face, on any screen from 320 by 260 up. Each stays plainly with its own pattern.
9. However a pattern is cut and taped, it keeps rule 2, folds into the same carton, and gets the same verdict. Every join works.
10. Edges that are marked as meeting really meet when the pattern is folded. Without the scissors, none are marked.
11. Three stars mean no peek, no scissors and no miss. Each button says truly what it will cost.
12. The bench treats the right pattern just as it treats the others.
13. A carton that comes back is the very puzzle that was left, and coming back wins back no star.
14. Keeping a carton, or failing to, never loses saved stars.

## Limits

- A reloaded link is a replay, and can earn full stars.
- Tabs share a round only while its carton is kept. A tab that still shows it after it's been solved or replaced plays on alone, with the peeks and misses that it had heard of. And a second tab that was opened before the carton was flattened costs nothing until it's flattened there too.
- Saved stars can be lost in two rare ways. If two tabs save in the same few milliseconds, one result is lost. If any part of the saved stars can't be read, all are set aside and the player isn't told.
- The game needs sight. The patterns have no spoken description.

## What's proved, and what's only tested

### Rules 1 to 3

The dealer proposes puzzles at random, and **rules 1 to 3 are checked on every deal.** Each solid is checked as it's made, too: its faces' outlines have to be convex, and each edge has to join just two of them, which agree on its length. What's proved is that no puzzle can be made without passing those checks, and that these are true of one that does:

- The sides on which cartons are compared are exactly the sides of the faces from which patterns are cut, with their true lengths and neighbors. Each crease joins two sides that are glued together on the carton.
- A solid's list of rotations has every way to move it that keeps its edges' lengths, joins and order, and nothing else. A carton always matches itself.
- The carton and each pattern have exactly one print for each face.
- Under those rotations, the answer's pictures match the carton's, and no other choice's do. There's at least one other choice.
- A pattern's panels are the true size of their faces' outlines, and never their mirror images. Each but the first is creased to an earlier one along an edge that they share on the carton, each face comes once, and a straight line separates any two. This is in whole numbers, with no tolerance.
- A wrong choice's giveaway corner matches the original under no rotation.
- The rotation that's kept with a choice, for lining it up, is one of the solid's. The answer matches the carton under it, and a wrong choice has a face at its giveaway corner that doesn't.

These proofs take each picture's symmetry from the table in pictures.stet, and take a face's sides to be at evenly spaced angles. They can't tell a solid's inside from its outside. They stop at the puzzle's data, and say nothing of what's drawn.

### Rules 4 and 11

It's proved that:

- No move in a round changes its carton, wins back a star, or changes the stars once it's solved.
- Three stars are on offer just when there's been no peek, no scissors and no miss. The scissors can't be held then, unless the puzzle is solved. Once taken up they stay, and they don't bring out the spare.
- A peek or the scissors cost nothing when `is_help_free` says so, and otherwise one star. That the buttons' words follow it is only tested.
- A peek or the scissors leave at most two stars on offer, and a miss leaves one. The right choice earns all that are left, and the rules allow no second look at the carton while three are still to be won.
- Crediting a solved round sets its own level's best to the greater of the two, and leaves the other levels alone. An unsolved round earns nothing.
- Looking again at a flattened carton, or flattening it a second time, leaves at most two stars on offer and costs nothing more. Before it's flattened, looking again changes nothing, and flattening is free. An unsolved round that catches up with another tab's has the lower of their stars.
- No handler on the page saves anything except through `keep_stars` or `kept.write`, calls `Round.new` or `Attempt.new` except through `fresh_lunch`, or calls `kept.read` except through `kept_round`. The compiler checks these. Today a round can't be made without those three calls, but nothing stops a file from adding another way, such as reading one from JSON.

That stops at state/game.stet, the only file that can change the round. It's only tested that `keep_stars` just credits the round, that `fresh_lunch` draws a new seed, that a carton which comes back is charged for its second look, that each move in it is saved and reaches the other tabs, that a choice is judged against the puzzle's own answer, and that the file never puts an earlier round back. Page tests keep score beside the page through peeks, misses and replays, in two tabs, and with storage that's full. Others mix in the scissors, and a tested claim checks as they run that no edge is selected or joined without them.

Stars are only as safe as the browser's storage. A browser that's killed can lose its last minute of saves, and the limits above have two more ways to lose them.

### Rule 6

It's proved that if `with_each_answer` accepts some patterns, it gives one puzzle for each, with that pattern as its answer, and that all of them have the very same patterns in the same order.

It's only tested that a fresh carton is an even draw from those. On 1,000 deals of each lunch, taking the lowest or the highest by each of seven clues, such as a pattern's likeness to the others or its letter, wins within six points of a guess. The draw comes from the seed, so a program that tried all million seeds against the patterns could still find the answer.

### Rules 9 and 10

A join opens the net out afresh, so **rule 2 is checked on every join,** as it is on a deal. It's proved that:

- Each cut that a pattern has, or can go back to, is a net of the solid that was dealt, with every face. So all that's proved above of a pattern's panels and creases holds for it. The bench keeps no pictures or verdicts, and those still come from the puzzle.
- An edge's partner is on another face, and runs between the same two corners of the carton.
- A join adds one step for Undo, which takes back just the last. "As it fell" gives the net that was dealt, unturned. None of those changes a crossing.
- Choosing a sheet that's crossed off only restores it, and one that's been folded is never crossed off.

It's only tested that a join succeeds and cuts the right crease. That's tried on every cut edge of all 9,327 ways to cut the five shapes, against a plain model. On deals of every lunch in both editions, fifty joins at random keep each pattern's count of cut edges and its verdict. Other tests fold new cuts in space, and see each edge come to its partner. On one deal of each shape, a page test reads every pair of marks on the right pattern, and finds that edge on the carton as it's drawn. Another folds new cuts beside untouched ones, and compares their words, rings and faces.

### Rules 13 and 14

It's proved that whatever `kept.write` saves reads back as the very round that it was given, with its edition, lunch, seed, peek, scissors and misses, and that it writes and removes only its own key, which isn't the stars'. A round that's read back is never a solved one.

It's only tested which carton is kept and when it comes back: after a reload or a closed tab, beside links, in several tabs, and with storage that's damaged or full. That the same edition, lunch and seed give the same puzzle is rule 5, which is only tested too. Damage that leaves a well-formed round, such as a changed digit in the seed, isn't noticed.

### Only tested

- **Rule 5.** The tests hold a fingerprint of 23 deals of each level in each edition, and follow links of both forms to the screen and the clipboard. A change to the dealer or the levels has to leave those as they are.
- **Rule 7,** for each way of asking, just before the half second is up and just after.
- **Rule 8,** on seven deals that have every shape among them, at thirteen sizes of screen, with and without the marks and the spare. Five more have every pattern cut anew.
- **Rule 12.** On one deal, each pattern gets the same words and buttons after the same moves.
- **The bench's drawing:** that the faces which stay keep their angle, that a flap goes from the one cut to the other, and that a tube is whole at twelve angles, with each edge open to a tap and to the keys. That a crossing looks unlike a miss was checked by eye.
- **That the dealer finds a puzzle,** and makes it by its level's tricks. Checks that refused everything would satisfy the proofs.
- **That the five solids are the shapes they're meant to be, and printed side out.** Their numbers of rotations and nets are compared with the known ones, such as the cube's 24 and 11. Each rotation is rigid in space, and turns each face by the angle that the rules use.
- **That a pattern really folds as the rules say.** A second method folds the dealer's patterns in space and tries them against the carton each way round, at every level.
- **That each picture has just the symmetry in the table,** and looks like no other. site/test/pictures.mjs compares their pixels in Chromium, at all twelve turns. It only runs with `--scripts`.
- **All that's drawn and said.** Page tests solve each shape from the SVG alone, by noting which pictures meet at which edges. On one deal of every level in each edition, and on some with two differences at a corner, they fold each pattern and read back the rings, the outlines, the explanation and the saved stars. Others see every side in the tumble, and interrupt the tumble, the steamroller and the fold.
- **That the style sheets show what the SVG says,** with no pattern mirrored, cut off or laid over another. That's tried on three shapes, at three sizes of screen. On one deal, every stage's words and controls are found in sight at sixty sizes, from 320 by 260 up.
- **That the advice is enough.** On 300 deals of each level in each edition, a player who remembers just what they're told to can pick the answer. An explanation has one sentence for each face that differs at its corner.
- **That the original is turned to meet a pattern that folds up facing another way.** A few deals of Monday 3, Tuesday 2 and Wednesday 2 need that, and a page test reads back one of each. `line_up` is also tried on made-up patterns, at every rotation.

## The code

| Folder in site/src | What it has |
|-|-|
| rules/ | Solids, nets, cutting, puzzles, the dealer and the stars, with all of the claims but four in app.stet, three in state/kept.stet and a tested one in state/bench.stet. Start at puzzle.stet |
| scene/ | Tumbling, folding, spreading out on the bench and projecting, in floats |
| state/ | The page's vars and animations, the keys, the link and the kept carton |
| views/ | The HTML and SVG, with their style sheets beside them |

It uses Stet's look, dialogs, tabs, toasts, tooltips, shortcuts, icons and gestures. The week's menu is a list of buttons, and nothing here is a table to sort, so most other parts don't fit. The bench leaves extra/zoomable, since its pattern has to stay whole, and extra/undo, which keeps its earlier steps where a claim can't reach them. The street has its own colors, which stay the same in dark mode.
