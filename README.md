# Lunch Under the Steamroller

A carton tumbles into the road and shows you all its sides. A steamroller presses it open. Which of the flat patterns on the asphalt was your lunch?

Drag the carton to study it, press **Flatten it!**, and pick a pattern. It folds itself up beside the original, and if it's wrong, the two turn to the corner that gives it away. A slider unfolds it again, so you can see where that corner came from. You get three stars from memory, two after a peek, the scissors or both, and one after a miss.

A week has fifteen lunches: cubes, cheese wedges, juice boxes, and two kinds of eight-sided sweets packet. Wrong patterns begin with a picture that was never there, go on to swap two, and end with just one turned. In between, a wrong pattern can have two changes. Each new carton is dealt afresh, and an unfinished carton waits for you if the page is closed. Your best stars are kept in the browser, and the link button copies a puzzle for a friend. The help lists the keys, except on a phone.

    stet run --watch    # serves it at http://127.0.0.1:8080
    stet test --scripts # needs Node 22.15 or later, and Chromium
    stet prove
    stet release        # writes the site to site/dist

It's written in Stet, whose pages are experimental. It has only been tried in Chromium.

## The bench

While the patterns lie on the road, **Look closer** (L) opens the bench, for free. It shows one pattern as large as it will go, and the spare if that's out. It opens on the first pattern that's neither missed nor crossed off, or on A if there's none.

| On the bench | Key | What it does |
|-|-|-|
| A letter | A to D | Shows that pattern, and chooses nothing |
| The round arrows | R, Shift+R | Turn it by 30 degrees. It keeps that angle on the bench, but not on the road |
| Cross off, Restore | X | Dims a pattern that hasn't been folded, here and on the road. It can't be chosen then, and on the road its click or key only restores it |
| Scissors and tape | S | Takes them up for the rest of the round. They cost the same star as a peek, so they're free after a peek, a miss or the answer. They don't bring out the spare |
| A cut edge, or Next edge | E, Shift+E | With the scissors, marks that edge and the one that it meets when folded, and names their pictures |
| Join | J | Tapes those two together, and cuts the first crease on the way from the selected edge's face to the other. That face moves, with all that still hangs on it, and the rest keeps its angle |
| Undo | U | Takes back this pattern's last join, and leaves it turned as it is |
| As it fell | I | Restores its first cut and angle. Like Undo, it gives back no star |
| Fold this one | F | Chooses it |
| Back to the road | Escape | Leaves the bench |

A pattern keeps its new cut on the road, and folds up from it. Cuts, angles and crossings last through peeks and misses, and a new carton clears them and the scissors. A link has none of them. The patterns on the road share one scale, so a straggling cut makes them all smaller.

A click or a tap selects the nearest cut edge within 44 pixels, and one that's farther off selects none. The selected edge gets a solid mark, and its partner a dotted one. A double click or a held key restores a crossed-off pattern, and doesn't go on to fold it.

## The carton that waits

The last carton that was freshly dealt in this browser is kept. Until it's solved, it comes back when the page opens with no link, or with one that names no puzzle, and tumbles in again under "Your lunch is still here". Nothing is added to the address.

- **It's the same round.** Its peek, its scissors and its misses come back with it. Cuts, angles and crossings don't.
- **Once it's been flattened, opening or reloading the page is a peek,** as rule 11 requires. That leaves two stars at most and brings out the spare, and the page says so. Before it's flattened, coming back is free.
- **Only one is kept.** "Next carton" and the menu deal afresh, and the latest deal in any tab takes its place.
- **Pages that have the kept carton share its round,** whether they're other tabs or ones that Back brings back. A peek or a miss in one counts in all, and once it's solved in one it's solved in all, for the same stars.
- **Flattening it in one page flattens it in all.** The others show its patterns in place of the carton, and nothing is charged.
- **A link's puzzle isn't kept,** and playing it leaves the kept carton alone, even if they're the same puzzle.
- **If it can't be read,** the page deals afresh. If the browser won't store it, play goes on with no error, and nothing is kept, so that an older carton or a lost star can't come back. The page still says when stars couldn't be saved.

## Deals and links

A fresh deal settles all of its patterns first, and then draws one by lot to be the lunch.

| Lunches | The patterns on the road |
|-|-|
| Monday 1 | Each has a different picture on one face |
| Tuesday 3, Wednesday 3, Thursday 3, Friday 2 and Friday 3 | Each has one picture a different way round. That can be any picture with a clear top. On a triangle it makes three choices, and otherwise four |
| The others | Two changes are picked, on separate faces, and a pattern has neither, one, the other or both. Monday 2 shows three of those four |

A link has one of two forms. Lunches are numbered from 1 to 15, and the seed is any 64-bit whole number. The link button copies the form that gives the puzzle on show. If the browser won't copy it, a notice has the whole link to select, and a button to copy it again. There's one such notice at most, and it stays until it's closed, a link is copied or a new carton is dealt. A link that's too long for the screen scrolls inside it.

| Link | What it gives |
|-|-|
| `?lunch=3&deal=5` | A puzzle as they're dealt now, by the dealer's second edition |
| `?lunch=3&carton=5` | The puzzle that it always gave, by the first edition. Each wrong pattern has one change, so the answer is usually the pattern most like the others. If a link has both `carton` and `deal`, it's read this way |

## The rules that it keeps

1. Exactly one choice folds into the carton, allowing for every rotation of the solid and any symmetry in its pictures. A mirror image is a different carton.
2. Each pattern is one connected piece, with every face once and no overlaps.
3. Each wrong pattern has a corner that's nowhere on the original.
4. Once a round is solved its stars can't change, on any page that shares it, and a replay never lowers your best. Reloading a link counts as a replay.
5. A link that has been shared always gives the same puzzle.
6. In a freshly dealt puzzle, each pattern on the road is equally likely to be the lunch, to someone who sees only the patterns.
7. For half a second after a player asks for a new carton, by its button, the N key or the menu, Enter and Space don't flatten it. The F key works at once.
8. No letter, with or without its tick or cross, covers a face, on any screen from 320 by 260 up. Each stays plainly with its own pattern.
9. However a pattern is cut and taped, it keeps rule 2, folds into the same carton, and gets the same verdict. Every join works.
10. Edges that are marked as meeting really meet when the pattern is folded. Without the scissors, none are marked.
11. Three stars mean no peek, no scissors and no miss. Each button says truly what it will cost, and a look that's said to cost a star has cost it.
12. The bench treats the right pattern just as it treats the others.
13. A carton that comes back is the very puzzle that was left, and coming back wins back no star.
14. Keeping a carton, or failing to, never loses saved stars.
15. On any screen from 320 by 260 up, the carton is in view as it tumbles, the patterns once they're flat, and both ringed corners at the verdict. The page scrolls to the road whenever there's something new on it, and words and buttons may take scrolling.
16. With text up to 24 pixels, on screens from 360 wide, every stage, the menu and the help fit the width, with no button over any words.

## Limits

- A link is always a replay, and can earn full stars. That goes for the kept carton's own link too, so opening it in another tab shows that carton, and its answer, at no cost to the kept round.
- Pages share a round only while it's the one that's kept, solved or not. Once another carton has been dealt, a page that still shows the old one plays on alone, with what it had heard of, and so can earn more stars for it. Opening the page with no link deals one, if the last was solved. Pages play alone too if the browser won't store the round.
- Saved stars can be lost in two rare ways. If two tabs save in the same few milliseconds, one result is lost. If any part of the saved stars can't be read, all are set aside and the player isn't told.
- A tab that's hidden just after Flatten pauses its steamroller, and shows the rest of the carton's bursting when it's seen again. That costs nothing.
- Large text is fitted up to 24 pixels, on screens from 360 wide. Beyond that, buttons may run off the screen. The road has to fit the window, so under about 520 pixels high the words on it grow less than the rest.
- The game needs sight. The patterns have no spoken description.

## What's proved, and what's only tested

The proofs are about puzzles, rounds and patterns as data. That the page draws them truly, and that each button and key makes the right move, is only tested.

### Rules 1 to 3

The dealer proposes puzzles at random, and **rules 1 to 3 are checked on every deal.** Each shape is checked too, to see that its faces are convex and fit together. It's proved that no puzzle can skip those checks, and that in one which passes:

- One pattern matches the carton, and no other does, however it's turned. There's at least one other.
- Every way to turn the shape is tried, and no mirror image is. A carton always matches itself.
- The carton and each pattern have one picture for each face.
- A pattern has each face once, at its true size and never mirrored. No two overlap, even slightly.
- A pattern is in one piece, and each crease joins two edges that meet on the carton.
- A wrong pattern's giveaway corner is nowhere on the original.
- When a pattern is lined up with the original, the right one matches all over, and a wrong one has a face that differs at its giveaway corner.

These proofs take each picture's symmetry from the table in pictures.stet, and take a face's sides to be at evenly spaced angles. They can't tell a shape's inside from its outside.

### Rules 4 and 11

A round is one go at one carton. These are proved of a round as one page holds it, so they don't rule out the limits above, where two pages hold the same carton and no longer share it:

- No move changes its carton, wins back a star, or changes the stars once it's solved.
- Three stars are on offer just when there's been no peek, no scissors and no miss. While they are, the spare and the scissors aren't allowed.
- A peek or the scissors cost one star if three are on offer, and otherwise nothing. A miss leaves one star, and the right choice earns all that are left.
- The scissors stay once they're taken up, and don't bring out the spare.
- Looking again at a flattened carton costs the same as a peek. Looking again before that is free, and so is flattening it.
- An unsolved round that hears of another page's moves takes the lower of their stars, and is solved if the other is.
- Adding a solved round to your stars keeps the better score for that lunch, and leaves the other lunches alone. An unsolved round adds nothing.

The compiler also checks that only two functions save anything, one for the stars and one for the kept carton, and that once the page is open, only a fresh deal starts a new round. It wouldn't notice a round that new code read from JSON.

It's only tested that the page puts these rules to use, in state/game.stet. That means judging a choice by the puzzle's own answer, saving the stars that were earned, charging for a flattened carton's return, passing each move and the answer to the other pages, taking the carton away from them once it's flattened, drawing a new seed for each deal, and never putting an earlier round back. It's also only tested that each button gives the right price, and that no edge is selected or joined without the scissors. Page tests keep score through peeks, misses and replays, in two tabs, and with storage that's full. Sixteen runs of random moves on two pages, awake or asleep, are compared with a plain model of one round. site/test/back.mjs tries pages that Chromium's Back button brings back.

Stars are only as safe as the browser's storage. A browser that's killed can lose its last minute of saves, and the limits above have two more ways to lose them.

### Rule 6

For a fresh carton, the dealer makes one puzzle for each pattern, and draws one of them. It's proved that each pattern is the answer to just one of those puzzles, and that they all have the same patterns in the same order.

It's only tested that the draw is even. On 1,000 deals of each lunch, taking the lowest or the highest by each of seven clues, such as a pattern's likeness to the others or its letter, wins within six points of a guess. The draw comes from the seed, so a program that tried all million seeds against the patterns could still find the answer.

### Rules 9 and 10

A join opens the net out afresh, so **rule 2 is checked on every join,** as it is on a deal. It's proved that:

- However a pattern is cut, it's still a pattern of the same shape: in one piece, with each face once and no overlaps.
- The edge that's paired with a selected one is on another face, and runs between the same two corners of the carton.
- A join adds one step to the pattern's history, and Undo removes just the last. "As it fell" gives the first cut, unturned. None of those changes a crossing.
- Choosing a pattern that's crossed off restores it, and one that's been folded is never crossed off.

It's only tested that the page shows the latest cut, that a new cut keeps its pictures and its verdict, and that a pattern isn't folded as it's restored.

It's also only tested that a join succeeds and cuts the right crease. That's tried on every cut edge of all 9,327 ways to cut the five shapes, against a plain model. On deals of every lunch in both editions, fifty joins at random keep each pattern's count of cut edges and its verdict. Other tests fold new cuts in space, and see each edge come to its partner. On one deal of each shape, a page test reads every pair of marks on the right pattern, and finds that edge on the carton as it's drawn. Another folds new cuts beside untouched ones, and compares their words, rings and faces.

### Rules 13 and 14

It's proved that:

- Whatever is saved of a carton is a true record of its round, with its edition, lunch, seed, peek, scissors and misses.
- Keeping a carton, or failing to, writes and removes nothing but that record, which is stored apart from the stars.
- The record is only removed after a save has failed, so solving a round doesn't erase it.
- A record that's marked as solved is never picked to come back when the page opens.

**That the carton comes back, and as it was left, is only tested.** The proofs would still hold if nothing were saved, or if the page changed the record as it read it. The tests try a reload, a closed tab, a solved carton, links, several tabs, and storage that's damaged or full. That the same edition, lunch and seed give the same puzzle is rule 5, which is only tested too. Damage that leaves a well-formed round, such as a changed digit in the seed, isn't noticed.

### Only tested

- **Rule 5.** The tests hold a fingerprint of 23 deals of each level in each edition, and follow links of both forms to the screen and the clipboard. A change to the dealer or the levels has to leave those as they are.
- **Rule 7,** for each way of asking, just before the half second is up and just after.
- **Rule 8,** on seven deals that have every shape among them, at thirteen sizes of screen, with and without the marks and the spare. Five more have every pattern cut anew.
- **Rule 12.** On one deal, each pattern gets the same words and buttons after the same moves.
- **Rule 15,** on two deals at three short screens, and after every button on the sidewalk at five. It's also tried after the menu, a reload, Back and another tab's moves.
- **Rule 16,** on one deal at 54 screens with text of 16, 20 and 24 pixels, and on another at two, in site/test/large_text.mjs. It uses whatever font the machine has.
- **The notice for a link that wasn't copied,** with addresses of up to 2,000 characters, at eight sizes of screen. That's in site/test/notice.mjs.
- **The bench's drawing:** that the faces which stay keep their angle, that a flap goes from the one cut to the other, and that a tube is whole at twelve angles, with each edge open to a tap and to the keys. That a crossing looks unlike a miss was checked by eye.
- **That the dealer finds a puzzle,** and makes it by its level's tricks. Checks that refused everything would satisfy the proofs.
- **That the five solids are the shapes they're meant to be, and printed side out.** Their numbers of rotations and nets are compared with the known ones, such as the cube's 24 and 11. Each rotation is rigid in space, and turns each face by the angle that the rules use.
- **That a pattern really folds as the rules say.** A second method folds the dealer's patterns in space and tries them against the carton each way round, at every level.
- **That each picture has just the symmetry in the table,** and looks like no other. site/test/pictures.mjs compares their pixels in Chromium, at all twelve turns. It only runs with `--scripts`.
- **All that's drawn and said.** Page tests solve each shape from the SVG alone, by noting which pictures meet at which edges. On one deal of every level in each edition, and on some with two differences at a corner, they fold each pattern and read back the rings, the outlines, the explanation and the saved stars. Others see every side in the tumble, and interrupt the tumble, the steamroller and the fold.
- **That the style sheets show what the SVG says,** with no pattern mirrored, cut off or laid over another. That's tried on three shapes, at three sizes of screen. On one deal, every stage's words and controls are found on the page at sixty sizes, from 320 by 260 up, though on a short screen it takes scrolling to see them all.
- **That the advice is enough.** On 300 deals of each level in each edition, a player who remembers just what they're told to can pick the answer. An explanation has one sentence for each face that differs at its corner.
- **That the original is turned to meet a pattern that folds up facing another way.** A few deals of Monday 3, Tuesday 2 and Wednesday 2 need that, and a page test reads back one of each. `line_up` is also tried on made-up patterns, at every rotation.

## The code

| Folder in site/src | What it has |
|-|-|
| rules/ | Solids, nets, cutting, puzzles, the dealer and the stars, with all of the claims but four in app.stet, four in state/kept.stet, and a tested one in each of state/bench.stet and state/game.stet. Start at puzzle.stet |
| scene/ | Tumbling, folding, spreading out on the bench and projecting, in floats |
| state/ | The page's vars and animations, the keys, the link and the kept carton |
| views/ | The HTML and SVG, with their style sheets beside them |

It uses Stet's look, dialogs, tabs, toasts, tooltips, shortcuts, icons and gestures. The week's menu is a list of buttons, and nothing here is a table to sort, so most other parts don't fit. The bench leaves extra/zoomable, since its pattern has to stay whole, and extra/undo, which keeps its earlier steps where a claim can't reach them. The street has its own colors, which stay the same in dark mode.
