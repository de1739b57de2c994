# Reviews

## 2027-01-09, at fc3e284

One small bug, and six gaps for the owner to decide. No puzzle was judged wrongly, and nothing panicked.

### What was tried

All of it was on the built site, in Chromium.

- **Puzzles.** On 126 deals, with every lunch in both editions, a separate checker read the carton's edges from the SVG, and each pattern's creases and marked edges, before and after random joins. Just one pattern matched each time, and the page agreed. None was mirrored or overlapped.
- **The kept carton.** The situations in the ticket's cases, sixteen odd addresses, nine kinds of damage, storage that's really full or refused, frozen tabs, the Back button and a killed browser.
- **Doing things twice.** Double clicks and taps, Enter pressed twice or held, and keys behind a dialog or with Ctrl. None cost a star or skipped a carton's tumble.
- **Random play.** 4,500 keys, clicks and reloads, in one tab and in two, with the saved stars checked after each.
- **Screens.** Each stage at three small sizes by eye, and the tumble and the verdict at ten.

### The bug

**On the smallest screens, the page scrolls the carton and the ringed corner out of sight.**

- *Input.* In a window of 320 by 260, as a desktop's is at 400% zoom, open `?lunch=1&deal=7`. Then scroll up, press F, and press A.
- *Right answer.* The carton is seen to tumble, and the corner that gives A away stays in view. SPEC.md asks for both, and README.md covers screens from that size up.
- *What it did.* The page opened 243 pixels down, and none of the carton was on the screen as it tumbled. Pattern A folded in full view, but as the rings appeared the page jumped down again, and left none of the original on the screen. Scrolling back up works.
- With `?lunch=13&deal=7` on a touch screen, a fifth of the carton shows at 480 by 260, and half at 568 by 260. All of it shows at 320 by 454 and at 667 by 300.

### Gaps for the owner to decide

README.md names each of these, so none is counted as a bug.

1. **A finished round can be finished again for more stars, even in one tab.** In a new browser, flatten Monday 1. Go to `?lunch=3&deal=5`, and then to the page with no link. Flatten the carton that comes back, miss, and solve it for one star. Press Back twice. The same round is there with no miss and "Peek (costs a star)", and its answer now saves three stars. A second tab that was frozen during the miss does the same. That's against rules 4 and 13, and README.md's limit spoke only of other tabs.
2. **A second tab gives a free look.** Open the page in two tabs, and flatten in the first. The second still turns the carton, and says "This second look counts as a peek", but the first earns three stars.
3. **The phone call in the ticket costs a star** if the carton was flattened. So does opening the page in another tab and closing it at once: the first tab's right answer then earns two. The ticket doesn't ask for that, though rule 11 does.
4. **One bad number sets all the stars aside, without a word.** With fourteen 3s and a 4 saved, the page opened on Monday 1, and solving it left three stars in all. The old text stays under `lunch-progress.unread`, which the page never offers.
5. **Two tabs that solve different lunches in the same millisecond lose one result.** That happened in ten tries of ten by a script, and is hardly possible by hand.
6. **With storage full, solving shows "Your changes couldn't be saved on this device."** It's true of the stars, and play goes on. The ticket's case 7 says "Nothing fails".

## 2027-01-09, at 5d8f385

A second look at the same code, where the review above didn't look. It found one more small bug, and one more gap. No stars were lost, and nothing panicked. The bug and the gaps above are still open.

### What was tried

All but the first were on the built site, in Chromium.

- **Rare deals.** A scratch test made 600,000 deals, over every lunch in both editions, and five random joins on each pattern. None hung or panicked. Where a lunch only turns a picture, each explanation named just one turned picture.
- **Rule 8,** on 126 deals at 3,150 random sizes from 320 by 260 up, with and without new cuts, misses and the spare. No letter covered a face or lay nearer another pattern. No pattern was cut off, or lay under "Look closer" or another's button.
- **The bench.** 900 random clicks on turned and recut patterns each selected the nearest edge, or none if it was out of reach, to within five pixels. A thousand joins didn't slow it, and a thousand undos gave back the first drawing.
- **Interruptions.** 4,700 random steps with the animations running, among them keys in the middle of a drag, two fingers, cancelled touches and resizing. A drag that ends outside the road or under a dialog doesn't stick, and a tap that closes the help doesn't reach a pattern.
- **Stars** survive closing or reloading the instant after the answer, and solving on an old page that the Back button brings back.
- **Links** with seeds at both ends of 64 bits, and either side of 2^53, are copied exactly.
- **By eye:** half-folded patterns from five sides, dark mode, forced colors and large text.

### The bug

**If the browser won't copy a long link, the notice runs off the screen and can't be closed by mouse or touch.**

- *Input.* Deny the site the clipboard. On a touch screen of 360 by 640, open `?lunch=14&deal=9223372036854775807`, flatten the carton and press the link button. An ordinary six-digit deal does the same if the site's own address is long: one of 47 characters did, and one of 34 didn't.
- *Right answer.* The notice shows the whole link, since that's now the only way to get it, and can be closed, since it lies over the patterns and never goes by itself.
- *What it did.* The link ran out of the notice and off the right of the screen, and so did the × button. The notice hid most of patterns A and B. With the long address, it outlasted a tap, swipes left and up, half a minute and a new carton. Each press of the link button adds another below it. The × is off the screen at 1280 by 800 too, though Tab and Enter reach it there.

### A gap for the owner to decide

README.md's rules allow this, so it isn't counted as a bug. It follows the six above.

7. **A carton's own link gives away its answer for free.** Flatten a fresh Monday 1, copy its link, and open that in another tab. Miss there, and then solve it for one star. The first tab hasn't heard of the miss, and the same letter there saves three stars. Rule 11 says that three stars mean no peek and no miss, but the ticket says that a link leaves the kept carton alone.

### Noticed, and not counted

- On a phone, "Peek (costs a star)" takes the place of "Back to the road". A second tap there is ignored after 460 ms, and costs a star after 520.
- With forced colors, a crossed-off letter loses its stroke, so the bench's row of letters doesn't show which are crossed off. In the light scheme, the menu's number for the present lunch can't be read.
- With the browser's text at 24 pixels on a screen 390 wide, the help button and "Fold this one" run off the right, and the menu's buttons cover the ends of the days' names.
- On a Russian keyboard layout, the key in F's place doesn't flatten the carton. With Caps Lock or Dvorak, F works.
