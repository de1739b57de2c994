# Reviews

## 2027-01-09, at fc3e284

One small bug, and six gaps for the owner to decide. No puzzle was judged wrongly, and nothing panicked.

### What was tried

All of it was on the built site, in Chromium.

- **Puzzles.** On 126 deals, with every lunch in both editions, a separate checker read the carton's edges from the SVG, and each pattern's creases and marked edges, before and after random joins. Just one pattern matched each time, and the page agreed. None was mirrored or overlapped.
- **The kept carton.** The situations in the ticket's cases, sixteen odd addresses, nine kinds of damage, storage that's really full or refused, frozen tabs, the Back button and a killed browser.
- **Doing things twice.** Double clicks and taps, Enter pressed twice or held, and keys behind a dialog or with Ctrl. None cost a star or skipped a carton's tumble.
- **Random play.** 4,500 keys, clicks and reloads, in one tab and in two, with the saved stars checked after each.
- **Screens.** Each stage at three small sizes by eye, and the tumble and the verdict at ten.

### The bug

**On the smallest screens, the page scrolls the carton and the ringed corner out of sight.**

- *Input.* In a window of 320 by 260, as a desktop's is at 400% zoom, open `?lunch=1&deal=7`. Then scroll up, press F, and press A.
- *Right answer.* The carton is seen to tumble, and the corner that gives A away stays in view. SPEC.md asks for both, and README.md covers screens from that size up.
- *What it did.* The page opened 243 pixels down, and none of the carton was on the screen as it tumbled. Pattern A folded in full view, but as the rings appeared the page jumped down again, and left none of the original on the screen. Scrolling back up works.
- With `?lunch=13&deal=7` on a touch screen, a fifth of the carton shows at 480 by 260, and half at 568 by 260. All of it shows at 320 by 454 and at 667 by 300.

### Gaps for the owner to decide

README.md names each of these, so none is counted as a bug.

1. **A finished round can be finished again for more stars, even in one tab.** In a new browser, flatten Monday 1. Go to `?lunch=3&deal=5`, and then to the page with no link. Flatten the carton that comes back, miss, and solve it for one star. Press Back twice. The same round is there with no miss and "Peek (costs a star)", and its answer now saves three stars. A second tab that was frozen during the miss does the same. That's against rules 4 and 13, and README.md's limit spoke only of other tabs.
2. **A second tab gives a free look.** Open the page in two tabs, and flatten in the first. The second still turns the carton, and says "This second look counts as a peek", but the first earns three stars.
3. **The phone call in the ticket costs a star** if the carton was flattened. So does opening the page in another tab and closing it at once: the first tab's right answer then earns two. The ticket doesn't ask for that, though rule 11 does.
4. **One bad number sets all the stars aside, without a word.** With fourteen 3s and a 4 saved, the page opened on Monday 1, and solving it left three stars in all. The old text stays under `lunch-progress.unread`, which the page never offers.
5. **Two tabs that solve different lunches in the same millisecond lose one result.** That happened in ten tries of ten by a script, and is hardly possible by hand.
6. **With storage full, solving shows "Your changes couldn't be saved on this device."** It's true of the stars, and play goes on. The ticket's case 7 says "Nothing fails".
