// Plays a fresh deal by asking the dealer for its answer. That's no check of the answer itself,
// for which watching.tests finds it from the drawings.
import test_tabs { BrowserTab }
import ../rules/dealer { deal }
import ../rules/levels { LevelNumber, level }
import ./driving { copy_query, press_all }
import ./scoring { stars_shown }

// The keys for the right pattern and a wrong one, in the puzzle that the link button gives.
pub fn right_and_wrong(tab: BrowserTab) -> (Text, Text) {
  [number, seed] = copy_query(tab).split('&').filter_map(part => part.cut('=').1?.to_int())
    else panic("the link names no puzzle")
  answer = deal(:second, level(LevelNumber(number)), seed).answer
  ("{Char('a' + answer)}", if answer == 0 { "b" } else { "a" })
}

// Flattens the carton and folds the right pattern. It returns the stars that are shown.
pub fn solve(tab: BrowserTab) -> Int {
  press_all(tab, "f {right_and_wrong(tab).0}")
  stars_shown(tab)
}
