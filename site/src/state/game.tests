import test_tabs { BrowserTab, css }
import ../testing/driving { copy_query, menu_has, open_after, open_still, pick_lunch }
import ../testing/scoring { saved_stars, saved_with, stars_shown }

with test_tabs

// This is Tuesday's third lunch, and pattern B is right.
const wedge = "lunch=6&carton=123456"

// Folds a pattern and goes back to the road. It returns the stars that were shown.
fn try_pattern(tab: BrowserTab, key: Str) -> Int {
  tab.press(key)
  stars = stars_shown(tab)
  tab.press("escape")
  stars
}

type Step = peek | miss | solve | replay

// Takes the steps on the page, and beside it keeps the score as the help describes it.
fn play(steps: [Step]) {
  tab = open_after(wedge, "f")
  var on_offer = 3, is_solved = false, best = 0
  for step in steps {
    match step {
      :peek => {
        tab.press("p")
        if not is_solved { on_offer = min(on_offer, 2) }
      }
      :miss => {
        expect try_pattern(tab, "c") == 0
        if not is_solved { on_offer = 1 }
      }
      :solve => {
        expect try_pattern(tab, "b") == on_offer
        (is_solved, best) = (true, max(best, on_offer))
      }
      :replay => {
        tab.reload()
        tab.press("f")
        (on_offer, is_solved) = (3, false)
      }
    }

    expect (saved_stars(tab) else saved_with(6, 0)) == saved_with(6, best)
    expect tab.count(css(".spare")) == if is_solved or on_offer < 3 { 1 } else { 0 }
  }
}

test "the page keeps score as the help says, before a puzzle is solved and after" {
  set_time_limit(120s)
  (first, second) = (each(Step.peek, :miss, :solve), each(Step.peek, :miss, :solve))
  play([first, second, :solve, :replay, second, :solve])
}

test "a replay can raise the best stars, but not lower them" {
  play([:miss, :solve, :solve, :replay, :peek, :solve, :replay, :miss, :solve, :replay, :solve])
}

test "two tabs that play one lunch at once keep the better result, whichever ends first" {
  (careful, careless) = (open_after(wedge, "f"), open_after(wedge, "f"))
  expect try_pattern(careless, "a") == 0
  for (tab, stars) in each([(careful, 3), (careless, 1)], [(careless, 1), (careful, 3)]) {
    expect try_pattern(tab, "b") == stars
  }

  for tab in [careful, careless] { expect menu_has(tab, "Tuesday 3, 3 stars") }
}

test "a tab that missed a better result doesn't save over it" {
  tab = open_after(wedge, "f")
  tab.store(:local, "lunch-progress", saved_with(6, 3), is_heard: false)
  expect try_pattern(tab, "a") == 0 and try_pattern(tab, "b") == 1
  expect saved_stars(tab) == saved_with(6, 3)
}

test "a browser that can't save any more keeps the stars that it has" {
  tab = open_after(wedge, "f")
  expect try_pattern(tab, "a") == 0 and try_pattern(tab, "b") == 1
  tab.set_storage_full(true)
  tab.reload()
  tab.press("f")
  expect try_pattern(tab, "b") == 3
  expect saved_stars(tab) == saved_with(6, 1)
}

test "picking the same lunch again deals another carton" {
  tab = open_still("/?{wedge}")
  queries = List.filled_by(3, _ => {
    query = copy_query(tab)
    pick_lunch(tab, "Tuesday 3")
    query
  })

  expect Set.of(queries).size == 3 and queries.all(query => query.starts_with("lunch=6&"))
}
