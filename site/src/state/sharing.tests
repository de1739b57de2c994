// Two pages play the kept carton, beside a plain model of the one round that they share.
import random
import test_tabs { BrowserTab, css, open_blank_tab, wait }
import ../reading { open_still, press_all }
import ./kept { right_and_wrong }

with test_tabs

type Move = peek | scissors | miss | solve | reload
data Step { page: Int, move: Move }

// The pages are in two browsers, and this is their shared storage. That lets one sleep through a
// save, as a frozen tab does, or a page that Back will bring back.
fn pass_on(from: BrowserTab, to: BrowserTab, is_heard: Bool) {
  for key in ["lunch-carton", "lunch-progress"] {
    to.store(:local, key, from.stored(:local, key), is_heard: is_heard)
  }
}

fn saved_with(stars: Int) -> Text { "\{\"best\":[{stars},0,0,0,0,0,0,0,0,0,0,0,0,0,0]}" }

fn play(steps: [Step], is_heard: Bool) {
  pages = [open_still("/"), open_blank_tab(browser: "second")]
  (right, wrong) = right_and_wrong(pages[0])
  pages[0].press("f")
  pass_on(pages[0], pages[1], false)
  pages[1].set_reduced_motion(true)
  pages[1].visit("/")
  pass_on(pages[1], pages[0], is_heard)

  var stars = 2, is_solved = false
  for step in steps {
    (page, other) = (pages[step.page], pages[1 - step.page])
    match step.move {
      :peek => press_all(page, "f p")
      :scissors => press_all(page, "f l s escape")
      :miss => {
        press_all(page, "f {wrong} escape")
        if not is_solved { stars = 1 }
      }
      :solve => {
        press_all(page, "f {right}")
        expect page.count(css("h2 .earned")) == stars
        page.press("escape")
        is_solved = true
      }
      // That would deal another carton.
      :reload if is_solved => continue
      :reload => page.reload()
    }

    pass_on(page, other, is_heard)
    expect page.stored(:local, "lunch-progress") == if is_solved { saved_with(stars) } else { none }
    if is_heard and is_solved {
      expect not pages.any(it => it.has_text(css("footer"), "Which one was your lunch?"))
    }
  }
}

test "a page that slept through a miss and the answer earns one star too" {
  steps = [Step { page: 0, move: :miss }, Step { page: 0, move: :solve }]
  play(steps + [Step { page: 1, move: :solve }], false)
}

test "whatever two pages do with one round, it earns one score" {
  set_time_limit(120s)
  var dice = random.new(each(0..8))
  steps =
    List.filled_by(6, _ => Step { page: dice.below(2), move: Move.all[dice.below(Move.all.size)] })

  play(steps + [Step { page: 0, move: :solve }, Step { page: 1, move: :solve }], each(true, false))
}
