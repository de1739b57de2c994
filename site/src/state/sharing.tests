// Two pages play the kept carton, beside a plain model of the one round that they share.
import random
import test_tabs { BrowserTab, css, open_blank_tab }
import ../testing/answers { right_and_wrong }
import ../testing/driving { open_still, press_all }
import ../testing/scoring { saved_stars, saved_with, stars_shown }

with test_tabs

type Move = flatten | peek | scissors | miss | solve | reload
data Step { page: Int, move: Move }

data Model { stars: Int = 3, is_flattened: Bool = false, is_solved: Bool = false }

// Every move but a reload begins by flattening the carton, if that's still to do.
fn Model.make(edit self, move: Move) {
  if @is_solved { return }
  match move {
    :flatten => {}
    :reload if not @is_flattened => return
    :peek | :scissors | :reload => @stars = min(@stars, 2)
    :miss => @stars = 1
    :solve => @is_solved = true
  }

  @is_flattened = true
}

// The pages are in two browsers, and this is their shared storage. That lets one sleep through a
// save, as a frozen tab does, or a page that Back will bring back.
fn pass_on(from: BrowserTab, to: BrowserTab, is_heard: Bool) {
  for key in ["lunch-carton", "lunch-progress"] {
    to.store(:local, key, from.stored(:local, key), is_heard: is_heard)
  }
}

// What a page offers has to be what the round has left, and the carton is never seen for nothing.
fn expect_in_step(page: BrowserTab, round: Model) {
  is_whole = page.count(css(".carton")) == 1
  expect page.has_text(css("footer"), "counts as a peek") == (is_whole and round.is_flattened)
  if not round.is_flattened { expect is_whole }
  if round.is_flattened and round.stars == 3 and not round.is_solved {
    expect page.count(css(".carton, .spare")) == 0 and page.is_visible("Peek (costs a star)")
  } else {
    expect not page.has_text(css("body"), "costs a star")
  }

  if round.is_solved {
    expect not page.has_text(css("footer"), "Which one was your lunch?")
  }
}

fn play(steps: [Step], is_heard: Bool) {
  pages = [open_still("/"), open_blank_tab(browser: "second")]
  (right, wrong) = right_and_wrong(pages[0])
  pass_on(pages[0], pages[1], false)
  pages[1].set_reduced_motion(true)
  pages[1].visit("/")

  var round = Model {}
  for step in steps {
    // That would deal another carton.
    if step.move == :reload and round.is_solved { continue }

    (page, other) = (pages[step.page], pages[1 - step.page])
    round.make(step.move)
    match step.move {
      :flatten => page.press("f")
      :peek => press_all(page, "f p")
      :scissors => press_all(page, "f l s escape")
      :miss => press_all(page, "f {wrong} escape")
      :solve => {
        press_all(page, "f {right}")
        expect stars_shown(page) == round.stars
        page.press("escape")
      }
      :reload => page.reload()
    }

    pass_on(page, other, is_heard)
    expect saved_stars(page) == if round.is_solved { saved_with(1, round.stars) } else { none }
    if is_heard {
      for awake in pages { expect_in_step(awake, round) }
    }
  }
}

test "a page that slept through a miss and the answer earns one star too" {
  steps = [Step { page: 0, move: :miss }, Step { page: 0, move: :solve }]
  play(steps + [Step { page: 1, move: :solve }], false)
}

test "a page that slept through the flattening isn't charged for flattening it again" {
  play([Step { page: 0, move: :flatten }, Step { page: 1, move: :solve }], false)
}

test "whatever two pages do with one round, it earns one score, and no look is free" {
  set_time_limit(120s)
  var dice = random.new(each(0..8))
  steps =
    List.filled_by(6, _ => Step { page: dice.below(2), move: Move.all[dice.below(Move.all.size)] })

  play(steps + [Step { page: 0, move: :solve }, Step { page: 1, move: :solve }], each(true, false))
}
