// Reads the stars, from the verdict and from storage.
import test_tabs { BrowserTab, css, role }

// The stars beside "That's your lunch!", or 0 if the page doesn't say that.
pub fn stars_shown(tab: BrowserTab) -> Int {
  stars = tab.count(css("h2 .earned"))
  expect (stars > 0) == (tab.texts(css("h2")) == ["That's your lunch!"])
  if stars > 0 { expect tab.is_visible(role(:img, "{stars} of 3 stars")) }
  stars
}

pub fn saved_stars(tab: BrowserTab) -> Text? { tab.stored(:local, "lunch-progress") }

// What's saved once one lunch alone has been played. Lunches are numbered from 1.
pub fn saved_with(lunch: Int, stars: Int) -> Text {
  best = List.filled_by(15, at => if at + 1 == lunch { "{stars}" } else { "0" })
  "\{\"best\":[{best.join(",")}]}"
}
