// Reads the page's drawings back, for the page tests.
import test_tabs { BrowserTab, css }

// The pictures that show inside an element, from the farthest to the nearest.
pub fn pictures_in(tab: BrowserTab, selector: Str) -> List<Text> {
  List.filled_by(tab.count(css("{selector} .face use")), index => {
    link =
      tab.attribute(css("{selector} .face:nth-child({index + 1} of .face:has(use)) use"), "href")
    (link else "").replace("#art-", "")
  })
}
