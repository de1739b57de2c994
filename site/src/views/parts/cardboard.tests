// The other page tests read the SVG's numbers. These check that the style sheets put each face on
// the screen as those numbers say, since one line of CSS could mirror a pattern or hide a part.
import test_tabs
import ../../testing/driving { open_still, press_all }
import ../../testing/measuring { expect_shown_as_drawn, expect_side_by_side }

with test_tabs

test "no carton or pattern is mirrored, cut off or laid over another" {
  set_time_limit(120s)
  tab = open_still("/?lunch={each(3, 12, 15)}&carton=8")
  (width, height) = each((1280, 800), (360, 700), (800, 380))
  tab.resize(width, height)
  _ = expect_shown_as_drawn(tab, ".carton")

  patterns: List<Str> = [".pattern-0", ".pattern-1", ".pattern-2", ".pattern-3"]
  tab.press("f")
  expect_side_by_side(tab, patterns)
  press_all(tab, "a escape b escape c escape d")
  expect_side_by_side(tab, [".original", ".refolded"])

  // By now the patterns are marked right and wrong, and the spare is out.
  tab.press("escape")
  expect_side_by_side(tab, patterns + [".spare"])
}
