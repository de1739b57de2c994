import test_tabs { open_tab }
import ../testing/reading { attribute_of }

test "a symmetric picture repeats its motif evenly, and any other has it once" with test_tabs {
  tab = open_tab("/")
  for (name, last_angle) in [
    ("pear", 0), ("toffee", 180), ("blueberries", 240), ("waffle", 270), ("orange", 330),
  ] {
    expect attribute_of(tab, "#art-{name} > g:last-child", "transform") == "rotate({last_angle})"
  }
}
