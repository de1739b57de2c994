import test_tabs { css, open_tab }

test "each kind of carton is drawn" with test_tabs {
  tab = open_tab("/")
  expect tab.count(css("svg[role=img]")) == 5
  expect tab.count(css("[aria-label='Snack cube'] .face")) == 3
}
