import test_tabs { css, open_tab }

with test_tabs

test "clauses of one's own aren't lost by choosing a ready-made set and then leaving" {
  tab = open_tab("/")
  for target in ["Add weekly cap", "Save", "Start from", "Free-for-all"] { tab.click(target) }
  tab.reload()
  expect tab.count(css(".clause")) == 9
}
