import json
import test_tabs { css, open_tab }
import ../helpers { keep_points_from_arrivals }
import ../rules/rulebook { Rulebook }

with test_tabs

test "clauses of one's own aren't lost by choosing a ready-made set and then leaving" {
  tab = open_tab("/")
  for target in ["Add weekly cap", "Save", "Start from", "Free-for-all"] { tab.click(target) }
  tab.reload()
  expect tab.count(css(".clause")) == 9
}

test "a preset waits for a yes, even over clauses that this tab hadn't heard of, and can be undone" {
  set_time_limit(120s)
  own = json.encode(Rulebook([keep_points_from_arrivals(5)]))
  tab = open_tab("/")
  tab.store(:unsent, "rulebook", own, is_heard: each(true, false))
  for target in ["Start from", "Sales first", "Cancel"] { tab.click(target) }
  expect tab.stored(:unsent, "rulebook") == own
  for target in ["Start from", "Sales first", "Replace"] { tab.click(target) }
  expect tab.count(css(".clause")) == 5
  tab.click("Undo")
  expect tab.stored(:unsent, "rulebook") == own
}
