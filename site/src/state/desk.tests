import json
import test_tabs { open_tab }

with test_tabs

const gap_switch = "Use: Leave 20 hours between marketing emails"

// A tab that's frozen, or in the back/forward cache, doesn't hear what other tabs save.
test "Undo doesn't erase clauses that another tab saved while this one was asleep" {
  tab = open_tab("/")
  tab.click(gap_switch)
  theirs = json.encode(Preset.gentle.rulebook())
  tab.store(:local, "rulebook", theirs, is_heard: false)
  tab.click("Undo")
  expect tab.stored(:local, "rulebook") == theirs
}
