// Undo, and changes that are made in two tabs.
import json
import test_tabs { css, open_tab }
import ../helpers { gap_switch, quiet_switch }

with test_tabs

type Control = undo | redo | switch | save | remove | move | add

test "a change is undone and redone, by button or by key" {
  tab = open_tab("/")
  tab.click(gap_switch)
  tab.click("Undo")
  expect tab.is_checked(gap_switch) and tab.is_disabled("Undo")
  tab.press("ctrl+shift+z")
  expect not tab.is_checked(gap_switch) and tab.is_disabled("Redo")
  tab.press("ctrl+z")
  tab.click("Redo")
  expect not tab.is_checked(gap_switch)
}

test "starting from the rulebook that's already there leaves nothing to undo" {
  tab = open_tab("/")
  tab.click("Start from")
  tab.click("House rules")
  expect tab.is_disabled("Undo")
}

test "two tabs keep each other's changes, and neither can undo the other's" {
  (first, second) = (open_tab("/"), open_tab("/"))
  first.click(gap_switch)
  second.click(quiet_switch)
  expect first.count(css(".clause.off")) == 2 and second.count(css(".clause.off")) == 2
  expect first.is_disabled("Undo") and first.count(css(".change")) == 0
}

// A tab that's frozen, or in the back/forward cache, doesn't hear what other tabs save.
test "Undo doesn't erase clauses that another tab saved while this one was asleep" {
  tab = open_tab("/")
  tab.click(gap_switch)
  theirs = json.encode(Preset.gentle.rulebook())
  tab.store(:unsent, "rulebook", theirs, is_heard: false)
  tab.click("Undo")
  expect tab.stored(:unsent, "rulebook") == theirs
  expect tab.count(css(".alert")) == 1
  tab.click(css("#group-gap input"))
  expect tab.count(css(".alert")) == 0 and tab.count(css(".clause.off")) == 1
}

// Their clauses have the same ids as this tab's, so a change that goes by id hits the wrong one.
test "no control changes a clause that its tab hasn't shown, and each brings the tab up to date" {
  set_time_limit(120s)
  control = Control.all[each(0..Control.all.size)]
  tab = open_tab("/")
  match control {
    :undo => tab.click(gap_switch)
    :redo => for target in [gap_switch, "Undo"] { tab.click(target) }
    :save | :remove => tab.click("Edit: Leave 20 hours between marketing emails")
    :add => tab.click("Add weekly cap")
    :switch | :move => {}
  }

  theirs = Preset.gentle.rulebook().clauses + [Clause { id: 9, rule: :gap(3) }]
  tab.store(:unsent, "rulebook", json.encode(Rulebook(theirs)), is_heard: false)
  match control {
    :undo => tab.click("Undo")
    :redo => tab.click("Redo")
    :switch => tab.click(gap_switch)
    :save | :add => tab.click("Save")
    :remove => tab.click("Remove")
    :move => {
      tab.press_in(css("#group-priority li:nth-child(2) > button"), "space")
      for key in ["up", "space"] { tab.press(key) }
    }
  }

  kept = if control == :add { theirs + [Clause { id: 10, rule: :cap(3) }] } else { theirs }
  expect tab.stored(:unsent, "rulebook") == json.encode(Rulebook(kept))
  expect tab.count(css(".clause")) == kept.size
  expect tab.has_text(css("body"), "Another tab") == (control != :add)
}
