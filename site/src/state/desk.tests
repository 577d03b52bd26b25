import json
import test_tabs { css, open_tab }

with test_tabs

const gap_switch = "Use: Leave 20 hours between marketing emails"

// A tab that's frozen, or in the back/forward cache, doesn't hear what other tabs save.
test "Undo doesn't erase clauses that another tab saved while this one was asleep" {
  tab = open_tab("/")
  tab.click(gap_switch)
  theirs = json.encode(Preset.gentle.rulebook())
  tab.store(:local, "rulebook", theirs, is_heard: false)
  tab.click("Undo")
  expect tab.stored(:local, "rulebook") == theirs
  expect tab.count(css(".alert")) == 1
  tab.click(css("#group-gap input"))
  expect tab.count(css(".alert")) == 0 and tab.count(css(".clause.off")) == 1
}

type Control = undo | redo | switch | save | remove | move | add

// Their clauses have the same ids as this tab's, so a change that goes by id hits the wrong one.
test "no control changes a clause that its tab hasn't shown, and each brings the tab up to date" {
  set_time_limit(120s)
  control = Control.all[each(0..Control.all.size)]
  tab = open_tab("/")
  match control {
    :undo => tab.click(gap_switch)
    :redo => for target in [gap_switch, "Undo"] { tab.click(target) }
    :save | :remove => tab.click("Edit: Leave 20 hours between marketing emails")
    :add => tab.click("Add weekly cap")
    :switch | :move => {}
  }

  theirs = Preset.gentle.rulebook().clauses + [Clause { id: 9, rule: :gap(3) }]
  tab.store(:local, "rulebook", json.encode(Rulebook(theirs)), is_heard: false)
  match control {
    :undo => tab.click("Undo")
    :redo => tab.click("Redo")
    :switch => tab.click(gap_switch)
    :save | :add => tab.click("Save")
    :remove => tab.click("Remove")
    :move => {
      tab.press_in(css("#group-priority li:nth-child(2) > button"), "space")
      for key in ["up", "space"] { tab.press(key) }
    }
  }

  kept = if control == :add { theirs + [Clause { id: 10, rule: :cap(3) }] } else { theirs }
  expect tab.stored(:local, "rulebook") == json.encode(Rulebook(kept))
  expect tab.count(css(".clause")) == kept.size
  expect tab.has_text(css("body"), "Another tab") == (control != :add)
}

const unreadable = `{"clauses":[{"id":1,"rule":{"gap":0}}]}`

test "any preset is saved in place of unreadable clauses, whose text is kept" {
  set_time_limit(120s)
  preset = Preset.all[each(0..Preset.all.size)]
  tab = open_tab("/")
  tab.store(:local, "rulebook", unreadable)
  expect tab.count(css(".alert")) == 1
  for target in ["Start from", preset.label] { tab.click(target) }
  tab.reload()
  expect tab.stored(:local, "rulebook") == json.encode(preset.rulebook())
  expect tab.stored(:local, "rulebook.unread") == unreadable
  expect tab.count(css(".alert")) == 0
}

test "clauses that were saved before a priority could save slots still open, and are unticked" {
  tab = open_tab("/")
  tab.store(
    :local,
    "rulebook",
    `{"clauses":[{"id":4,"rule":"priority","senders":[],"is_on":true}]}`,
  )
  tab.reload()
  expect tab.count(css(".alert")) == 0
  expect tab.texts(css(".sentence")) == ["Give priority to marketing emails"]
}

test "a gap that was saved before it could be waived still opens, and is never waived" {
  tab = open_tab("/")
  tab.store(
    :local,
    "rulebook",
    `{"clauses":[{"id":4,"rule":{"gap":24},"senders":[],"is_on":true,"saves_slots":false}]}`,
  )
  tab.reload()
  expect tab.count(css(".alert")) == 0
  expect tab.texts(css(".sentence")) == ["Leave 24 hours between marketing emails"]
  expect tab.texts(css(".summary .count")) == ["920", "819", "163"]
}
