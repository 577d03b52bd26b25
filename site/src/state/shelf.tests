// Saving clauses and opening them again, with storage that's damaged, full or an older page's.
import json
import random
import test_tabs { BrowserTab, css, open_blank_tab, open_tab, role }
import ../helpers { cap_switch, gap_switch, quiet_switch, totals_in }

with test_tabs

const not_read = "Your saved clauses couldn't be read, so these are the house rules."

const not_saved =
  "Your latest changes aren't saved on this device, and will be lost if you reload or leave."

const unreadable = `{"clauses":[{"id":1,"rule":{"gap":0}}]}`

// The house rules with their gap waived for 6, just as the page saved them in :local.
const waived_house = `{"clauses":[`
  + `{"id":1,"rule":"priority","senders":[{"campaign":"cart_reminder"}],"is_on":true,"saves_slots":false},`
  + `{"id":2,"rule":"priority","senders":[{"team":"promotions"}],"is_on":true,"saves_slots":false},`
  + `{"id":3,"rule":"priority","senders":[{"team":"loyalty"}],"is_on":true,"saves_slots":false},`
  + `{"id":4,"rule":{"gap":20},"senders":[],"is_on":true,"saves_slots":false,"waiver":6},`
  + `{"id":5,"rule":{"cap":4},"senders":[],"is_on":true,"saves_slots":false},`
  + `{"id":6,"rule":{"quiet":[21,8]},"senders":[],"is_on":true,"saves_slots":false},`
  + `{"id":7,"rule":{"cancel":"purchase"},"senders":[{"campaign":"cart_reminder"}],"is_on":true,"saves_slots":false},`
  + `{"id":8,"rule":{"cancel":"complaint"},"senders":[],"is_on":true,"saves_slots":false}]}`

// This is just as the page saves it in :unsent.
const slot_and_waiver = `{"clauses":[`
  + `{"id":1,"rule":"priority","senders":[{"campaign":"flash_sale"}],"is_on":true,"saves_slots":true},`
  + `{"id":2,"rule":{"gap":24},"senders":[],"is_on":true,"saves_slots":false,"waiver":6},`
  + `{"id":3,"rule":{"cap":3},"senders":[],"is_on":true,"saves_slots":false}]}`

fn open_inheriting(text: Str) -> BrowserTab {
  tab = open_blank_tab()
  tab.store(:local, "rulebook", text)
  tab.visit("/")
  tab
}

type Step = switch | add | amend | remove | replace | undo | redo | fill_or_free | reload

// Returns whether the step was a change, which the page should try to save.
fn try_change(tab: BrowserTab, step: Step) -> Bool {
  before = tab.texts(css(".clause"))
  edit_quiet = css("#group-quiet .words")
  match step {
    :switch => tab.click(css("#group-gap input"))
    :add => for target in ["Add weekly cap", "Save"] { tab.click(target) }
    :amend | :remove => if tab.is_visible(edit_quiet) {
      tab.click(edit_quiet)
      tab.type("Audience", "Only regulars")
      tab.click(if step == :amend { "Save" } else { "Remove" })
    }
    :replace => {
      for target in ["Start from", "Go gently"] { tab.click(target) }
      if tab.is_visible("Replace") { tab.click("Replace") }
    }
    :undo => tab.press("ctrl+z")
    :redo => tab.press("ctrl+shift+z")
    :fill_or_free | :reload => {}
  }

  tab.texts(css(".clause")) != before
}

test "saved clauses that can't be read give way to the house rules, and the page says so" {
  tab = open_tab("/")
  expect tab.count(css(".alert")) == 0
  tab.store(:unsent, "rulebook", unreadable)
  tab.reload()
  expect tab.count(css(".alert")) == 1 and tab.count(css(".clause")) == 8
}

test "any preset is saved in place of unreadable clauses, whose text is kept" {
  set_time_limit(120s)
  preset = Preset.all[each(0..Preset.all.size)]
  tab = open_tab("/")
  tab.store(:unsent, "rulebook", unreadable)
  expect tab.count(css(".alert")) == 1
  for target in ["Start from", preset.label] { tab.click(target) }
  tab.reload()
  expect tab.stored(:unsent, "rulebook") == json.encode(preset.rulebook())
  expect tab.stored(:unsent, "rulebook.unread") == unreadable
  expect tab.count(css(".alert")) == 0
}

test "the house rules replace unreadable clauses with no question, no change shown and no Undo" {
  tab = open_tab("/")
  tab.store(:unsent, "rulebook", unreadable)
  for target in ["Start from", "House rules"] { tab.click(target) }
  expect tab.count(css("dialog, .alert, .change")) == 0 and tab.is_disabled("Undo")
  expect totals_in(tab) == ["962", "557", "383"]
  tab.reload()
  expect totals_in(tab) == ["962", "557", "383"] and tab.count(css(".alert")) == 0
}

test "saving a clause as it was doesn't replace unreadable clauses" {
  tab = open_tab("/")
  tab.store(:unsent, "rulebook", unreadable)
  for target in ["Edit: Give priority to Loyalty emails", "Save"] { tab.click(target) }
  expect tab.texts(role(:alert)) == [not_read] and tab.stored(:unsent, "rulebook") == unreadable
}

test "clauses that were saved with a slot and a waiver open, and give the same month" {
  tab = open_tab("/")
  tab.store(:unsent, "rulebook", slot_and_waiver)
  tab.reload()
  expect totals_in(tab) == ["606", "607", "689"] and tab.count(css(".alert")) == 0
  tab.click(css(`[aria-label^="Cart reminder, due Fri 12 Mar"]`))
  expect tab.texts(css("dialog b"))[1..] == [
    "Held 24 hours by the 24-hour gap, behind Flash sale",
    "Held 24 hours by the cap of 3 a week, behind New arrivals",
    "Dropped",
  ]
  expect tab.texts(css("dialog .why")).last() == "Its offer expired while it waited"
  expect tab.texts(css(".closing"))
    == ["Without Newsletter, it would have gone on Sun 14 Mar, 03:00."]
}

test "clauses that were saved before a priority could save slots still open, and are unticked" {
  tab = open_tab("/")
  tab.store(
    :local,
    "rulebook",
    `{"clauses":[{"id":4,"rule":"priority","senders":[],"is_on":true}]}`,
  )
  tab.reload()
  expect tab.count(css(".alert")) == 0
  expect tab.texts(css(".sentence")) == ["Give priority to marketing emails"]
}

test "a gap that was saved before it could be waived still opens, and is never waived" {
  tab = open_tab("/")
  tab.store(
    :local,
    "rulebook",
    `{"clauses":[{"id":4,"rule":{"gap":24},"senders":[],"is_on":true,"saves_slots":false}]}`,
  )
  tab.reload()
  expect tab.count(css(".alert")) == 0
  expect tab.texts(css(".sentence")) == ["Leave 24 hours between marketing emails"]
  expect totals_in(tab) == ["920", "819", "163"]
}

test "an older page's clauses open, and don't come back once the house rules have replaced them" {
  tab = open_inheriting(waived_house)
  expect totals_in(tab) == ["958", "561", "383"] and tab.count(css(".alert")) == 0
  for target in ["Start from", "House rules", "Replace"] { tab.click(target) }
  expect totals_in(tab) == ["962", "557", "383"]
  tab.reload()
  expect totals_in(tab) == ["962", "557", "383"] and tab.count(css(".alert")) == 0
}

test "an older page's save is heard until this page has saved, and then changes nothing" {
  tab = open_tab("/")
  tab.store(:local, "rulebook", waived_house, is_heard: false)
  tab.click(cap_switch)
  expect totals_in(tab) == ["958", "561", "383"] and tab.has_text(css("body"), "Another tab")
  tab.click(cap_switch)
  tab.store(:local, "rulebook", each(json.encode(Preset.gentle.rulebook()), unreadable))
  expect tab.count(css(".clause.off")) == 1 and tab.count(css(".alert")) == 0
  tab.click("Undo")
  tab.reload()
  expect totals_in(tab) == ["958", "561", "383"]
}

test "an older page's clauses don't come back in place of later ones that can't be read" {
  tab = open_inheriting(waived_house)
  tab.store(:unsent, "rulebook", unreadable)
  expect totals_in(tab) == ["962", "557", "383"] and tab.has_text(css(".alert"), "couldn't be read")
}

test "an older page's unreadable clauses warn until a preset is saved, and their text is kept" {
  tab = open_inheriting(unreadable)
  expect totals_in(tab) == ["962", "557", "383"] and tab.has_text(css(".alert"), "couldn't be read")
  for target in ["Start from", each("House rules", "Go gently")] { tab.click(target) }
  tab.reload()
  expect tab.count(css(".alert")) == 0 and tab.stored(:local, "rulebook") == unreadable
}

test "an older page's unreadable clauses warn again after a failed save, until one succeeds" {
  tab = open_inheriting(unreadable)
  tab.set_storage_full(true)
  for target in ["Start from", "House rules"] { tab.click(target) }
  expect tab.texts(role(:alert)) == [not_saved]
  tab.reload()
  expect tab.texts(role(:alert)) == [not_read]
  tab.set_storage_full(false)
  tab.click(gap_switch)
  expect totals_in(tab) == ["1,120", "404", "378"] and tab.count(role(:alert)) == 0
  tab.click("Undo")
  expect totals_in(tab) == ["962", "557", "383"] and tab.count(role(:alert)) == 0
  tab.reload()
  expect totals_in(tab) == ["962", "557", "383"] and tab.count(role(:alert)) == 0
  expect tab.stored(:local, "rulebook") == unreadable
}

test "an older page's clauses are still there after a change to them has failed to save" {
  tab = open_inheriting(waived_house)
  tab.set_storage_full(true)
  tab.click(cap_switch)
  expect tab.is_visible(not_saved) and tab.count(css(".clause.off")) == 1
  tab.reload()
  expect totals_in(tab) == ["958", "561", "383"] and tab.count(css(".alert")) == 0
}

test "with storage full, changes take effect under one warning, and a reload loses them" {
  set_time_limit(120s)
  tab = open_tab("/")
  tab.set_storage_full(true)
  tab.click(gap_switch)
  expect totals_in(tab) == ["1,120", "404", "378"] and tab.texts(role(:alert)) == [not_saved]
  expect not tab.has_text(css("body"), "couldn't be saved") and tab.count(css(".alert button")) == 0
  tab.click(cap_switch)
  expect totals_in(tab) == ["1,782", "50", "70"] and tab.texts(role(:alert)) == [not_saved]
  tab.reload()
  expect totals_in(tab) == ["962", "557", "383"] and not tab.is_visible(not_saved)
}

test "the warning goes when a save succeeds, and is back when another fails" {
  set_time_limit(120s)
  tab = open_tab("/")
  tab.set_storage_full(true)
  for target in [gap_switch, cap_switch] { tab.click(target) }
  tab.set_storage_full(false)
  expect tab.is_visible(not_saved)
  tab.click(quiet_switch)
  expect totals_in(tab) == ["1,834", "0", "68"] and not tab.is_visible(not_saved)
  if each(false, true) { tab.reload() }
  expect totals_in(tab) == ["1,834", "0", "68"]
  tab.set_storage_full(true)
  for target in ["Add weekly cap", "Save"] { tab.click(target) }
  expect tab.is_visible(not_saved)
}

test "the warning is in sight wherever the page is scrolled, and covers no switch that's in use" {
  set_time_limit(120s)
  (width, height) = each((360, 640), (740, 360), (1280, 500))
  tab = open_tab("/")
  tab.resize(width, height)
  tab.set_storage_full(true)
  tab.click(gap_switch)

  // The focus goes from the top of the page to its foot, and the browser scrolls to follow it.
  for target in ["Undo", "Play"] + tab.texts(css(".sentence")).map(words => "Use: {words}") {
    tab.focus(target)
    warning = tab.bounding_box(role(:alert))
    expect warning.y >= 0.0 and (warning.y + warning.height).round() <= F64(height)
    expect not warning.overlaps(tab.bounding_box(target))
  }
}

test "whatever is changed while storage fills and empties, no loss comes unannounced" {
  set_time_limit(120s)
  var rng = random.new(each(1, 2, 3, 4))
  (tab, other) = (open_tab("/"), open_tab("/"))
  var is_full = true, has_failed = false
  tab.set_storage_full(is_full)
  var steps = Step.all.flat_map(step => [step, step, step])
  rng.shuffle(edit steps)
  for step in steps {
    if step == :fill_or_free {
      is_full = not is_full
      tab.set_storage_full(is_full)
    } else if step == :reload {
      tab.reload()
      has_failed = false
    } else if try_change(tab, step) {
      has_failed = is_full
    }

    // The other tab shows what's saved. Going back to that takes no room, so it may succeed.
    is_saved = tab.texts(css(".clause")) == other.texts(css(".clause"))
    expect tab.is_visible(not_saved) or is_saved
    expect has_failed or not tab.is_visible(not_saved)
  }
}
