import test_tabs { css, open_tab }
import ../helpers { open_with, totals_in }
import ../rules/clauses { Clause }

with test_tabs

const box = "Save slots for its calendar emails"
const waiver_field = "Waive it in an offer's last hours"
const edit_gap = "Edit: Leave 20 hours between marketing emails"

test "a shorter gap gets the flash sale to Maya, and the preview was right" {
  tab = open_tab("/")
  tab.click(edit_gap)
  tab.type("Hours between emails", "6")
  previewed = tab.texts(css(".preview dd"))
  expect previewed != tab.texts(css(".summary dd"))
  tab.click("Save")
  expect previewed == tab.texts(css(".summary dd"))
  expect tab.texts(css("#group-gap .sentence")) == ["Leave 6 hours between marketing emails"]
  expect tab.is_visible("Flash sale, due Fri 12 Mar, 09:00. 6 hours late.")
}

test "a new cap is for the team and the customers that were chosen" {
  tab = open_tab("/")
  tab.click("Add weekly cap")
  tab.type("Most emails in any 7 days", "0")
  tab.type("Audience", "Only regulars")
  tab.type("Teams and campaigns", "edit")
  tab.press("enter")
  previewed = tab.texts(css(".preview dd"))
  tab.click("Save")
  expect previewed == tab.texts(css(".summary dd"))
  expect tab.texts(css("#group-cap .sentence"))[1..] == ["Send no Editorial emails, for regulars"]
  expect tab.texts(css("#inbox b")) == ["Cart reminder", "New arrivals", "Weekly deals"]
  tab.click("Tom")
  expect tab.texts(css("#inbox b")).has("Newsletter")
}

test "a gap that's blank or out of range can't be saved" {
  tab = open_tab("/")
  tab.click(edit_gap)
  tab.type("Hours between emails", each("", "0", "337", "1.5"))
  tab.press("enter")
  expect tab.is_disabled("Save")
  expect tab.is_visible("Enter a whole number of hours, from 1 to 336.")
}

test "quiet hours need two different times" {
  tab = open_tab("/")
  tab.click("Add quiet hours")
  tab.type("From", "08:00")
  expect tab.is_disabled("Save")
  tab.type("Until", "10:00")
  tab.click("Save")
  expect tab.texts(css("#waiting .note")) == List.filled(5, "Held by quiet hours")
}

test "an abandoned edit changes nothing, and is forgotten" {
  tab = open_tab("/")
  tab.click(edit_gap)
  tab.type("Hours between emails", "6")
  tab.press("escape")
  expect tab.is_disabled("Undo")
  tab.click(edit_gap)
  expect tab.value("Hours between emails") == "20"
}

test "a removed clause comes back with Undo" {
  tab = open_tab("/")
  tab.click(edit_gap)
  tab.click("Remove")
  expect tab.is_visible("Emails may arrive all at once.") and tab.is_focused(css("#group-gap"))
  tab.click("Undo")
  expect tab.is_visible(edit_gap)
}

test "two tabs that each add a clause at the same time keep both" {
  (first, second) = (open_tab("/"), open_tab("/"))
  first.click("Add weekly cap")
  second.click("Add minimum gap")
  first.click("Save")
  second.click("Save")
  expect first.count(css(".clause")) == 10
}

test "an open editor can't overwrite what another tab has put in its clause's place" {
  (first, second) = (open_tab("/"), open_tab("/"))
  first.click(edit_gap)
  second.click("Start from")
  second.click("Go gently")
  expect first.is_visible("Another tab has changed this clause. Cancel to see how.")
  expect first.is_disabled("Save") and not first.is_visible("Remove")
}

// Tom buys at 20:00 on the 4th while his reminder waits, and he never complains.
test "a cancellation follows the event that's chosen for it" {
  tab = open_tab("/")
  tab.click("Tom")
  tab.click("Edit: Cancel waiting Cart reminder emails after a purchase")
  tab.type("Cancel after", "a complaint")
  tab.click("Save")
  expect tab.is_visible("Cart reminder, due Thu 4 Mar, 13:00. 19 hours late.")
}

test "a misspelled campaign doesn't become a clause for all marketing" {
  tab = open_tab("/")
  tab.click("Add weekly cap")
  tab.type("Teams and campaigns", "flsh")
  tab.press("enter")
  expect tab.count(css("#group-cap .clause")) == 1
}

test "a name that's typed and not chosen stops a save, until one is chosen or it's cleared" {
  set_time_limit(5m)
  (typed, way) =
    each(("flsh", "enter"), ("flsh", "click"), ("Flash sale", "click"), ("flsh", "elsewhere"))
  tab = open_with([])
  tab.click("Add weekly cap")
  tab.type("Teams and campaigns", typed)
  match way {
    "enter" => tab.press("enter")
    "elsewhere" => tab.press_in("Most emails in any 7 days", "enter")
    else => expect tab.is_disabled("Save")
  }

  expect tab.count(css(".clause")) == 0
  (retyped, kind) = each(("flash", "Flash sale"), ("", "marketing"))
  tab.type("Teams and campaigns", retyped)
  if retyped != "" { tab.press("enter") }
  tab.click("Save")
  expect tab.texts(css(".clause .sentence")) == ["Send at most 3 {kind} emails in any 7 days"]
}

test "a click beside the editor, to close its list of campaigns, keeps the draft" {
  set_time_limit(120s)
  tab = open_tab("/")
  tab.click("Add weekly cap")
  tab.type("Teams and campaigns", "edit")
  tab.press("enter")
  tab.click("Teams and campaigns")
  tab.point_at(css("dialog"), -100.0, 50.0)
  tab.pointer_down()
  tab.pointer_up()
  expect tab.texts(css(".preview .sentence")) == ["Send at most 3 Editorial emails in any 7 days."]
}

test "only a priority has the box, and it starts unticked" {
  tab = open_tab("/")
  tab.click(edit_gap)
  expect not tab.is_visible(box)
  tab.press("escape")
  tab.click(each("Add priority", "Edit: Give priority to Promotions emails"))
  expect not tab.is_checked(box)
}

test "ticking Promotions is previewed, saved and undone, and gets Maya two flash sales" {
  sentence = "Give priority to Promotions emails, and save their slots"
  tab = open_tab("/")
  tab.click("Edit: Give priority to Promotions emails")
  tab.click(box)
  expect tab.texts(css(".preview .sentence")) == ["{sentence}."]
  expect tab.texts(css(".preview .count")) == ["1,154", "314", "434"]
  tab.click("Save")
  tab.click("Undo")
  expect totals_in(tab) == ["962", "557", "383"]
  tab.click("Redo")
  tab.reload()
  expect totals_in(tab) == ["1,154", "314", "434"]
  expect tab.is_visible("Flash sale, due Mon 22 Mar, 09:00. On time.")
  expect tab.is_visible("Flash sale, due Wed 31 Mar, 09:00. On time.")
  tab.click("Flash sale, due Fri 12 Mar, 09:00. Its offer expired while it waited.")
  expect tab.has_text(css(".closing"), "Without Cart reminder")
  tab.press("escape")
  tab.click("Edit: {sentence}")
  expect tab.is_checked(box)
}

test "ticking Cart reminder changes nothing, since it isn't on the calendar" {
  tab = open_tab("/")
  tab.click("Edit: Give priority to Cart reminder emails")
  tab.click(box)
  tab.click("Save")
  expect totals_in(tab) == ["962", "557", "383"]
  expect tab.texts(css("#group-priority .effect"))
    == ["Rank 1 of 3. Holds up 0 emails", "Rank 2 of 3", "Rank 3 of 3"]
}

test "only a gap can be waived, and its field starts blank" {
  tab = open_tab("/")
  tab.click("Add weekly cap")
  expect not tab.is_visible(waiver_field)
  tab.press("escape")
  tab.click(each("Add minimum gap", edit_gap))
  expect tab.value(waiver_field) == "" and not tab.is_disabled("Save")
}

test "a waiver that isn't a whole number from 1 to 48 can't be saved, and the editor says why" {
  tab = open_tab("/")
  tab.click(edit_gap)
  for typed in ["0", "49", "1.5", "-6", "6-", "six", "99999999999999999999"] {
    tab.type(waiver_field, typed)
    tab.press("enter")
    expect tab.is_disabled("Save")
    expect tab.texts(css(".preview p"))
      == ["Waive it for a whole number of hours, from 1 to 48, or leave that blank."]
  }

  tab.type(waiver_field, " 48 ")
  tab.click("Save")
  expect tab.texts(css("#group-gap .sentence"))
    == ["Leave 20 hours between marketing emails, except in an offer's last 48 hours"]
}

test "a waiver is previewed, saved and undone" {
  sentence = "Leave 24 hours between marketing emails, except in an offer's last 6 hours"
  tab = open_with([Clause { id: 1, rule: :gap(24) }])
  tab.click("Edit: Leave 24 hours between marketing emails")
  tab.type(waiver_field, "6")
  expect tab.texts(css(".preview .sentence")) == ["{sentence}."]
  expect tab.texts(css(".preview .count")) == ["914", "912", "76"]
  tab.click("Save")
  tab.click("Undo")
  expect totals_in(tab) == ["920", "819", "163"]
  tab.click("Redo")
  tab.reload()
  expect totals_in(tab) == ["914", "912", "76"]
  expect tab.texts(css(".effect")) == ["Holds up 920 emails"]
  tab.click("Edit: {sentence}")
  expect tab.value(waiver_field) == "6"
}

test "clearing a waiver brings back the old sentence and the old totals" {
  plain = "Leave 24 hours between marketing emails, for VIPs"
  waived = "Leave 24 hours between marketing emails, except in an offer's last hour, for VIPs"
  tab = open_with([Clause { id: 1, rule: :gap(24), audience: :vip }])
  before = totals_in(tab)
  tab.click("Edit: {plain}")
  tab.type(waiver_field, "1")
  tab.click("Save")
  expect totals_in(tab) != before
  tab.click("Edit: {waived}")
  tab.type(waiver_field, each("", " "))
  tab.click("Save")
  expect tab.texts(css(".sentence")) == [plain] and totals_in(tab) == before
}
