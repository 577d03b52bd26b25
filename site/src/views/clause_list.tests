import test_tabs { css, open_tab }
import ../rules/calendar { march }
import ./helpers { keep_points_from_arrivals, open_with, subscribers }

with test_tabs

const gap_switch = "Use: Leave 20 hours between marketing emails"

// Two of Maya's four slots went on Saturday and Tuesday.
test "with the gap switched off, the cap lets two of Friday's five through, and that's saved" {
  tab = open_tab("/")
  tab.click(gap_switch)
  tab.reload()
  expect tab.texts(css("#group-gap .effect")) == ["Switched off"]
  expect tab.texts(css("#waiting b")) == ["Bonus points", "New arrivals", "Growing guide"]
  tab.click(gap_switch)
  expect tab.count(css("#waiting b")) == 4
}

test "moving a priority to the top gives it Friday's slot, and Escape abandons a move" {
  set_time_limit(120s)
  tab = open_tab("/")
  (last_key, winner) = each(("space", "Flash sale"), ("escape", "Cart reminder"))
  tab.press_in(css("#group-priority li:nth-child(2) > button"), "space")
  tab.press("up")
  tab.press(last_key)
  expect tab.texts(css("#inbox b"))[0] == winner
  expect tab.texts(css("#group-priority .effect")) == ["Rank 1 of 3", "Rank 2 of 3", "Rank 3 of 3"]
}

test "a priority for a campaign says that it does nothing below one for its whole team" {
  set_time_limit(120s)
  tab = open_tab("/")
  tab.click("Add priority")
  tab.type("Teams and campaigns", "flash")
  tab.press("enter")
  tab.click("Save")
  expect tab.texts(css("#group-priority .effect"))[3]
    == "Rank 4 of 4. No effect unless it's moved up"
  tab.drag(
    css("#group-priority li:nth-child(4) > button"),
    css("#group-priority li:nth-child(1) > button"),
  )
  expect tab.texts(css("#group-priority .effect")) == [1, 2, 3, 4].map(place => "Rank {place} of 4")
}

test "a clause says how many emails it holds up" {
  held = [12, 26].sum(day => subscribers([:vip, :regular], march(day, 9)))
  tab = open_with([keep_points_from_arrivals(5)])
  expect tab.texts(css(".effect")) == ["Holds up {held} emails"]
}
