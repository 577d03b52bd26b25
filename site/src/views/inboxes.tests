import test_tabs { css, open_tab }
import ../helpers { open_with, watch }
import ../rules/calendar { march }
import ../rules/clauses { Clause }

with test_tabs

test "the page opens on Friday, when one of Maya's five emails gets through" {
  tab = open_tab("/")
  expect tab.texts(css("#waiting b"))
    == ["Flash sale", "Bonus points", "New arrivals", "Growing guide"]
  expect tab.texts(css("#waiting .note"))[0] == "Held by the 20-hour gap, behind Cart reminder"
  expect tab.texts(css("#waiting .deadline"))[..2]
    == ["Offer ends in 15 hours", "Offer ends in 2 days 15 hours"]
  expect tab.texts(css("#inbox b"))[0] == "Cart reminder"
  expect tab.texts(css(".tray h3")) == ["Waiting 4", "Inbox 6", "Never sent 0"]
}

// The gap ends at 05:00 on Saturday and at 04:00 on Sunday, and quiet hours at 08:00. That makes
// four since Tuesday, so the growing guide expires under the cap on Monday.
test "by Monday, two of the others have come late and two have expired" {
  tab = open_tab("/")
  tab.type("Hour of the month", "{march(15, 8)}")
  expect tab.texts(css("#waiting .note")) == ["Held by the cap of 4 a week, behind New arrivals"]
  expect tab.texts(css("#waiting .deadline")) == ["Offer ends in 1 hour"]
  tab.type("Hour of the month", "{march(15, 9)}")
  expect tab.is_visible("Nothing is waiting at this hour.")
  expect tab.texts(css("#inbox b"))[..3] == ["New arrivals", "Bonus points", "Cart reminder"]
  expect tab.texts(css("#inbox .note"))[..3] == ["47 hours late", "23 hours late", "On time"]
  expect tab.texts(css("#inbox .when"))[..2] == ["Sun 14 Mar, 08:00", "Sat 13 Mar, 08:00"]
  expect tab.texts(css("#dropped b")) == ["Growing guide", "Flash sale"]
  expect tab.texts(css("#dropped .when")) == ["Mon 15 Mar, 09:00", "Sat 13 Mar, 00:00"]
}

test "Tom's purchase cancels his cart reminder" {
  tab = open_tab("/")
  tab.click("Tom")
  tab.type("Hour of the month", "{march(4, 20)}")
  expect tab.texts(css("#dropped .note")) == ["Canceled by a purchase"]
  expect tab.texts(css("#inbox b")) == ["Receipt", "Weekly deals", "Newsletter"]
}

test "Grace's complaint cancels all that's waiting, and nothing that comes due later" {
  tab = open_tab("/")
  tab.click("Grace")
  tab.type("Hour of the month", "{march(12, 16)}")
  expect tab.is_visible("Fri 12 Mar, 16:00: made a complaint")
  expect tab.is_visible("Nothing is waiting at this hour.")
  expect tab.texts(css("#dropped b"))
    == ["Bonus points", "Review request", "New arrivals", "Growing guide"]
  expect tab.texts(css("#dropped .note")) == List.filled(4, "Canceled by a complaint")
  expect tab.is_visible("Newsletter, due Tue 16 Mar, 08:00. On time.")
  tab.click(css("#dropped b", text: "Review request"))
  expect tab.texts(css("dialog b")).has("Held 2 hours by the 20-hour gap, behind Flash sale")
  expect tab.count(css(".closing")) == 0
}

test "after Priya unsubscribes, all that she gets is a receipt" {
  tab = open_tab("/")
  tab.click("Priya")
  tab.type("Hour of the month", "744")
  expect tab.texts(css("#inbox b"))[..2] == ["Receipt", "Flash sale"]
  expect tab.texts(css("#inbox .when"))[..2] == ["Sat 20 Mar, 11:00", "Fri 12 Mar, 09:00"]

  // Three were waiting, and eleven more mailings and a review request came due afterward.
  expect tab.texts(css("#dropped .note")) == List.filled(15, "The customer had unsubscribed")
}

test "a flash sale that's let through in the same hour as New arrivals is listed above it" {
  tab = open_with([Clause { id: 1, rule: :gap(24), waiver: 15 }])
  watch(tab, "Dev Fischer")
  expect tab.texts(css("#inbox b"))[..3] == ["Flash sale", "New arrivals", "Newsletter"]
}

test "of five emails in one hour, the first in line is at the bottom" {
  expect open_with([]).texts(css("#inbox b"))[..5]
    == ["Cart reminder", "Flash sale", "Bonus points", "Growing guide", "New arrivals"]

  tab = open_with([Clause { id: 1, rule: :priority, senders: [:campaign(:flash_sale)] }])
  expect tab.texts(css("#inbox b"))[..5]
    == ["Cart reminder", "Bonus points", "Growing guide", "New arrivals", "Flash sale"]
}

test "a receipt is below the marketing of its hour" {
  tab = open_with([])
  watch(tab, "Chloe Gill")
  tab.type("Hour of the month", "{march(27, 13)}")
  expect tab.texts(css("#inbox .when"))[..2] == ["Sat 27 Mar, 13:00", "Sat 27 Mar, 13:00"]
  expect tab.texts(css("#inbox b"))[..2] == ["Price drop", "Receipt"]
}
