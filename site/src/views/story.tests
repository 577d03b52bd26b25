import test_tabs { css, open_tab }

with test_tabs

test "a late email's story has each hold, and their hours add up to its delay" {
  tab = open_tab("/")
  tab.click(css("#waiting b", text: "Bonus points"))
  expect tab.texts(css("dialog b")) == [
    "Loyalty wanted it sent",
    "Held 12 hours by the 20-hour gap, behind Cart reminder",
    "Held 11 hours by quiet hours",
    "Checked again, and sent",
  ]
  expect tab.texts(css("dialog .when"))[1..]
    == ["Fri 12 Mar, 09:00", "Fri 12 Mar, 21:00", "Sat 13 Mar, 08:00"]
  expect tab.texts(css("dialog .why")) == [
    "Its offer ran until Mon 15 Mar, 00:00",
    "Leave 20 hours between marketing emails",
    "Hold marketing emails from 21:00 to 08:00",
    "23 hours late",
  ]
  tab.press("escape")
  expect tab.count(css("dialog")) == 0
}

test "a canceled email's story quotes the clause, and leads to its place in the queue" {
  tab = open_tab("/")
  tab.click("Tom")
  tab.click("Cart reminder, due Thu 4 Mar, 13:00. Canceled by a purchase.")
  expect tab.texts(css("dialog .why"))[2]
    == "Canceled by a purchase: Cancel waiting Cart reminder emails after a purchase"
  tab.click("Go to when it was due")
  expect tab.texts(css(".clock")) == ["Thu 4 Mar, 13:00"]
  expect tab.texts(css("#waiting b")) == ["Cart reminder"]
}
