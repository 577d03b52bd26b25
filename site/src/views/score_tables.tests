import test_tabs { css, open_tab, role }
import ../helpers { keep_points_from_arrivals, open_with, subscribers }
import ../rules/calendar { march }

with test_tabs

test "a campaign's row has its own figures" {
  late = [12, 26].sum(day => subscribers([:vip, :regular], march(day, 14)))
  gone = 2 * subscribers([:vip, :regular], 0) - late
  tab = open_with([keep_points_from_arrivals(5)])
  tab.click(role(:tab, "Campaigns"))
  row = tab.texts(css("tbody td")).chunks(9).list()[4]
  expect row[0].starts_with("Bonus points")
  expect tab.texts(css("th"))[3..]
    == ["On time", "Late", "Worst delay", "Expired", "Canceled", "Unsubscribed"]
  expect row[1..] == ["63 h", "", "0", "{late}", "5 h", "0", "0", "{gone}"]
}

// Priya gets six emails before she unsubscribes, of which four come from the 2nd to the 6th.
test "a customer is found, opened, and still found on the way back" {
  tab = open_tab("/")
  tab.click(role(:tab, "Customers"))
  tab.type(css("input[type=search]"), "priya")
  tab.press("enter")
  expect tab.texts(css("th"))[3..] == ["On time", "Late", "Never sent", "Busiest week"]
  expect tab.texts(css("tbody td")) == ["Priya Raman", "Regular", "", "6", "0", "15", "4"]
  tab.click("Priya Raman")
  expect tab.texts(css("#watched")) == ["Priya Raman Regular"] and tab.is_focused(css("#watched"))
  tab.click(role(:tab, "Customers"))
  expect tab.texts(css("tbody button")) == ["Priya Raman"]
}
