import test_tabs { css, open_tab }
import ../helpers { open_with, watch }
import ../month/presets { Preset }
import ../rules/clauses { Clause }
import ../rules/examples { flash_first }

with test_tabs

test "a late email's story has each hold, and their hours add up to its delay" {
  tab = open_tab("/")
  tab.click(css("#waiting b", text: "Bonus points"))
  expect tab.texts(css("dialog b")) == [
    "Loyalty wanted it sent",
    "Held 12 hours by the 20-hour gap, behind Cart reminder",
    "Held 11 hours by quiet hours",
    "Checked again, and sent",
  ]
  expect tab.texts(css("dialog .when"))[1..]
    == ["Fri 12 Mar, 09:00", "Fri 12 Mar, 21:00", "Sat 13 Mar, 08:00"]
  expect tab.texts(css("dialog .why")) == [
    "Its offer ran until Mon 15 Mar, 00:00",
    "Leave 20 hours between marketing emails",
    "Hold marketing emails from 21:00 to 08:00",
    "23 hours late",
  ]
  tab.press("escape")
  expect tab.count(css("dialog")) == 0
}

test "a canceled email's story quotes the clause, and leads to its place in the queue" {
  tab = open_tab("/")
  tab.click("Tom")
  tab.click("Cart reminder, due Thu 4 Mar, 13:00. Canceled by a purchase.")
  expect tab.texts(css("dialog .why"))[2]
    == "Canceled by a purchase: Cancel waiting Cart reminder emails after a purchase"
  tab.click("Go to when it was due")
  expect tab.texts(css(".clock")) == ["Thu 4 Mar, 13:00"]
  expect tab.texts(css("#waiting b")) == ["Cart reminder"]
}

test "a story's steps say what it waited behind, and it ends with what stood in its way" {
  tab = open_with(Preset.gentle.rulebook().clauses)
  tab.click(css(`[aria-label^="Growing guide, due Sat 6 Mar, 09:00"]`))
  expect tab.has_text(css("dialog ol"), "behind Weekly deals")
  expect tab.texts(css("dialog .when")).last() == "Tue 9 Mar, 08:00"
  expect tab.texts(css(".closing"))
    == ["Without Newsletter, it would have gone on Sat 6 Mar, 10:00."]
}

test "only the story of a late or expired email that has a rival gains a sentence" {
  stories: List<(Text, Text, Text)> = [
    (
      "Maya Okafor",
      "Flash sale, due Fri 12 Mar, 09:00",
      "Without Cart reminder, it would have gone on Fri 12 Mar, 09:00.",
    ),
    (
      "Maya Okafor",
      "Flash sale, due Mon 22 Mar, 09:00",
      "Leaving out any one campaign wouldn't have helped.",
    ),
    (
      "Maya Okafor",
      "Flash sale, due Wed 31 Mar, 09:00",
      "Without Growing guide, it would have gone on Wed 31 Mar, 09:00.",
    ),
    (
      "Leo Marchetti",
      "New arrivals, due Fri 12 Mar, 09:00",
      "Without Newsletter, it would have gone on Mon 15 Mar, 08:00.",
    ),
    (
      "Hugo Huang",
      "Flash sale, due Mon 22 Mar, 09:00",
      "Without Newsletter, it would have gone on Mon 22 Mar, 09:00.",
    ),
    (
      "Gwen Ivanov",
      "Review request, due Sun 21 Mar, 08:00",
      "Without the other Review request emails, it would have gone on Sun 21 Mar, 08:00.",
    ),
    ("Leo Marchetti", "Review request, due Fri 5 Mar, 01:00", ""),
    ("Maya Okafor", "Newsletter, due Tue 2 Mar, 08:00. On time", ""),
    ("Tom Lindqvist", "Cart reminder, due Thu 4 Mar, 13:00. Canceled", ""),
  ]
  tab = open_tab("/")
  for (name, email, sentence) in stories {
    watch(tab, name)
    tab.click(css("[aria-label^=\"{email}\"]"))
    expect tab.texts(css(".closing")) == if sentence == "" { [] } else { [sentence] }
    tab.press("escape")
  }
}

test "a story and the Waiting tray name the slot that an email gave way to" {
  reason = "by a slot saved for Flash sale on Mon 22 Mar, 09:00"
  tab = open_with([flash_first] + Preset.house.rulebook().clauses)
  for day in ["Fri 12", "Mon 22", "Wed 31"] {
    expect tab.is_visible("Flash sale, due {day} Mar, 09:00. On time.")
  }

  tab.click(css(`[aria-label^="Review request, due Sat 20 Mar, 19:00"]`))
  expect tab.texts(css("dialog b"))[1..] == [
    "Held 38 hours {reason}",
    "Held 23 hours by the cap of 4 a week, behind Flash sale",
    "Checked again, and sent",
  ]
  expect tab.texts(css("dialog q"))[0] == "Give priority to Flash sale emails, and save their slots"
  expect tab.texts(css("dialog .when")).last() == "Tue 23 Mar, 08:00"
  expect tab.texts(css(".closing"))
    == ["Without Weekly deals, it would have gone on Sat 20 Mar, 19:00."]
  tab.click("Go to when it was due")
  expect tab.texts(css("#waiting .note")) == ["Held {reason}"]
}

test "with the house gap waived for 6, Maya gets Friday's flash sale, and her points follow it" {
  house = Preset.house.rulebook().clauses
  tab = open_with(house.map(it => if it.rule is :gap(_) { Clause { ..it, waiver: 6 } } else { it }))
  tab.click("Flash sale, due Fri 12 Mar, 09:00. 9 hours late.")
  expect tab.texts(css("dialog b"))[1..]
    == ["Held 9 hours by the 20-hour gap, behind Cart reminder", "Checked again, and sent"]
  expect tab.texts(css("dialog q"))
    == ["Leave 20 hours between marketing emails, except in an offer's last 6 hours"]
  expect tab.texts(css("dialog .when")).last() == "Fri 12 Mar, 18:00"
  expect tab.texts(css(".closing"))
    == ["Without Cart reminder, it would have gone on Fri 12 Mar, 09:00."]
  tab.press("escape")
  tab.click(css(`[aria-label^="Bonus points, due Fri 12 Mar, 09:00"]`))
  expect tab.texts(css("dialog .when")).last() == "Sat 13 Mar, 14:00"
}
