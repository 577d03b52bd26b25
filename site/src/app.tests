import test_tabs { css, open_tab, role }
import ./helpers { totals_in }
import ./month/people

with test_tabs

test "the README's example gets Maya her three flash sales" {
  set_time_limit(120s)
  sales_on_time = css(`.on_time[aria-label^="Flash sale"]`)
  tab = open_tab("/")
  expect totals_in(tab) == ["962", "557", "383"]
  tab.click("Flash sale, due Fri 12 Mar, 09:00. Its offer expired while it waited.")
  expect tab.is_visible("Without Cart reminder, it would have gone on Fri 12 Mar, 09:00.")
  tab.click("Close")
  tab.click("Flash sale, due Mon 22 Mar, 09:00. Its offer expired while it waited.")
  expect tab.is_visible("Held 15 hours by the cap of 4 a week, behind Review request")
  tab.click("Close")
  expect tab.count(sales_on_time) == 0

  tab.click("Edit: Give priority to Promotions emails")
  tab.click("Save slots for its calendar emails")
  tab.click("Save")
  expect totals_in(tab) == ["1,154", "314", "434"] and tab.count(sales_on_time) == 2

  tab.drag(
    "Move Give priority to Promotions emails, and save their slots",
    "Move Give priority to Cart reminder emails",
  )
  expect totals_in(tab) == ["1,176", "292", "434"] and tab.count(sales_on_time) == 3
}

test "with no clauses only unsubscribing stops an email, and the totals say what changed" {
  wanted = people.everyone().sum(customer => customer.emails.size)
  unwanted = people.everyone().sum(
    customer => customer.emails.count(email => email.due >= (customer.unsubscribed_at else 744))
  )
  tab = open_tab("/")
  before = totals_in(tab).filter_map(text => text.replace(",", "").to_int())
  expect tab.count(css(".change")) == 0
  tab.click("Start from")
  tab.click("Free-for-all")
  expect totals_in(tab) == [(wanted - unwanted).with_commas(), "0", "{unwanted}"]
  expect tab.texts(css(".summary .change"))[1..] == ["−{before[1]}", "−{before[2] - unwanted}"]
  expect tab.is_visible("First come, first served.")
}

test "the summary counts every email and receipt, and its busiest week is the cap" {
  wanted = people.everyone().sum(customer => customer.emails.size).with_commas()
  purchases =
    people.everyone().sum(customer => customer.events.count(it => it.activity == :purchase))
  tab = open_tab("/")
  expect tab.texts(css(".summary b")) == ["{wanted} emails", "4 in a week"]
  tab.click("Start from")
  tab.click("Go gently")
  expect tab.texts(css(".summary b")) == ["{wanted} emails", "2 in a week"]
  expect tab.has_text(css(".summary p"), "All {purchases} receipts")
}

test "every report can be reached, and fits the width of a phone or a laptop" {
  set_time_limit(120s)
  tab = open_tab("/")
  tab.resize(each(360, 1280), 720)
  for report in ["Crowding out", "Campaigns", "Customers", "Inboxes"] {
    tab.click(role(:tab, report))
    expect not tab.overflows_horizontally(css("html"))
      and not tab.overflows_horizontally(css("main"))
  }
}

test "whatever has a tooltip can take the focus, in every report" {
  set_time_limit(120s)
  tab = open_tab("/")
  tab.click("Priya")
  for report in ["Crowding out", "Campaigns", "Customers", "Inboxes"] {
    tab.click(role(:tab, report))
    focusable = tab.count(css(`button[data-tip], [data-tip][tabindex="0"]`))
    expect focusable > 0 and focusable == tab.count(css("[data-tip]"))
  }
}

test "the summary's bar is divided as its figures are" {
  set_time_limit(120s)
  tab = open_tab("/")
  counts = totals_in(tab).filter_map(text => text.replace(",", "").to_float())
  widths = ["on_time", "late", "lost"].map(kind => tab.bounding_box(css(".shares .{kind}")).width)
  for part in 0..3 {
    expect (widths[part] / widths.sum() * counts.sum()).round() == counts[part]
  }
}

test "clicking about at random never breaks the page" {
  set_time_limit(120s)
  open_tab("/").run_random_steps(80)
}
