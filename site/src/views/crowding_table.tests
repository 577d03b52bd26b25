import test_tabs { BrowserTab, css, open_tab }
import ../helpers { keep_points_from_arrivals, mixed_clauses, open_with, subscribers, totals_in }
import ../month/people
import ../month/presets { Preset }
import ../reports/crowding { Rival }
import ../rules/calendar { march }
import ../rules/campaigns { Campaign }
import ../rules/clauses { Clause }
import ../rules/customers { Segment }
import ../rules/examples { flash_first }
import ../rules/model { model }

with test_tabs

fn row(tab: BrowserTab, loser: Campaign) -> Text {
  tab.texts(css("tbody td")).chunks(14).list()[Int(loser)].join("|")
}

fn column_total(tab: BrowserTab, heading: Str) -> Int {
  column = tab.texts(css("thead th")).find(heading) else panic("the column is missing")
  tab.texts(css("tbody td")).chunks(14).list().filter_map(cells => cells[column].to_int()).sum()
}

test "a count is in the loser's row and the winner's column, and can be narrowed by its harm" {
  (gap, waited, kept, emptied) =
    each((5, 5, "Only late", "Only expired"), (70, 63, "Only expired", "Only late"))
  count = [12, 26].sum(day => subscribers([:vip, :regular], march(day, 9) + waited))
  tab = open_with([keep_points_from_arrivals(gap)])
  tab.click("Crowding out")
  tab.click(kept)
  column = tab.texts(css("thead th")).find("New arrivals") else panic("the column is missing")
  expect tab.texts(css("tr:has(button.square) td"))[0] == "Bonus points"
  expect tab.texts(css("tr:has(button.square) td"))[column] == "{count}"
  expect tab.texts(css(".total")) == ["0", "0", "0", "0", "{count}", "0", "0", "0", "0", "0"]
  expect tab.texts(css(".cases h3")) == ["New arrivals crowded out {count} Bonus points emails"]
  expect tab.count(css(".cases li")) == count
  tab.click(emptied)
  expect tab.count(css("table")) == 0 and tab.count(css("p.empty")) == 1
}

test "a square leads to its emails, and an email to its customer's queue" {
  lie_in = Clause { id: 2, rule: :quiet(0, 10), senders: [:campaign(:newsletter)] }
  count = [2, 9, 16, 23].sum(day => subscribers(Segment.all, march(day, 10)))
  tab = open_with([keep_points_from_arrivals(5), lie_in])
  tab.click("Crowding out")
  expect tab.texts(css(".cases h3")) == ["Quiet hours or a cap of 0 held {count} Newsletter emails"]
  tab.click(css(`.square[aria-pressed="false"]`))
  tab.click(css(".cases b", text: "Priya Raman"))
  expect tab.is_visible("to Priya Raman")
  tab.click("Go to when it was due")
  expect tab.texts(css(".portrait h2")) == ["Priya Raman Regular"]
  expect tab.texts(css("#waiting b")) == ["Bonus points"]
}

test "when a change empties the picked square, the worst one takes its place" {
  lie_in = Clause { id: 2, rule: :quiet(0, 10), senders: [:campaign(:newsletter)] }
  tab = open_with([keep_points_from_arrivals(5), lie_in])
  tab.click("Crowding out")
  tab.click(css(`.square[aria-pressed="false"]`))
  tab.click(css("#group-gap input"))
  expect tab.has_text(css(".cases h3"), "Newsletter emails")
}

test "under the house rules, the squares add up to the summary, and one lists only its own emails" {
  tab = open_tab("/")
  tab.click("Crowding out")
  tab.click("Only late")
  counted = tab.texts(css(each("button.square", ".total"))).filter_map(text => text.to_int()).sum()
  expect tab.texts(css(".summary .late .count")) == ["{counted}"]
  expect tab.texts(css(`.square[aria-pressed="true"]`)) == ["{tab.count(css(".cases li"))}"]
}

test "every square that the page draws has the model's count" {
  set_time_limit(300s)
  stories = people.everyone().flat_map(
    customer => model(mixed_clauses(), customer)
      .filter(story => story.is_late() or story.has_expired())
      .map(story => (story, story.rival(mixed_clauses(), customer)))
  )
  rivals = Campaign.all.map(campaign => Rival.one(campaign)) + [:several, :nobody]
  tab = open_with(mixed_clauses())
  tab.click("Crowding out")
  measures = [
    ("Late or expired", true, true), ("Only late", true, false), ("Only expired", false, true),
  ]
  for (measure, has_late, has_expired) in measures {
    places = stories
      .filter(((story, _)) => has_late and story.is_late() or has_expired and story.has_expired())
      .map(((story, rival)) => (story.email.campaign, rival))
    tab.click(measure)
    cells = tab.texts(css("tbody td"))
    for row, loser in Campaign.all {
      counts = rivals.map(rival => places.count(place => place == (loser, rival)))
      squares: List<Text> = counts.map(count => if count == 0 { "" } else { "{count}" })
      expect cells.chunks(14).list()[row].join("|")
        == "{loser.label}|{squares.join("|")}|{counts.sum()}"
    }
  }
}

test "going gently, the growing guide loses mostly to the newsletter" {
  tab = open_with(Preset.gentle.rulebook().clauses)
  tab.click("Crowding out")
  expect tab.texts(css("thead th"))[10..]
    == ["Growing guide", "Several together", "No rival", "Total"]
  expect row(tab, :growing_guide) == "Growing guide||5|6|||4|||195||44||254"
  expect ["Several together", "No rival", "Total"].map(name => column_total(tab, name))
    == [556, 6, 1325]
}

test "under the house rules, squares of several together open and filter like the others" {
  tab = open_tab("/")
  tab.click("Crowding out")
  expect row(tab, :weekly_deals) == "Weekly deals|2||7|||1||1|21|1|69||102"
  expect ["Several together", "No rival", "Total"].map(name => column_total(tab, name))
    == [158, 25, 831]
  expect totals_in(tab) == ["962", "557", "383"]
  words = "Several campaigns together crowded out 69 Weekly deals emails"
  tab.click(words)
  expect tab.texts(css(".cases h3")) == [words] and tab.count(css(".cases li")) == 69
  tab.click("Only late")
  expect column_total(tab, "Several together") == 102
  tab.click("Only expired")
  expect column_total(tab, "Several together") == 56
}

test "with its slots saved, Flash sale loses to nobody, and is named for what it displaces" {
  tab = open_with([flash_first] + Preset.house.rulebook().clauses)
  tab.click("Crowding out")
  expect row(tab, :flash_sale) == "Flash sale|||||||||||||0"
  expect ["Flash sale", "Total"].map(name => column_total(tab, name)) == [153, 806]
}

test "with a gap waived, Flash sale is named for the emails that wait behind it" {
  tab = open_with([Clause { id: 1, rule: :gap(24), waiver: 6 }])
  tab.click("Crowding out")
  expect ["Flash sale", "Several together", "Total"].map(name => column_total(tab, name))
    == [92, 77, 912]
}

test "with sales first, the cap holds up the most, and every email in the table has a rival" {
  tab = open_tab("/")
  for target in ["Start from", "Sales first", "Crowding out"] { tab.click(target) }
  expect totals_in(tab) == ["924", "449", "529"]
  expect tab.texts(css(".effect"))[2..]
    == ["Holds up 187 emails", "Holds up 854 emails", "Cancels 25 emails"]
  headings = ["New arrivals", "Several together", "No rival", "Total"]
  expect headings.map(name => column_total(tab, name)) == [252, 193, 0, 872]
}

test "under a cap of 0 only receipts go, and no email has a rival" {
  tab = open_with([Clause { id: 1, rule: :cap(0) }])
  expect totals_in(tab) == ["0", "0", "1,902"]
  expect tab.has_text(css(".summary p"), "gets is 0 in a week. All 62 receipts go at once.")
  expect tab.texts(css(".effect")) == ["Holds up 1,834 emails"]
  tab.click("Crowding out")
  expect ["No rival", "Total"].map(name => column_total(tab, name)) == [1812, 1812]
}

// Every flash sale runs from 09:00 to midnight, so these quiet hours leave it no chance.
test "no campaign is blamed for an email that quiet hours would have stopped anyway" {
  all_day = Clause { id: 2, rule: :quiet(9, 0), senders: [:campaign(:flash_sale)] }
  tab = open_with([Clause { id: 1, rule: :gap(20) }, all_day])
  tab.click("Crowding out")
  squares = css("tbody tr:first-child button.square")
  expect tab.count(squares) == 1
  expect tab.name_of(squares) == "Quiet hours or a cap of 0 held 284 Flash sale emails"
}

test "the whole table fits a screen 1366 pixels wide, and no heading is cut off even on a phone" {
  set_time_limit(120s)
  tab = open_tab("/")
  tab.resize(1366, 768)
  tab.click("Crowding out")
  (table, report) = (tab.bounding_box(css(".matrix table")), tab.bounding_box(css(".report")))
  expect table.x + table.width <= report.x + report.width <= 1366
  for width in [1366, 360] {
    tab.resize(width, 768)
    for column in 1..=14 {
      expect not tab.overflows_horizontally(css("th:nth-child({column})"))
    }
  }
}
