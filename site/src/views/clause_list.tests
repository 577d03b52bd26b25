import test_tabs { css, open_tab }
import ../helpers {
  gap_switch, keep_points_from_arrivals, mixed_clauses, open_with, store_clauses, subscribers,
  totals_in,
}
import ../month/people
import ../month/presets { Preset }
import ../rules/calendar { march }
import ../rules/campaigns { Team }
import ../rules/clauses { Clause, Sender }
import ../rules/customers { Segment }
import ../rules/examples { flash_first }
import ../rules/model { model }

with test_tabs

// Two of the four emails that Maya's cap allows went on Saturday and Tuesday.
test "with the gap switched off, the cap lets two of Friday's five through, and that's saved" {
  tab = open_tab("/")
  tab.click(gap_switch)
  tab.reload()
  expect tab.texts(css("#group-gap .effect")) == ["Switched off"]
  expect tab.texts(css("#waiting b")) == ["Bonus points", "New arrivals", "Growing guide"]
  tab.click(gap_switch)
  expect tab.count(css("#waiting b")) == 4
}

test "moving a priority to the top sends its email first on Friday, and Escape abandons a move" {
  set_time_limit(120s)
  tab = open_tab("/")
  (last_key, winner) = each(("space", "Flash sale"), ("escape", "Cart reminder"))
  tab.press_in(css("#group-priority li:nth-child(2) > button"), "space")
  tab.press("up")
  tab.press(last_key)
  expect tab.texts(css("#inbox b"))[0] == winner
  expect tab.texts(css("#group-priority .effect")) == ["Rank 1 of 3", "Rank 2 of 3", "Rank 3 of 3"]
}

test "moving the top priority to the bottom leaves the others in order" {
  set_time_limit(120s)
  tab = open_tab("/")
  before = tab.texts(css(".sentence"))
  tab.press_in(css("#group-priority li:nth-child(1) > button"), "space")
  for key in ["down", "down", "space"] { tab.press(key) }
  expect tab.texts(css(".sentence")) == before[1..3] + before[..1] + before[3..]
  tab.press_in(css("#group-priority li:nth-child(1) > button"), "space")
  for key in ["down", "down", "space"] { tab.press(key) }
  expect tab.texts(css(".sentence")) == before[2..3] + before[..2] + before[3..]
}

test "a priority for a campaign says that it does nothing below one for its whole team" {
  set_time_limit(120s)
  tab = open_tab("/")
  tab.click("Add priority")
  tab.type("Teams and campaigns", "flash")
  tab.press("enter")
  tab.click("Save")
  expect tab.texts(css("#group-priority .effect"))[3]
    == "Rank 4 of 4. No effect unless it's moved up"
  tab.drag(
    css("#group-priority li:nth-child(4) > button"),
    css("#group-priority li:nth-child(1) > button"),
  )
  expect tab.texts(css("#group-priority .effect")) == [1, 2, 3, 4].map(place => "Rank {place} of 4")
}

test "a clause says how many emails it holds up" {
  held = [12, 26].sum(day => subscribers([:vip, :regular], march(day, 9)))
  tab = open_with([keep_points_from_arrivals(5)])
  expect tab.texts(css(".effect")) == ["Holds up {held} emails"]
}

test "a looser cap or a repeated gap holds up nothing, and a later clause loses its ties" {
  extras: List<Clause> = [
    Clause { id: 9, rule: :cap(7), audience: :vip },
    Clause { id: 10, rule: :gap(20) },
  ]
  tab = open_with(Preset.house.rulebook().clauses + extras)
  expect totals_in(tab) == ["962", "557", "383"]
  expect tab.texts(css("#group-gap .effect")) == ["Holds up 176 emails", "Holds up 0 emails"]
  expect tab.texts(css("#group-cap .effect")) == ["Holds up 730 emails", "Holds up 0 emails"]
  tab.click(css("#group-gap .loose:first-of-type input"))
  expect totals_in(tab) == ["962", "557", "383"]
  expect tab.texts(css("#group-gap .effect")) == ["Switched off", "Holds up 169 emails"]
  expect tab.texts(css("#group-cap .effect")) == ["Holds up 733 emails", "Holds up 0 emails"]
}

fn model_totals(clauses: [Clause]) -> List<Text> {
  stories = people.everyone().flat_map(customer => model(clauses, customer))
  late = stories.count(story => story.is_late())
  lost = stories.count(story => story.fate is :dropped(_, _))
  [stories.size - late - lost, late, lost].map(count => count.with_commas())
}

test "the totals are the model's as a clause for one audience is switched off and on" {
  set_time_limit(120s)
  lapsed_switch = "Use: Leave 14 days between marketing emails, for lapsed customers"
  tab = open_with(mixed_clauses())
  tab.click(lapsed_switch)
  expect totals_in(tab) == model_totals(mixed_clauses().filter(clause => clause.rule != :gap(336)))
  tab.click(lapsed_switch)
  expect totals_in(tab) == model_totals(mixed_clauses())
}

test "a new priority for all marketing says that it does nothing" {
  tab = open_tab("/")
  tab.click("Add priority")
  tab.click("Save")
  expect tab.texts(css("#group-priority .effect"))[3]
    == "Rank 4 of 4. Puts no email ahead of another"
}

fn lines_under(clauses: [Clause]) -> List<Int> {
  people.everyone().flat_map(customer => model(clauses, customer).map(story => story.email.id))
}

test "the lowest priority has a note just when it changes nobody's line" {
  set_time_limit(5m)
  scopes: List<List<Sender>> = [
    [],
    Team.all.map(team => :team(team)),
    [:campaign(:win_back)],
    [:campaign(:bonus_points), :campaign(:flash_sale)],
  ]
  top = Clause { id: 1, rule: :priority, senders: [:team(:promotions)] }
  tab = open_tab("/")
  for senders in scopes {
    for audience in Segment.all.map(segment => some(segment)) + [none] {
      ladder = [top, Clause { id: 2, rule: :priority, senders, audience }]
      store_clauses(tab, ladder)
      has_note = tab.texts(css(".effect"))[1] != "Rank 2 of 2"
      expect has_note == (lines_under(ladder) == lines_under([top]))
    }
  }
}

test "a ticked priority's card adds how many emails it holds up, after any note" {
  house = Preset.house.rulebook().clauses
  tab = open_with([flash_first] + house)
  expect tab.texts(css(".sentence"))[0]
    == "Give priority to Flash sale emails, and save their slots"
  expect tab.texts(css(".effect"))[0] == "Rank 1 of 4. Holds up 169 emails"
  expect totals_in(tab) == ["985", "530", "387"]
  store_clauses(tab, house + [flash_first])
  expect tab.texts(css(".effect"))[3]
    == "Rank 4 of 4. No effect unless it's moved up. Holds up 0 emails"
}
