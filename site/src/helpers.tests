// What the page tests share.
import json
import test_tabs { BrowserTab, css, open_tab, role }
import ./month/people
import ./month/presets { Preset }
import ./rules/clauses { Clause, GapHours }
import ./rules/customers { Segment }
import ./rules/rulebook { Rulebook }

// These switch three of the house rules off and on.
pub const gap_switch = "Use: Leave 20 hours between marketing emails"
pub const cap_switch = "Use: Send at most 4 marketing emails in any 7 days"
pub const quiet_switch = "Use: Hold marketing emails from 21:00 to 08:00"

pub fn store_clauses(tab: BrowserTab, clauses: [Clause]) {
  tab.store(:unsent, "rulebook", json.encode(Rulebook(clauses)))
}

pub fn open_with(clauses: [Clause]) -> BrowserTab {
  tab = open_tab("/")
  store_clauses(tab, clauses)
  tab
}

// How many emails the summary says are on time, late and never sent.
pub fn totals_in(tab: BrowserTab) -> List<Text> { tab.texts(css(".summary .count")) }

pub fn watch(tab: BrowserTab, name: Str) {
  tab.click(role(:tab, "Customers"))
  tab.type(css("input[type=search]"), name)
  tab.press("enter")
  tab.click(name)
}

// How many customers of these segments are still subscribed in this hour.
pub fn subscribers(segments: [Segment], hour: Int) -> Int {
  people.everyone().count(
    customer => segments.has(customer.segment) and hour < (customer.unsubscribed_at else 999)
  )
}

// These two meet only on the 12th and the 26th. New arrivals goes first, and the points follow it.
pub fn keep_points_from_arrivals(hours: GapHours) -> Clause {
  Clause { id: 1, rule: :gap(hours), senders: [:campaign(:new_arrivals), :campaign(:bonus_points)] }
}

// The house rules, with a clause of each kind for one audience, and one that's switched off.
pub fn mixed_clauses() -> List<Clause> {
  extras: List<Clause> = [
    Clause { id: 11, rule: :priority, senders: [:team(:editorial)], audience: :vip },
    Clause { id: 12, rule: :gap(336), audience: :lapsed },
    Clause { id: 13, rule: :cap(0), senders: [:campaign(:flash_sale)], audience: :lapsed },
    Clause { id: 14, rule: :quiet(8, 11), audience: :newcomer },
    Clause { id: 15, rule: :cancel(:visit), audience: :regular },
    Clause { id: 16, rule: :cap(1), is_on: false },
  ]
  extras + Preset.house.rulebook().clauses
}
