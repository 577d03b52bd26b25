import json
import test_tabs { BrowserTab, open_tab }
import ../month/people
import ../rules/clauses { Clause, GapHours }
import ../rules/customers { Segment }
import ../rules/rulebook { Rulebook }

pub fn open_with(clauses: [Clause]) -> BrowserTab {
  tab = open_tab("/")
  tab.store(:local, "rulebook", json.encode(Rulebook(clauses)))
  tab
}

// How many customers of these segments are still subscribed in this hour.
pub fn subscribers(segments: [Segment], hour: Int) -> Int {
  people.everyone().count(
    customer => segments.has(customer.segment) and hour < (customer.unsubscribed_at else 999)
  )
}

// These two meet only on the 12th and the 26th. New arrivals goes first, and the points follow it.
pub fn keep_points_from_arrivals(hours: GapHours) -> Clause {
  Clause { id: 1, rule: :gap(hours), senders: [:campaign(:new_arrivals), :campaign(:bonus_points)] }
}
