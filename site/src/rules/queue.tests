import ../month/people
import ../month/presets { Preset }
import ./campaigns { Campaign }
import ./clauses { Rule }
import ./customers { Email, Event }
import ./examples { flash_first, for_all }
import ./trips { Block, Fate, Hold, Slot }

// A regular who is owed these emails, each given as its campaign, its due hour and its expiry.
fn owed(emails: [(Campaign, Hour, Hour)]) -> Customer {
  var customer = Customer { name: "Ann", segment: :regular }
  for id, (campaign, due, expires) in emails {
    customer.emails.push(Email { id, campaign, subject: "", due, expires })
  }

  customer
}

fn fates(clauses: [Clause], customer: Customer) -> List<Fate> {
  play(clauses, customer).sorted_by(trip => trip.email.id).map(trip => trip.fate)
}

test "with no clauses, everything is sent when it's due" {
  customer = owed([(:newsletter, 9, 10), (:flash_sale, 9, 24), (:win_back, 743, 744)])
  expect fates([], customer) == [:sent(9), :sent(9), :sent(743)]
  expect fates(for_all([:cap(1)]), owed([])).is_empty()
}

test "a priority goes first, and the rest go in the order that they were due" {
  customer =
    owed([(:newsletter, 0, 99), (:win_back, 2, 99), (:price_drop, 1, 99), (:flash_sale, 3, 99)])
  first = Clause { id: 9, rule: :priority, senders: [:team(:promotions)] }
  expect fates(for_all([:gap(10)]), customer) == [:sent(0), :sent(20), :sent(10), :sent(30)]
  expect fates(for_all([:gap(10)]) + [first], customer)
    == [:sent(0), :sent(30), :sent(20), :sent(10)]
}

test "a cap counts any seven days, and doesn't start again on Monday" {
  customer = owed([(:newsletter, 150, 400), (:newsletter, 160, 400), (:newsletter, 170, 400)])
  expect fates(for_all([:cap(2)]), customer) == [:sent(150), :sent(160), :sent(318)]
}

test "a cap of nothing lets nothing through" {
  expect fates(for_all([:cap(0)]), owed([(:newsletter, 0, 744)])) == [:dropped(744, :expired)]
}

test "a cap neither counts nor holds what it doesn't cover" {
  customer =
    owed([(:flash_sale, 0, 9), (:newsletter, 1, 9), (:growing_guide, 2, 9), (:win_back, 3, 9)])
  cap = Clause { id: 1, rule: :cap(1), senders: [:team(:editorial)] }
  expect fates([cap], customer) == [:sent(0), :sent(1), :dropped(9, :expired), :sent(3)]
  expect fates([Clause { ..cap, audience: :vip }], customer)[2] == :sent(2)
}

test "every kind of clause binds its own audience, and no other, and nobody while it's off" {
  effects: List<(Rule, Fate)> = [
    (:gap(10), :sent(10)),
    (:cap(1), :dropped(99, :expired)),
    (:quiet(1, 8), :sent(8)),
    (:cancel(:visit), :dropped(1, :canceled(7, :visit))),
  ]
  var customer = owed([(:newsletter, 0, 99), (:win_back, 1, 99)])
  customer.events = [Event { activity: :visit, at: 1 }]
  for (rule, fate) in effects {
    clause = Clause { id: 7, rule, audience: :regular }
    expect fates([clause], customer) == [:sent(0), fate]
    expect fates([Clause { ..clause, audience: :vip }], customer) == [:sent(0), :sent(1)]
    expect fates([Clause { ..clause, is_on: false }], customer) == [:sent(0), :sent(1)]
  }
}

test "an email whose turn comes just as its offer ends is dropped" {
  gap = for_all([:gap(10)])
  expect fates(gap, owed([(:newsletter, 0, 9), (:flash_sale, 1, 10)]))[1] == :dropped(10, :expired)
  expect fates(gap, owed([(:newsletter, 0, 9), (:flash_sale, 1, 11)]))[1] == :sent(10)
}

test "quiet hours may run past midnight" {
  customer = owed([(:newsletter, 7, 99), (:newsletter, 20, 99), (:newsletter, 21, 99)])
  expect fates(for_all([:quiet(21, 8)]), customer) == [:sent(8), :sent(20), :sent(32)]
  expect fates(for_all([:quiet(8, 21)]), customer) == [:sent(7), :sent(21), :sent(21)]
}

test "unsubscribing drops what's waiting, even in the hour that it would have gone" {
  customer = owed([(:newsletter, 0, 99), (:win_back, 1, 99), (:flash_sale, 50, 99)])
  expect fates(for_all([:gap(10)]), Customer { ..customer, unsubscribed_at: 10 })
    == [:sent(0), :dropped(10, :unsubscribed), :dropped(50, :unsubscribed)]
}

test "a purchase cancels what's waiting, but not what comes due afterward" {
  var customer = owed([(:newsletter, 0, 99), (:cart_reminder, 1, 99), (:cart_reminder, 6, 99)])
  customer.events = [Event { activity: :purchase, at: 5 }, Event { activity: :visit, at: 3 }]
  expect fates(for_all([:gap(10), :cancel(:purchase)]), customer)
    == [:sent(0), :dropped(5, :canceled(1, :purchase)), :sent(10)]
}

test "a trip records each obstacle that it waited at, taking the longest where two overlap" {
  customer = owed([(:newsletter, 0, 200), (:win_back, 0, 200), (:flash_sale, 2, 200)])
  last = play(for_all([:gap(10), :cap(2)]), customer)[2]
  expect last.fate == :sent(168)
  expect last.holds == [
    Hold { obstacle: :block(Block { clause_id: 0, behind: 0, lifts_at: 10 }), from: 2, hours: 8 },
    Hold {
      obstacle: :block(Block { clause_id: 1, behind: 1, lifts_at: 168 }),
      from: 10,
      hours: 158,
    },
  ]
}

test "a cap of nothing outlasts even a gap that runs into April" {
  customer = owed([(:newsletter, 742, 744), (:flash_sale, 743, 744)])
  gap = Clause { id: 1, rule: :gap(336) }
  ban = Clause { id: 2, rule: :cap(0), senders: [:campaign(:flash_sale)] }
  expect play(each([gap, ban], [ban, gap]), customer)[1].holds.map(hold => hold.obstacle)
    == [:block(Block { clause_id: 2, behind: none, lifts_at: none })]
}

test "of two emails sent in one hour, a wait is behind the second" {
  customer = owed([(:newsletter, 0, 9), (:win_back, 0, 9), (:flash_sale, 1, 9)])
  first = Clause { id: 9, rule: :priority, senders: [:campaign(:win_back)] }
  expect play(for_all([:cap(2)]), customer)[2].holds[0].obstacle.behind() == 1
  expect play(for_all([:cap(2)]) + [first], customer)[2].holds[0].obstacle.behind() == 0
}

test "in the real month, a trip's holds fill its wait, each behind the latest email that counts" {
  book = each(Preset.house, :sales_first, :gentle).rulebook()
  for customer in people.everyone() {
    trips = play(book.clauses, customer)
    for trip in trips {
      var hour: Int = trip.email.due
      for hold in trip.holds {
        clause = book.get(hold.obstacle.clause_id()) else panic("a hold names an unknown clause")
        counted = trips.filter(
          other => clause.covers(other.email.campaign) and (other.sent_at() else 744) <= hour
        )
        latest = counted.max_by(other => other.ended_at())?.email.id
        expect hold.obstacle.behind() == if clause.rule is :quiet(_, _) { none } else { latest }
        expect hold.from == hour
        hour += hold.hours
      }

      expect hour == trip.ended_at()
    }
  }
}

test "an email gives way to a slot that's fewer hours away than the gap" {
  customer = owed([(:newsletter, 0, 99), (:flash_sale, 10, 25)])
  expect fates([flash_first] + for_all([:gap(10)]), customer) == [:sent(0), :sent(10)]
  expect fates([flash_first] + for_all([:gap(11)]), customer) == [:sent(21), :sent(10)]
}

test "an email gives way if any week with both it and the slot is full, counting other slots" {
  clauses = [flash_first] + for_all([:cap(2)])
  expect fates(clauses, owed([(:newsletter, 0, 9), (:flash_sale, 10, 25), (:flash_sale, 168, 183)]))
    == [:sent(0), :sent(10), :sent(168)]
  expect fates(clauses, owed([(:newsletter, 1, 9), (:flash_sale, 10, 25), (:flash_sale, 168, 183)]))
    == [:dropped(9, :expired), :sent(10), :sent(168)]
  expect fates(clauses, owed([(:newsletter, 0, 9), (:win_back, 5, 9), (:flash_sale, 167, 182)]))
    == [:sent(0), :dropped(9, :expired), :sent(167)]
}

test "a slot isn't renewed when its email misses it" {
  top = Clause { id: 8, rule: :priority, senders: [:campaign(:cart_reminder)] }
  sales = Clause { id: 1, rule: :gap(20), senders: [:team(:lifecycle), :campaign(:flash_sale)] }
  others = Clause { id: 2, rule: :gap(20), senders: [:team(:editorial), :campaign(:flash_sale)] }
  customer = owed([(:cart_reminder, 9, 99), (:flash_sale, 10, 99), (:newsletter, 5, 99)])
  expect fates([top, flash_first, sales, others], customer) == [:sent(9), :sent(30), :sent(10)]
}

test "a slot takes the blame for an hour unless a clause will hold the email until its hour" {
  customer = owed([(:newsletter, 0, 99), (:flash_sale, 10, 25)])
  (until, blamed) = each((9, flash_first.id), (10, 1), (11, 1))
  quiet = Clause { id: 1, rule: :quiet(0, until), senders: [:team(:editorial)] }
  waited = play([flash_first, quiet] + for_all([:gap(20)]), customer)[1]
  expect waited.holds[0].obstacle.clause_id() == blamed
}

test "of two slots in the same hour, a wait is behind the one further up the line" {
  customer = owed([(:newsletter, 0, 99), (:win_back, 10, 99), (:flash_sale, 10, 25)])
  second = Clause { id: 8, rule: :priority, senders: [:team(:lifecycle)], saves_slots: true }
  expect play([flash_first, second] + for_all([:gap(20)]), customer)[2].holds[0] == Hold {
    obstacle: :slot(Slot { clause_id: 20, email_id: 2, at: 10, ends: 10 }),
    from: 0,
    hours: 10,
  }
}

const waived_gap = Clause { id: 7, rule: :gap(24), waiver: 6 }

test "a waived gap holds an email until its last hours, or until it would have lifted anyway" {
  (expires, sent) = each((7, 1), (8, 2), (29, 23), (30, 24), (31, 24))
  customer = owed([(:newsletter, 0, 99), (:flash_sale, 1, expires)])
  expect fates([waived_gap], customer) == [:sent(0), :sent(sent)]
}

test "several emails are let through in one hour, and the gap starts afresh from them" {
  customer =
    owed([(:newsletter, 0, 99), (:flash_sale, 1, 16), (:price_drop, 2, 16), (:win_back, 11, 99)])
  expect fates([waived_gap], customer) == [:sent(0), :sent(10), :sent(10), :sent(34)]
  expect play([waived_gap], customer)[3].holds == [
    Hold { obstacle: :block(Block { clause_id: 7, behind: 2, lifts_at: 34 }), from: 11, hours: 23 },
  ]
}

test "an email that's let through holds one further down the line, but not one further up" {
  expect fates([waived_gap], owed([(:flash_sale, 0, 6), (:newsletter, 0, 99)]))
    == [:sent(0), :sent(24)]
  expect fates([waived_gap], owed([(:newsletter, 0, 99), (:flash_sale, 0, 6)]))
    == [:sent(0), :sent(0)]
}

test "a waiver lifts no other clause, and an email that's let through counts toward a cap" {
  customer = owed([(:newsletter, 0, 99), (:flash_sale, 1, 16), (:price_drop, 2, 16)])
  expect fates([waived_gap] + for_all([:cap(2)]), customer)[1..]
    == [:sent(10), :dropped(16, :expired)]
  expect fates([waived_gap] + for_all([:quiet(9, 13)]), customer)[1..] == [:sent(13), :sent(13)]
  expect fates([waived_gap, Clause { id: 8, rule: :gap(24), waiver: 2 }], customer)[1..]
    == [:sent(14), :sent(14)]
}

test "a waived gap takes the blame only if it holds the email longest before its last hours" {
  customer = owed([(:newsletter, 0, 99), (:flash_sale, 1, 16)])
  (until, blamed) = each((9, 7), (10, 7), (11, 0))
  waited = play([waived_gap] + for_all([:quiet(1, until)]), customer)[1]
  expect waited.holds.map(hold => hold.obstacle.clause_id()) == [blamed]
}

test "an email in its last hours still gives way to a higher rank's slot, and isn't blamed on the gap" {
  customer = owed([(:newsletter, 0, 99), (:price_drop, 1, 20), (:flash_sale, 24, 39)])
  expect fates([flash_first, waived_gap], customer) == [:sent(0), :dropped(20, :expired), :sent(24)]
  expect play([flash_first, waived_gap], customer)[2].holds == [
    Hold {
      obstacle: :slot(Slot { clause_id: 20, email_id: 2, at: 24, ends: 24 }),
      from: 1,
      hours: 19,
    },
  ]
}

test "an email that gave way to a slot is let through just after it, if its offer lasts" {
  customer = owed([(:price_drop, 1, 25), (:flash_sale, 24, 39)])
  expect fates([flash_first, waived_gap], customer) == [:sent(24), :sent(24)]
}
