// What saved slots do to the page's own month.
import ../month/presets { Preset }
import ../rules/calendar { march }
import ../rules/clauses { Clause, Sender }
import ../rules/examples { flash_first }
import ./letters { Letter, all_trips, letter }
import ./runs { Tally }
import ./scores { score_campaign }

const sales: List<Sender> = [:campaign(:flash_sale)]
const promotions = Clause { ..flash_first, senders: [:team(:promotions)] }

test "with Flash first, only unsubscribing stops a flash sale" {
  score = score_campaign(:flash_sale, all_trips([flash_first] + Preset.house.rulebook().clauses))
  expect score.counts == Tally { on_time: 287, late: 0, lost: 13 } and score.unsubscribed == 13
}

test "with Promotions ticked, nine flash sales still expire" {
  clauses = Preset.house.rulebook().clauses.map(it => Clause { ..it, saves_slots: it.id == 2 })
  expect score_campaign(:flash_sale, all_trips(clauses)).expired == 9
}

fn guide(clauses: [Clause], name: Str) -> Letter {
  letter(clauses, name, :growing_guide, march(21, 9))
}

fn sale(clauses: [Clause], name: Str) -> Letter { letter(clauses, name, :flash_sale, march(22, 9)) }

test "a guide a day before a flash sale gives way under a gap of 25 hours, and not of 24" {
  day = [flash_first, Clause { id: 1, rule: :gap(24) }]
  expect guide(day, "Dev Fischer").fate == :sent(march(21, 9))
  expect sale(day, "Dev Fischer").fate == :sent(march(22, 9))

  held = guide([flash_first, Clause { id: 1, rule: :gap(25) }], "Dev Fischer")
  expect held.fate == :sent(march(23, 10))
  expect held.holds == [
    (march(21, 9), 24, "a slot saved for Flash sale on Mon 22 Mar, 09:00"),
    (march(22, 9), 25, "the 25-hour gap, behind Flash sale"),
  ]
}

test "a priority saves slots only for its own audience" {
  clauses = [Clause { ..flash_first, audience: :vip }, Clause { id: 1, rule: :gap(25) }]
  expect guide(clauses, "Dev Fischer").fate == :sent(march(21, 9))
  expect sale(clauses, "Dev Fischer").fate == :sent(march(22, 10))
  expect guide(clauses, "Ada Gill").fate == :sent(march(23, 10))
}

test "quiet hours put a slot later, and a cap of 0 leaves none" {
  base: List<Clause> = [flash_first, Clause { id: 1, rule: :gap(25) }]
  quiet = base + [Clause { id: 2, rule: :quiet(21, 10), senders: sales }]
  expect guide(quiet, "Dev Fischer").fate == :sent(march(21, 9))
  expect sale(quiet, "Dev Fischer").fate == :sent(march(22, 10))

  banned = base + [Clause { id: 2, rule: :cap(0), senders: sales }]
  expect guide(banned, "Dev Fischer").fate == :sent(march(21, 9))
}

test "a lower rank gives way to a slot, and an equal one doesn't" {
  clauses = [promotions, Clause { id: 1, rule: :cap(1) }]
  news = letter(clauses, "Dev Fischer", :newsletter, march(2, 8))
  expect news.holds[0] == (march(2, 8), 50, "a slot saved for Weekly deals on Thu 4 Mar, 10:00")
  expect news.fate is :dropped(_, :expired)
  expect letter(clauses, "Dev Fischer", :weekly_deals, march(18, 10)).fate == :sent(march(19, 9))
  expect sale(clauses, "Dev Fischer").fate is :dropped(_, :expired)
}

test "a slot holds others, and is named for it, though its customer unsubscribes before it comes" {
  clauses = [flash_first, Clause { id: 1, rule: :cap(1) }]
  expect letter(clauses, "Imani Abbott", :flash_sale, march(12, 9)).fate
    is :dropped(_, :unsubscribed)
  arrivals = letter(clauses, "Imani Abbott", :new_arrivals, march(5, 9))
  expect arrivals.holds == [
    (march(5, 9), 1, "the cap of 1 a week, behind Newsletter"),
    (march(5, 10), 95, "a slot saved for Flash sale on Fri 12 Mar, 09:00"),
  ]
  expect arrivals.fate is :dropped(_, :expired)
  expect arrivals.closing == "Without Flash sale, it would have gone on Tue 9 Mar, 08:00."
}

test "a cancellation frees its email's slot in the same hour" {
  clauses = [
    flash_first,
    Clause { id: 1, rule: :gap(20) },
    Clause { id: 2, rule: :quiet(9, 20), senders: sales },
    Clause { id: 3, rule: :cancel(:complaint), senders: sales },
  ]
  arrivals = letter(clauses, "Grace Whitfield", :new_arrivals, march(12, 9))
  expect arrivals.holds == [(march(12, 9), 7, "a slot saved for Flash sale on Fri 12 Mar, 20:00")]
  expect arrivals.fate == :sent(march(12, 16))
}
