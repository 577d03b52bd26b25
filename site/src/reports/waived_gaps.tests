// What waiving a gap does to the page's own month.
import ../month/people
import ../month/presets { Preset }
import ../rules/calendar { march }
import ../rules/campaigns { Campaign }
import ../rules/clauses { Clause, WaiverHours }
import ../rules/examples { flash_first }
import ../rules/trips { Trip }
import ./letters { Letter, all_trips, letter }
import ./runs { Tally, play_all, tally }
import ./scores { score_campaign }

const friday = march(12, 9)
const behind_arrivals = "the 24-hour gap, behind New arrivals"

fn day_gap(waiver: WaiverHours?) -> Clause { Clause { id: 1, rule: :gap(24), waiver } }

fn devs(clauses: [Clause], campaign: Campaign) -> Letter {
  expect letter(clauses, "Dev Fischer", :new_arrivals, friday).fate == :sent(friday)
  letter(clauses, "Dev Fischer", campaign, friday)
}

test "a gap of 24 hours lets 87 emails expire, and none once it's waived for 6" {
  (plain, waived) = (all_trips([day_gap(none)]), all_trips([day_gap(6)]))
  expect tally(plain) == Tally { on_time: 920, late: 819, lost: 163 }
  expect plain.count(trip => trip.fate is :dropped(_, :expired)) == 87
  expect tally(waived) == Tally { on_time: 914, late: 912, lost: 76 }
  expect not waived.any(trip => trip.fate is :dropped(_, :expired))
}

test "a flash sale is let through at 18:00, and the growing guide then waits behind it" {
  sale = devs([day_gap(6)], :flash_sale)
  expect sale.holds == [(friday, 9, behind_arrivals)] and sale.fate == :sent(march(12, 18))

  guide = devs([day_gap(6)], :growing_guide)
  expect guide.holds
    == [(friday, 10, behind_arrivals), (march(12, 19), 23, "the 24-hour gap, behind Flash sale")]
  expect guide.fate == :sent(march(13, 18))
  expect devs([day_gap(none)], :growing_guide).fate == :sent(march(13, 9))
}

test "a longer waiver lets the flash sale through sooner, until it's on time" {
  (waiver, hour) = each((1, 23), (14, 10), (15, 9))
  expect devs([day_gap(waiver)], :flash_sale).fate == :sent(march(12, hour))
}

test "quiet hours hold a flash sale whose last hours begin too late" {
  quiet = Clause { id: 2, rule: :quiet(21, 8) }
  expect devs([day_gap(4), quiet], :flash_sale).fate == :sent(march(12, 20))

  sale = devs([day_gap(3), quiet], :flash_sale)
  expect sale.holds == [(friday, 12, behind_arrivals), (march(12, 21), 3, "quiet hours")]
  expect sale.fate is :dropped(_, :expired)
}

test "a shorter gap that isn't waived holds the flash sale longer, and takes all the blame" {
  sale = devs([day_gap(6), Clause { id: 2, rule: :gap(12) }], :flash_sale)
  expect sale.holds == [(friday, 12, "the 12-hour gap, behind New arrivals")]
  expect sale.fate == :sent(march(12, 21))
}

test "two emails are let through in one hour, and the next waits behind the second" {
  clauses = [Clause { id: 1, rule: :gap(72), waiver: 48 }]
  expect letter(clauses, "Dev Fischer", :new_arrivals, march(5, 9)).fate == :sent(march(7, 9))
  expect letter(clauses, "Dev Fischer", :growing_guide, march(6, 9)).fate == :sent(march(7, 9))

  news = letter(clauses, "Dev Fischer", :newsletter, march(9, 8))
  expect news.holds == [(march(9, 8), 24, "the 72-hour gap, behind Growing guide")]
  expect news.fate == :sent(march(10, 8))
}

test "with Flash first, no waiver lets a lesser email take a flash sale's slot" {
  rest = each([day_gap(6)], [day_gap(14)], Preset.house.rulebook().clauses
    .map(it => Clause { ..it, waiver: 6 }))
  score = score_campaign(:flash_sale, all_trips([flash_first] + rest))
  expect score.counts == Tally { on_time: 287, late: 0, lost: 13 } and score.unsubscribed == 13
}

test "a slot keeps room before a flash sale that would be waived, and others expire for it" {
  (saves_slots, totals, expired, crowded) = each(
    (false, Tally { on_time: 506, late: 1316, lost: 80 }, 0, 199),
    (true, Tally { on_time: 504, late: 1111, lost: 287 }, 205, 0),
  )
  first = Clause { ..flash_first, saves_slots }
  played = play_all([first, Clause { id: 2, rule: :gap(48), waiver: 15 }], people.everyone())
  trips = played.flat_map(run => run.trips)
  expect tally(trips) == totals
  expect trips.count(trip => trip.fate is :dropped(_, :expired)) == expired
  expect played.sum(run => run.trips.count(trip => is_crowded_sale(trip, run.trips))) == crowded
}

fn is_crowded_sale(trip: Trip, trips: [Trip]) -> Bool {
  trip.email.campaign == :flash_sale
    and trip.fate is :sent(at)
    and trips.any(other => other.fate is :sent(before) and 1 <= at - before <= 47)
}
