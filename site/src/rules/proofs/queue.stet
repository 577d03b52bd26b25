// The promises are proved by induction over turns: they hold of the part of the month that has been
// played, and one more turn keeps each of them.
part of queue

spec fn is_up_to_date(trips: [Trip], now: Int, place: Int) -> Bool {
  every i, trip in trips {
    (trip.fate is :waiting) == (next_turn(i, now, place) <= trip.ended_at())
  }
}

spec fn are_waits_needed(
  clauses: [Clause],
  segment: customers.Segment,
  trips: [Trip],
  now: Int,
  place: Int,
) -> Bool {
  every i, trip in trips {
    every hour in trip.email.due..trip.ended_at() {
      if hour < next_turn(i, now, place) {
        had_to_wait(clauses, segment, trips, trip, hour)
          or gives_way(clauses, segment, trips, trip, hour)
      }
    }
  }
}

spec fn are_waits_wanted(
  clauses: [Clause],
  customer: Customer,
  trips: [Trip],
  now: Int,
  place: Int,
) -> Bool {
  every i, trip in trips {
    trip.email.due <= trip.ended_at() and every hour in trip.email.due..trip.ended_at() {
      if hour < next_turn(i, now, place) { is_wanted(clauses, customer, trip.email, hour) }
    }
  }
}

// Every hour before `now` has been played, and so have this hour's turns before `place`.
spec fn is_played_to(
  clauses: [Clause],
  customer: Customer,
  trips: [Trip],
  now: Int,
  place: Int,
) -> Bool {
  is_in_order(trips)
    and is_up_to_date(trips, now, place)
    and keeps_caps(clauses, customer.segment, trips)
    and keeps_gaps(clauses, customer.segment, trips)
    and keeps_slots(clauses, customer.segment, trips)
    and are_waits_needed(clauses, customer.segment, trips, now, place)
    and are_waits_wanted(clauses, customer, trips, now, place)
    and every trip in trips { has_fair_fate(clauses, customer, trip) }
}

// Only the email at `place` changes, and if it leaves the queue, it does so now.
spec fn is_step(before: [Trip], after: [Trip], place: Int, now: Int) -> Bool {
  0 <= place < before.size
    and after.size == before.size
    and after == before.with_item_at(place, after[place])
    and is_same_line(before, after)
    and before[place].fate is :waiting
    and before[place].email.due <= now
    and if after[place].fate is :waiting {
      now < after[place].ended_at()
    } else {
      now == after[place].ended_at()
    }
}

spec fn is_turn(
  clauses: [Clause],
  customer: Customer,
  before: [Trip],
  after: [Trip],
  place: Int,
  now: Int,
) -> Bool {
  is_step(before, after, place, now)
    and has_fair_fate(clauses, customer, after[place])
    and match after[place].fate {
      :sent(_) => not is_held(clauses, customer.segment, before, before[place], now)
      :waiting => is_held(clauses, customer.segment, before, before[place], now)
        and is_wanted(clauses, customer, before[place].email, now)
      :dropped(_, _) => true
    }
}

proof fn turn_keeps_promises(
  clauses: [Clause],
  customer: Customer,
  before: [Trip],
  after: [Trip],
  place: Int,
  now: Hour,
) {
  require is_played_to(clauses, customer, before, now, place)
  require is_turn(clauses, customer, before, after, place, now)
  claim is_played_to(clauses, customer, after, now, place + 1)

  turn_keeps_caps(clauses, customer, before, after, place, now)
  turn_keeps_slots(clauses, customer, before, after, place, now)
  turn_keeps_waits_needed(clauses, customer, before, after, place, now)
}

proof fn turn_keeps_caps(
  clauses: [Clause],
  customer: Customer,
  before: [Trip],
  after: [Trip],
  place: Int,
  now: Hour,
) {
  require keeps_caps(clauses, customer.segment, before) and is_up_to_date(before, now, place)
  require is_turn(clauses, customer, before, after, place, now)
  claim keeps_caps(clauses, customer.segment, after)

  prove every clause in clauses {
    every start in 0..=month_hours {
      if clause.is_for(customer.segment) and clause.rule is :cap(most) {
        promises.sent_between(clause, after, start, start + 167) <= most
      }
    }
  } by {
    // Only the past week was checked, and that's enough for every week that includes this hour.
    week_after_step(clause, before, after, place, now, start)
  }
}

// Nothing has been sent after `now`, so any week that includes it holds no more than the past week.
proof fn week_after_step(
  clause: Clause,
  before: [Trip],
  after: [Trip],
  place: Int,
  now: Hour,
  start: Int,
) {
  require is_step(before, after, place, now) and is_up_to_date(before, now, place)

  spec count = promises.sent_between(clause, before, start, start + 167)
  claim promises.sent_between(clause, after, start, start + 167)
    == count + Int(promises.is_sent_between(clause, after[place], start, start + 167))
  claim if start <= now <= start + 167 {
    count <= promises.sent_between(clause, before, now - 167, now)
  }
}

proof fn turn_keeps_waits_needed(
  clauses: [Clause],
  customer: Customer,
  before: [Trip],
  after: [Trip],
  place: Int,
  now: Hour,
) {
  require are_waits_needed(clauses, customer.segment, before, now, place)
  require is_in_order(before) and is_up_to_date(before, now, place)
  require is_turn(clauses, customer, before, after, place, now)
  claim are_waits_needed(clauses, customer.segment, after, now, place + 1)

  prove every clause in clauses {
    if blame.is_in_the_way(clause, before[place].email, before, now) {
      promises.forbids(clause, before, before[place], now)
    }
  } by {
    nobody_has_jumped(clause, before, place, now)
  }

  // An email can't be unsent, so a window that was full stays full.
  prove every i, trip in after {
    every hour in trip.email.due..trip.ended_at() {
      if had_to_wait(clauses, customer.segment, before, before[i], hour) {
        had_to_wait(clauses, customer.segment, after, trip, hour)
      }
    }
  }

  prove every i, trip in after {
    every hour in trip.email.due..trip.ended_at() {
      if hour < next_turn(i, now, place + 1) {
        gives_way(clauses, customer.segment, after, trip, hour)
          == gives_way(clauses, customer.segment, before, before[i], hour)
      }
    }
  } by {
    step_keeps_giving_way(clauses, customer.segment, before, after, place, now, i, hour)
  }
}

// All that has been sent in this hour stood further up the line.
proof fn nobody_has_jumped(clause: Clause, trips: [Trip], place: Int, now: Hour) {
  require 0 <= place < trips.size and is_in_order(trips) and is_up_to_date(trips, now, place)
  claim blame.is_in_the_way(clause, trips[place].email, trips, now)
    == promises.forbids(clause, trips, trips[place], now)
}

proof fn windows_are_within_limits(
  clauses: [Clause],
  segment: customers.Segment,
  trips: [Trip],
  now: Hour,
) {
  require keeps_caps(clauses, segment, trips)
  claim every clause in clauses {
    if clause.is_for(segment) { blocks.is_within_limit(clause, trips, now) }
  }
}
