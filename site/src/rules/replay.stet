// Finds when one email would go. The crowding table asks that thousands of times for each change of
// the clauses, so this skips the hours in which nothing can happen, and keeps no record of waits.
part of queue

import ./customers { Email }

// The hour in which `play` would send the email, if that's before `end`.
pub fn sent_before(clauses: [Clause], customer: Customer, email: Email, end: Hour) -> Hour? {
  claim never panics
  claim terminates

  spec month = play(clauses, customer)
  claim if result is some(at) { at < end and has_send(month, email, at) }
  claim every trip in month {
    if trip.email == email and trip.fate is :sent(at) and at < end { result == at }
  }

  var trips = line_up(clauses, customer)

  // The next hour in which each email might go, which is `end` once it has left the queue.
  var turns: List<Int> = trips.map(trip => trip.email.due)
  while turns.min() is some(now) and now < end {
    decreases turns.sum(turn => max(end - turn, 0))
    invariant keeps_up(month, trips, turns, end)
    invariant every trip in trips { trip.email != email or trip.fate is :waiting }

    place = turns.find(now) else panic("the earliest turn is nobody's")
    proof turn_matches_month(clauses, customer, month, trips, turns, place, now, end)
    turns[place] = end
    if find_loss(clauses, customer, trips[place].email, now) is not none { continue }
    if find_block(clauses, customer.segment, trips[place].email, trips, now) is some(block) {
      turns[place] = block.lifts_at else end
    } else if find_slot_in_the_way(clauses, customer.segment, trips, trips[place], now)
        is not none {
      turns[place] = next_release(trips, trips[place].rank, now) else end
    } else {
      if trips[place].email == email { return now }
      trips[place].fate = :sent(now)
    }
  }

  none
}
