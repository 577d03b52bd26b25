// Plays the month through one customer's queue, an hour at a time.
import ./blame { blames_rightly, holds_fill, is_blocked, is_held }
import ./blocks { find_block }
import ./calendar { Hour, month_hours }
import ./clauses { Clause, rank }
import ./customers { Customer }
import ./losses { find_loss }
import ./obstacles { find_obstacle }
import ./promises { had_to_wait, has_fair_fate, is_in_order, is_wanted, keeps_caps, keeps_gaps }
import ./room { gives_way, is_slot_of, keeps_slots }
import ./slots { find_slot, find_slot_in_the_way, next_release }
import ./trips { Trip }

part assurances
part replay
part waivers
part proofs/common
part proofs/giving_way
part proofs/holds
part proofs/leaving_out
part proofs/no_choice
part proofs/queue
part proofs/replay
part proofs/top_rank

// Returns what became of each of the customer's emails, in the order that they stood in line.
pub fn play(clauses: [Clause], customer: Customer) -> List<Trip> {
  claim never panics
  claim terminates
  claim is_permutation(result.map(trip => trip.email), customer.emails)
  claim every trip in result {
    trip.rank == rank(clauses, customer.segment, trip.email.campaign)
  }

  claim every trip in result { is_slot_of(trip.slot, clauses, customer, trip.email) }
  claim every trip in result {
    trip.fate != :waiting and has_fair_fate(clauses, customer, trip)
  }

  claim keeps_caps(clauses, customer.segment, result)
  claim keeps_gaps(clauses, customer.segment, result)
  claim keeps_slots(clauses, customer.segment, result)
  claim every trip in result {
    every hour in trip.email.due..trip.ended_at() {
      had_to_wait(clauses, customer.segment, result, trip, hour)
        or gives_way(clauses, customer.segment, result, trip, hour)
    }
  }

  claim is_in_order(result) and is_same_line(line_up(clauses, customer), result)

  // An email isn't dropped before it's due, and doesn't linger once there's a reason to drop it.
  claim every trip in result {
    trip.email.due <= trip.ended_at() and every hour in trip.email.due..trip.ended_at() {
      is_wanted(clauses, customer, trip.email, hour)
    }
  }

  claim every trip in result { holds_fill(trip, trip.ended_at()) }
  claim blames_rightly(clauses, customer.segment, result)

  var trips = line_up(clauses, customer)
  spec line = trips
  for now in 0..=month_hours {
    invariant is_same_line(line, trips) and is_played_to(clauses, customer, trips, now, 0)

    // Every hour that has been waited so far is in a hold, and is blamed rightly.
    invariant is_blamed_to(clauses, customer.segment, trips, now, 0)

    play_hour(clauses, customer, edit trips, now)
  }

  trips
}

// Among emails of the same rank, the one that has waited longest goes first.
fn line_up(clauses: [Clause], customer: Customer) -> List<Trip> {
  claim is_permutation(result.map(trip => trip.email), customer.emails)
  claim every trip in result {
    trip.rank == rank(clauses, customer.segment, trip.email.campaign)
  }

  claim every trip in result { is_slot_of(trip.slot, clauses, customer, trip.email) }
  claim every trip in result { trip.fate is :waiting and trip.holds.is_empty() }
  claim is_in_order(result)

  var trips = customer.emails.map(email => Trip {
    email,
    rank: rank(clauses, customer.segment, email.campaign),
    slot: find_slot(clauses, customer, email),
  })

  trips.sort_by(trip => (trip.rank, trip.email.due, trip.email.id))
  trips
}

fn play_hour(clauses: [Clause], customer: Customer, edit trips: List<Trip>, now: Hour) {
  proved require is_played_to(clauses, customer, trips, now, 0)
  proved require is_blamed_to(clauses, customer.segment, trips, now, 0)
  claim is_same_line(old trips, trips) and is_played_to(clauses, customer, trips, now + 1, 0)
  claim is_blamed_to(clauses, customer.segment, trips, now + 1, 0)

  for place in 0..trips.size {
    // The promises hold after every turn, and not just at the end of the hour.
    invariant is_same_line(old trips, trips) and is_played_to(clauses, customer, trips, now, place)

    // So does the blame.
    invariant is_blamed_to(clauses, customer.segment, trips, now, place)

    if trips[place].email.due <= now and trips[place].fate is :waiting {
      spec before = trips
      take_turn(clauses, customer, edit trips, place, now)
      proof turn_keeps_promises(clauses, customer, before, trips, place, now)
      proof turn_keeps_blame(clauses, customer.segment, before, trips, place, now)
    }
  }
}

// Nothing is remembered from earlier turns, so a delayed email passes every check again.
fn take_turn(
  clauses: [Clause],
  customer: Customer,
  edit trips: List<Trip>,
  place: Size,
  now: Hour,
) {
  proved require place < trips.size
    and trips[place].fate is :waiting
    and trips[place].email.due <= now
  proved require is_played_to(clauses, customer, trips, now, place)
  proved require trips[place].holds.size <= now
  claim is_turn(clauses, customer, old trips, trips, place, now)
  claim records_wait(clauses, customer.segment, old trips, trips, place, now)

  proof windows_are_within_limits(clauses, customer.segment, trips, now)
  if find_loss(clauses, customer, trips[place].email, now) is some(loss) {
    trips[place].fate = :dropped(now, loss)
  } else if find_obstacle(clauses, customer.segment, trips, trips[place], now) is some(obstacle) {
    trips[place].wait_an_hour(obstacle, now)
  } else {
    trips[place].fate = :sent(now)
  }
}
