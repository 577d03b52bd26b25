// Finds the slots that priorities save for their calendar emails, and who has to give way to them.
import ./blame { is_soonest_slot }
import ./blocks { find_block }
import ./calendar { Hour, week_hours }
import ./clauses { Clause, rank }
import ./customers { Customer, Email, Segment }
import ./losses { find_loss }
import ./promises { standing, went_first }
import ./room {
  gives_way, gives_way_to, is_barred, is_slot_of, lacks_room, stands_above, week_load,
}
import ./trips { Slot, Trip }

part proofs/slots

pub fn find_slot(clauses: [Clause], customer: Customer, email: Email) -> Slot? {
  claim is_slot_of(result, clauses, customer, email)

  priority = try clauses.get(rank(clauses, customer.segment, email.campaign))
  if not (priority.saves_slots and email.campaign.is_on_calendar()) { return none }
  at = try first_open_hour(clauses, customer.segment, email)
  var ends = email.due
  while ends < at and find_loss(clauses, customer, email, ends) is none { ends += 1 }
  Slot { clause_id: priority.id, email_id: email.id, at, ends }
}

// With nothing sent, only quiet hours and a cap of 0 can hold an email.
fn first_open_hour(clauses: [Clause], segment: Segment, email: Email) -> Hour? {
  claim if result is some(at) {
    email.due <= at < email.expires and not is_barred(clauses, segment, email, at)
  }

  claim every hour in email.due..(result else email.expires) {
    is_barred(clauses, segment, email, hour)
  }

  var at: Int = email.due
  while at < email.expires {
    decreases max(email.expires - at, 0)

    block = find_block(clauses, segment, email, [], at) else return at
    at = try block.lifts_at
  }

  none
}

// The other email's slot, if it still stands and an email of this rank has to respect it.
fn slot_above(other: Trip, rank: Int, now: Hour) -> Slot? {
  slot = try other.slot
  if other.rank < rank and now < slot.ends { slot } else { none }
}

// All that has been sent went before this email's turn in this hour.
pub spec fn is_turn_of(trip: Trip, trips: [Trip], now: Int) -> Bool {
  every other in trips {
    if other.fate is :sent(_) { went_first(other, standing(trip), now) }
  }
}

// Of the slots in the email's way, this finds the soonest, and then the one further up the line.
pub fn find_slot_in_the_way(
  clauses: [Clause],
  segment: Segment,
  trips: [Trip],
  trip: Trip,
  now: Hour,
) -> Slot? {
  proved require is_turn_of(trip, trips, now)
  claim (result is not none) == gives_way(clauses, segment, trips, trip, now)
  claim if result is some(found) {
    any place, owner in trips {
      is_soonest_slot(clauses, segment, trips, trip, place, now) and owner.slot == found
    }
  }

  var soonest: Slot? = none
  spec var first = 0
  for place, other in trips {
    invariant if soonest is some(known) {
      0 <= first < place
        and trips[first].slot == known
        and gives_way_to(clauses, segment, trips, trip, trips[first], now)
    }

    invariant every i in 0..place {
      if gives_way_to(clauses, segment, trips, trip, trips[i], now)
          and trips[i].slot is some(rival) {
        soonest?.at is some(known) and (known < rival.at or known == rival.at and first <= i)
      }
    }

    slot = slot_above(other, trip.rank, now) else continue
    if soonest?.at is some(known) and known <= slot.at { continue }
    if takes_room(clauses, segment, trips, trip, other, slot.at, now) {
      spec first = place
      soonest = slot
    }
  }

  soonest
}

// Whether sending the email now would take room that the other's slot needs. A waiver makes no
// difference here, since an email that's let through starts the gap afresh like any other.
fn takes_room(
  clauses: [Clause],
  segment: Segment,
  trips: [Trip],
  trip: Trip,
  other: Trip,
  at: Hour,
  now: Hour,
) -> Bool {
  proved require is_turn_of(trip, trips, now) and trips.has(other)
  proved require stands_above(other, trip.rank, now) and other.slot?.at == at
  claim result == gives_way_to(clauses, segment, trips, trip, other, now)

  for clause in clauses {
    if at - now < reach(clause)
        and clause.applies(segment, trip.email.campaign)
        and clause.covers(other.email.campaign)
        and has_no_room(clause, trips, trip, now, at) {
      return true
    }
  }

  false
}

// The clause can only set two emails against each other if they're fewer hours apart than this.
fn reach(clause: Clause) -> Int {
  match clause.rule {
    :gap(hours) => hours
    :cap(_) => week_hours
    :priority | :quiet(_, _) | :cancel(_) => 0
  }
}

// A gap has no room within its reach. For a cap, a week that ends after its last slot loses nothing
// by starting earlier, so only the weeks that end at a slot need counting.
fn has_no_room(clause: Clause, trips: [Trip], trip: Trip, now: Hour, at: Hour) -> Bool {
  proved require is_turn_of(trip, trips, now) and now < at < now + reach(clause)
  proved require any other in trips { stands_above(other, trip.rank, now) and other.slot?.at == at }
  claim result == lacks_room(clause, trips, standing(trip), now, at)

  :cap(most) = clause.rule else return true
  for other in trips {
    last = slot_above(other, trip.rank, now) else continue
    if at <= last.at < now + week_hours and count_week(clause, trips, trip, now, last.at) >= most {
      return true
    }
  }

  prove every start in at - 167..=now {
    week_load(clause, trips, standing(trip), now, start) < most
  } by {
    other_weeks_have_room(clause, most, trips, standing(trip), now, at, start)
  }

  false
}

// The sends and the slots that the clause counts, in the week whose last hour is `last`.
fn count_week(clause: Clause, trips: [Trip], trip: Trip, now: Hour, last: Hour) -> Int {
  proved require is_turn_of(trip, trips, now)
  claim result == week_load(clause, trips, standing(trip), now, last - 167)

  var count = 0
  for place, other in trips {
    invariant count == week_load(clause, trips[..place], standing(trip), now, last - 167)

    if not clause.covers(other.email.campaign) { continue }
    if other.fate is :sent(at) and at > last - week_hours { count += 1 }
    if slot_above(other, trip.rank, now) is some(slot) and slot.at <= last { count += 1 }
  }

  count
}

// The next hour in which a slot stops standing above this rank. None leaves the way before then.
pub fn next_release(trips: [Trip], rank: Int, now: Hour) -> Hour? {
  claim if result is some(release) { now < release }
  claim every other in trips {
    if stands_above(other, rank, now) {
      result is some(release) and stands_above(other, rank, release - 1)
    }
  }

  trips.filter_map(other => slot_above(other, rank, now)?.ends).min()
}
