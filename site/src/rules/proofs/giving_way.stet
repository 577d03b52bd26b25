// Whether an email gives way goes only by what went before its turn, and by the slots that stand.
part of queue

import ../room { gives_way_to, lacks_room, saved_by, stands_above }

// In two copies of one line, the same emails had gone by the time of this trip's turn.
spec fn look_alike(one: [Trip], other: [Trip], trip: Trip, hour: Int) -> Bool {
  is_same_line(one, other) and every i in 0..one.size {
    if went_first(one[i], standing(trip), hour) or went_first(other[i], standing(trip), hour) {
      one[i].fate == other[i].fate
    }
  }
}

proof fn gives_way_alike(
  clauses: [Clause],
  segment: customers.Segment,
  one: [Trip],
  other: [Trip],
  trip: Trip,
  twin: Trip,
  hour: Int,
) {
  require look_alike(one, other, trip, hour) and twin.email == trip.email and twin.rank == trip.rank
  claim every i in 0..one.size {
    gives_way_to(clauses, segment, one, trip, one[i], hour)
      == gives_way_to(clauses, segment, other, twin, other[i], hour)
  }

  claim gives_way(clauses, segment, one, trip, hour)
    == gives_way(clauses, segment, other, twin, hour)
}

// What had gone by this trip's turn in `one` had gone in `other` too.
spec fn has_sends_of(one: [Trip], other: [Trip], trip: Trip, hour: Int) -> Bool {
  every sent in one {
    if went_first(sent, standing(trip), hour) {
      any twin in other {
        twin.email == sent.email and twin.rank == sent.rank and twin.fate == sent.fate
      }
    }
  }
}

// Each slot that stands above this rank in `one` still stands in `other` in a later hour.
spec fn has_slots_of(one: [Trip], other: [Trip], rank: Int, hour: Int, later: Int) -> Bool {
  every owner in one {
    if stands_above(owner, rank, hour) {
      any twin in other {
        twin.email == owner.email
          and twin.slot?.at == owner.slot?.at
          and stands_above(twin, rank, later)
      }
    }
  }
}

// More sends, more slots and a later hour all leave an email less room.
proof fn still_gives_way(
  clauses: [Clause],
  segment: customers.Segment,
  one: [Trip],
  other: [Trip],
  trip: Trip,
  twin: Trip,
  hour: Int,
  later: Int,
) {
  require has_own_ids(one) and twin.email == trip.email and twin.rank == trip.rank and hour <= later
  require has_sends_of(one, other, trip, hour) and has_slots_of(one, other, trip.rank, hour, later)
  claim if gives_way(clauses, segment, one, trip, hour) {
    gives_way(clauses, segment, other, twin, later)
  }

  prove every owner in one {
    if gives_way_to(clauses, segment, one, trip, owner, hour) {
      gives_way(clauses, segment, other, twin, later)
    }
  } by {
    if owner.slot is some(slot) {
      prove every clause in clauses {
        if lacks_room(clause, one, standing(trip), hour, slot.at) {
          lacks_room(clause, other, standing(trip), later, slot.at)
        }
      } by {
        prove every start in slot.at - 167..=hour {
          room.week_load(clause, one, standing(trip), hour, start)
            <= room.week_load(clause, other, standing(trip), later, start)
        } by {
          week_is_no_lighter(clause, one, other, trip, hour, later, start)
        }
      }
    }
  }
}

proof fn week_is_no_lighter(
  clause: Clause,
  one: [Trip],
  other: [Trip],
  trip: Trip,
  hour: Int,
  later: Int,
  start: Int,
) {
  require has_own_ids(one) and hour <= later
  require has_sends_of(one, other, trip, hour) and has_slots_of(one, other, trip.rank, hour, later)

  spec spot = standing(trip)
  claim room.week_load(clause, one, spot, hour, start)
    <= room.week_load(clause, other, spot, later, start)

  counts_no_more(
    one,
    other,
    it => is_sent_ahead(clause, it, spot, start, hour),
    it => is_sent_ahead(clause, it, spot, start, later),
  )
  counts_no_more(
    one,
    other,
    it => room.is_saved_by(clause, it, spot.0, hour, start + 167),
    it => room.is_saved_by(clause, it, spot.0, later, start + 167),
  )
}

// A turn can't change what it or any earlier turn found.
proof fn step_keeps_giving_way(
  clauses: [Clause],
  segment: customers.Segment,
  before: [Trip],
  after: [Trip],
  place: Int,
  now: Int,
  index: Int,
  hour: Int,
) {
  require is_step(before, after, place, now) and is_in_order(before)
  require 0 <= index < before.size and hour < next_turn(index, now, place + 1)
  claim gives_way(clauses, segment, after, after[index], hour)
    == gives_way(clauses, segment, before, before[index], hour)

  gives_way_alike(clauses, segment, before, after, before[index], after[index], hour)
}

proof fn turn_keeps_slots(
  clauses: [Clause],
  customer: Customer,
  before: [Trip],
  after: [Trip],
  place: Int,
  now: Hour,
) {
  require keeps_slots(clauses, customer.segment, before)
  require is_in_order(before) and is_up_to_date(before, now, place)
  require is_turn(clauses, customer, before, after, place, now)
  claim keeps_slots(clauses, customer.segment, after)

  prove every i, trip in after {
    if trip.fate is :sent(at) { not gives_way(clauses, customer.segment, after, trip, at) }
  } by {
    if trip.fate is :sent(hour) {
      step_keeps_giving_way(clauses, customer.segment, before, after, place, now, i, hour)
    }
  }
}
