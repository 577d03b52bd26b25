// The blame is proved by induction over turns too. A turn adds at most one hour to one hold, and
// can't change what an earlier turn found.
part of queue

spec fn holds_are_up_to_date(trips: [Trip], now: Int, place: Int) -> Bool {
  every i, trip in trips {
    trip.holds.size <= next_turn(i, now, place)
      and holds_fill(
        trip,
        if trip.fate is :waiting {
          max(next_turn(i, now, place), trip.email.due)
        } else {
          trip.ended_at()
        },
      )
  }
}

spec fn is_blamed_to(
  clauses: [Clause],
  segment: customers.Segment,
  trips: [Trip],
  now: Int,
  place: Int,
) -> Bool {
  holds_are_up_to_date(trips, now, place) and blames_rightly(clauses, segment, trips)
}

// The hour `now` lengthens the last hold or starts a new one.
spec fn adds_hour(before: [trips.Hold], after: [trips.Hold], now: Int) -> Bool {
  last = after.last() else return false
  is_last_right = match before.get(after.size - 1) {
    some(was) => after.size == before.size
      and last.obstacle == was.obstacle
      and last.from == was.from
      and last.hours == was.hours + 1
    none => after.size == before.size + 1 and last.from == now and last.hours == 1
  }

  is_last_right and every i in 0..after.size - 1 { after[i] == before[i] }
}

spec fn records_wait(
  clauses: [Clause],
  segment: customers.Segment,
  before: [Trip],
  after: [Trip],
  place: Int,
  now: Int,
) -> Bool {
  was = before.get(place) else return false
  trip = after.get(place) else return false
  if trip.fate is not :waiting { return trip.holds == was.holds }
  hold = trip.holds.last() else return false
  adds_hour(was.holds, trip.holds, now)
    and blame.explains_wait(hold.obstacle, clauses, segment, before, was, now)
}

proof fn turn_keeps_blame(
  clauses: [Clause],
  segment: customers.Segment,
  before: [Trip],
  after: [Trip],
  place: Int,
  now: Hour,
) {
  require is_blamed_to(clauses, segment, before, now, place) and is_up_to_date(before, now, place)
  require is_step(before, after, place, now)
    and records_wait(clauses, segment, before, after, place, now)
  claim is_blamed_to(clauses, segment, after, now, place + 1)

  prove holds_are_up_to_date(after, now, place + 1)

  if after[place].fate is :waiting and after[place].holds.last() is some(hold) {
    wait_goes_by_sends(
      hold.obstacle,
      clauses,
      segment,
      before,
      blame.as_found(after, place, now),
      before[place],
      after[place],
      now,
    )
  }

  prove every i, trip in after {
    every k, hold in trip.holds {
      every hour in hold.from..hold.from + hold.hours {
        blame.explains_wait(
          hold.obstacle,
          clauses,
          segment,
          blame.as_found(after, i, hour),
          trip,
          hour,
        )
      }
    }
  } by {
    past_is_unchanged(before, after, place, now, i, hour)
    if i != place or hour != now {
      prove k < before[i].holds.size and before[i].holds[k].obstacle == hold.obstacle
      spec found = blame.as_found(before, i, hour)
      wait_goes_by_sends(hold.obstacle, clauses, segment, found, found, before[i], trip, hour)
    }
  }
}

proof fn past_is_unchanged(
  before: [Trip],
  after: [Trip],
  place: Int,
  now: Int,
  index: Int,
  hour: Int,
) {
  require is_step(before, after, place, now) and hour < next_turn(index, now, place + 1)
  claim identical(blame.as_found(after, index, hour), blame.as_found(before, index, hour))
}

spec fn has_same_sends(one: [Trip], other: [Trip]) -> Bool {
  is_same_line(one, other) and every i in 0..one.size { one[i].sent_at() == other[i].sent_at() }
}

proof fn wait_goes_by_sends(
  obstacle: trips.Obstacle,
  clauses: [Clause],
  segment: customers.Segment,
  one: [Trip],
  other: [Trip],
  trip: Trip,
  twin: Trip,
  now: Hour,
) {
  require has_same_sends(one, other) and twin.email == trip.email and twin.rank == trip.rank
  require blame.explains_wait(obstacle, clauses, segment, one, trip, now)
  claim blame.explains_wait(obstacle, clauses, segment, other, twin, now)

  gives_way_alike(clauses, segment, one, other, trip, twin, now)
  if obstacle is :block(block)
      and blame.is_to_blame(block, clauses, segment, trip.email, one, now) {
    blame_goes_by_sends(block, clauses, segment, trip.email, one, other, now)
  }

  prove every clause in clauses {
    every hour: Int {
      blame.is_in_the_way(clause, trip.email, one, hour)
        == blame.is_in_the_way(clause, trip.email, other, hour)
    }
  }
}

proof fn blame_goes_by_sends(
  block: trips.Block,
  clauses: [Clause],
  segment: customers.Segment,
  email: Email,
  one: [Trip],
  other: [Trip],
  now: Hour,
) {
  require has_same_sends(one, other)
  require blame.is_to_blame(block, clauses, segment, email, one, now)
  claim blame.is_to_blame(block, clauses, segment, email, other, now)

  prove every clause in clauses {
    every hour: Int {
      blame.is_in_the_way(clause, email, one, hour)
        == blame.is_in_the_way(clause, email, other, hour)
    }
  }

  prove every clause in clauses {
    every i in 0..one.size {
      if blame.is_latest(clause, one, i) { blame.is_latest(clause, other, i) }
    }
  }
}
