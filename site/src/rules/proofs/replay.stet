// What had gone before an email's turn settles whether it goes. So a replay that keeps up with the
// month sends the same emails, in the same hours.
part of queue

// The replay has made some of the month's sends, and won't miss the turn of any other before `end`.
spec fn keeps_up(month: [Trip], trips: [Trip], turns: [Int], end: Int) -> Bool {
  is_same_line(month, trips) and turns.size == trips.size and every i, trip in trips {
    (turns[i] >= end or trip.email.due <= turns[i])
      and if trip.fate is :sent(at) {
        month[i].fate == trip.fate
          and turns[i] == end
          and every j, turn in turns { at < turn or at == turn and i < j }
      } else {
        if month[i].fate is :sent(at) and at < end { turns[i] <= at }
      }
  }
}

spec fn is_next(turns: [Int], place: Int, now: Int) -> Bool {
  turns.get(place) == now and every i, turn in turns { now < turn or now == turn and place <= i }
}

// What the checks say of the replay at this turn is true of the month.
proof fn turn_matches_month(
  clauses: [Clause],
  customer: Customer,
  month: [Trip],
  trips: [Trip],
  turns: [Int],
  place: Int,
  now: Hour,
  end: Hour,
) {
  require is_month(clauses, customer, month) and keeps_up(month, trips, turns, end)
  require is_next(turns, place, now) and now < end
  claim blocks.is_past(trips, now) and slots.is_turn_of(trips[place], trips, now)
  claim every clause in clauses {
    if clause.is_for(customer.segment) { blocks.is_within_limit(clause, trips, now) }
  } by {
    windows_are_within_limits(clauses, customer.segment, month, now)
  }

  claim if month[place].fate is :sent(at) {
    not is_blocked(clauses, customer.segment, trips[place].email, trips, at)
  } by {
    if month[place].fate is :sent(hour) {
      blocked_email_stays(clauses, customer, month, place, trips, hour)
    }
  }

  // An email that gives way doesn't go until one of the slots above it has stopped standing.
  claim if gives_way(clauses, customer.segment, trips, trips[place], now)
      and month[place].fate is :sent(at)
      and now <= at {
    any other in trips {
      stands_above(other, trips[place].rank, now) and not stands_above(other, trips[place].rank, at)
    }
  } by {
    if month[place].fate is :sent(hour)
        and has_slots_of(trips, month, trips[place].rank, now, hour) {
      still_gives_way(
        clauses,
        customer.segment,
        trips,
        month,
        trips[place],
        month[place],
        now,
        hour,
      )
    }
  }

  claim if is_wanted(clauses, customer, trips[place].email, now)
      and not is_held(clauses, customer.segment, trips, trips[place], now) {
    month[place].fate == :sent(now)
  } by {
    gives_way_alike(clauses, customer.segment, trips, month, trips[place], month[place], now)
    unblocked_email_goes(clauses, customer, month, place, trips, now)
  }
}
