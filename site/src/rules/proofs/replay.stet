// The queue's promises leave it no choice: what had gone before an email's turn settles whether it
// goes. So a replay that keeps up with the month sends the same emails, in the same hours.
part of queue

import ../promises { is_sent_ahead, is_sent_between, sent_between, standing, went_first }

pub spec fn has_own_ids(trips: [Trip]) -> Bool {
  every j in 0..trips.size {
    every i in 0..j { trips[i].email.id != trips[j].email.id }
  }
}

// What's needed here of a month that `play` returned.
spec fn is_month(clauses: [Clause], customer: Customer, month: [Trip]) -> Bool {
  has_own_ids(month)
    and is_in_order(month)
    and keeps_caps(clauses, customer.segment, month)
    and keeps_gaps(clauses, customer.segment, month)
    and keeps_slots(clauses, customer.segment, month)
    and every trip in month {
      trip.rank == rank(clauses, customer.segment, trip.email.campaign)
        and is_slot_of(trip.slot, clauses, customer, trip.email)
        and trip.fate != :waiting
        and has_fair_fate(clauses, customer, trip)
        and every hour in trip.email.due..trip.ended_at() {
          had_to_wait(clauses, customer.segment, month, trip, hour)
            or gives_way(clauses, customer.segment, month, trip, hour)
        }
    }
}

pub spec fn has_send(trips: [Trip], email: Email, hour: Int) -> Bool {
  any trip in trips {
    trip.email == email and trip.fate is :sent(at) and at == hour
  }
}

proof fn counts_no_more(
  few: [Trip],
  many: [Trip],
  is_few: fn(Trip) -> Bool,
  is_many: fn(Trip) -> Bool,
) {
  require has_own_ids(few)
  require every one in few {
    if is_few(one) {
      any other in many { other.email.id == one.email.id and is_many(other) }
    }
  }

  claim few.count(is_few) <= many.count(is_many)
  decreases few.size

  if few.last() is some(last) {
    spec rest = few[..few.size - 1]
    if is_few(last)
        and many.find_where(other => other.email.id == last.email.id and is_many(other))
          is some(at) {
      counts_no_more(rest, many[..at] + many[at + 1..], is_few, is_many)
    } else {
      counts_no_more(rest, many, is_few, is_many)
    }
  }
}

// If some of the sends that went before this email's turn fill a window, it has no room for it.
proof fn blocked_email_stays(
  clauses: [Clause],
  customer: Customer,
  month: [Trip],
  place: Int,
  seen: [Trip],
  hour: Hour,
) {
  require is_month(clauses, customer, month) and 0 <= place < month.size and has_own_ids(seen)
  require every other in seen {
    if other.fate is :sent(_) {
      any twin in month {
        twin.email == other.email
          and twin.fate == other.fate
          and went_first(twin, standing(month[place]), hour)
      }
    }
  }

  require month[place].fate == :sent(hour)
  claim not is_blocked(clauses, customer.segment, month[place].email, seen, hour)

  windows_are_within_limits(clauses, customer.segment, month, hour)
  prove every clause in clauses {
    if clause.applies(customer.segment, month[place].email.campaign) {
      not blame.is_in_the_way(clause, month[place].email, seen, hour)
    }
  } by {
    // A gap needs no counting, since it's either waived or broken by any one of those sends.
    if clause.rule is :cap(_) {
      spec first = hour - 167
      spec others = month.with_item_at(place, Trip { ..month[place], fate: :waiting })
      sends_are_counted(clause, seen, others, first, hour)

      // This email would be one too many.
      prove sent_between(clause, month, first, hour)
        == sent_between(clause, others, first, hour) + 1
    }
  }
}

proof fn sends_are_counted(clause: Clause, seen: [Trip], month: [Trip], first: Int, last: Int) {
  require has_own_ids(seen)
  require every other in seen {
    if other.fate is :sent(at) { has_send(month, other.email, at) }
  }

  claim sent_between(clause, seen, first, last) <= sent_between(clause, month, first, last)

  counts_no_more(
    seen,
    month,
    trip => is_sent_between(clause, trip, first, last),
    trip => is_sent_between(clause, trip, first, last),
  )
}

// And if all that went first leaves room, an email that's still wanted goes.
proof fn unblocked_email_goes(
  clauses: [Clause],
  customer: Customer,
  month: [Trip],
  place: Int,
  seen: [Trip],
  hour: Hour,
) {
  require is_month(clauses, customer, month) and 0 <= place < month.size
  require every other in month {
    if other.fate is :sent(at) and went_first(other, standing(month[place]), hour) {
      has_send(seen, other.email, at)
    }
  }

  require month[place].email.due <= hour and is_wanted(clauses, customer, month[place].email, hour)
  require not is_blocked(clauses, customer.segment, month[place].email, seen, hour)
  require not gives_way(clauses, customer.segment, month, month[place], hour)
  claim month[place].fate is :sent(at) and at <= hour

  spec spot = standing(month[place])
  prove every clause in clauses {
    if promises.forbids(clause, month, month[place], hour) {
      blame.is_in_the_way(clause, month[place].email, seen, hour)
    }
  } by {
    spec first = if clause.rule is :gap(hours) { hour - hours + 1 } else { hour - 167 }
    counts_no_more(
      month,
      seen,
      trip => is_sent_ahead(clause, trip, spot, first, hour),
      trip => is_sent_between(clause, trip, first, hour),
    )
  }
}

// The replay has made some of the month's sends, and won't miss the turn of any other before `end`.
spec fn keeps_up(month: [Trip], trips: [Trip], turns: [Int], end: Int) -> Bool {
  is_same_line(month, trips) and turns.size == trips.size and every i, trip in trips {
    (turns[i] >= end or trip.email.due <= turns[i])
      and if trip.fate is :sent(at) {
        month[i].fate == trip.fate
          and turns[i] == end
          and every j, turn in turns { at < turn or at == turn and i < j }
      } else {
        if month[i].fate is :sent(at) and at < end { turns[i] <= at }
      }
  }
}

spec fn is_next(turns: [Int], place: Int, now: Int) -> Bool {
  turns.get(place) == now and every i, turn in turns { now < turn or now == turn and place <= i }
}

// What the checks say of the replay at this turn is true of the month.
proof fn turn_matches_month(
  clauses: [Clause],
  customer: Customer,
  month: [Trip],
  trips: [Trip],
  turns: [Int],
  place: Int,
  now: Hour,
  end: Hour,
) {
  require is_month(clauses, customer, month) and keeps_up(month, trips, turns, end)
  require is_next(turns, place, now) and now < end
  claim blocks.is_past(trips, now) and slots.is_turn_of(trips[place], trips, now)
  claim every clause in clauses {
    if clause.is_for(customer.segment) { blocks.is_within_limit(clause, trips, now) }
  } by {
    windows_are_within_limits(clauses, customer.segment, month, now)
  }

  claim if month[place].fate is :sent(at) {
    not is_blocked(clauses, customer.segment, trips[place].email, trips, at)
  } by {
    if month[place].fate is :sent(hour) {
      blocked_email_stays(clauses, customer, month, place, trips, hour)
    }
  }

  // An email that gives way doesn't go until one of the slots above it has stopped standing.
  claim if gives_way(clauses, customer.segment, trips, trips[place], now)
      and month[place].fate is :sent(at)
      and now <= at {
    any other in trips {
      stands_above(other, trips[place].rank, now) and not stands_above(other, trips[place].rank, at)
    }
  } by {
    if month[place].fate is :sent(hour)
        and has_slots_of(trips, month, trips[place].rank, now, hour) {
      still_gives_way(
        clauses,
        customer.segment,
        trips,
        month,
        trips[place],
        month[place],
        now,
        hour,
      )
    }
  }

  claim if is_wanted(clauses, customer, trips[place].email, now)
      and not is_held(clauses, customer.segment, trips, trips[place], now) {
    month[place].fate == :sent(now)
  } by {
    gives_way_alike(clauses, customer.segment, trips, month, trips[place], month[place], now)
    unblocked_email_goes(clauses, customer, month, place, trips, now)
  }
}
