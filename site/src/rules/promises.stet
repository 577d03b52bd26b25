// What the queue promises, worded from the customer's side. `queue.play` claims each of these. They
// are kept apart from the code that they judge on purpose, so that one slip can't change both.
import ./calendar { Hour, month_hours }
import ./clauses { Clause }
import ./customers { Activity, Customer, Email, Segment }
import ./trips { Trip }

pub spec fn has_unsubscribed(customer: Customer, hour: Int) -> Bool {
  customer.unsubscribed_at is some(at) and at <= hour
}

pub spec fn cancels(clause: Clause, customer: Customer, email: Email, hour: Int) -> Bool {
  clause.applies(customer.segment, email.campaign) and any event in customer.events {
    clause.rule == :cancel(event.activity) and email.due <= event.at <= hour
  }
}

pub spec fn is_wanted(clauses: [Clause], customer: Customer, email: Email, hour: Int) -> Bool {
  hour < email.expires
    and not has_unsubscribed(customer, hour)
    and every clause in clauses { not cancels(clause, customer, email, hour) }
}

// Two customers of one kind have done just the same in all the hours before `end`.
pub spec fn act_alike(one: Customer, other: Customer, end: Int) -> Bool {
  one.segment == other.segment
    and min(one.unsubscribed_at else end, end) == min(other.unsubscribed_at else end, end)
    and (every event in one.events { event.at >= end or other.events.has(event) })
    and every event in other.events { event.at >= end or one.events.has(event) }
}

pub spec fn is_quiet(clause: Clause, hour: Int) -> Bool {
  :quiet(from, until) = clause.rule else return false
  time = hour % 24
  if from <= until { from <= time < until } else { time >= from or time < until }
}

// An email is sent only while it's wanted, and dropped only for a reason that's true.
pub spec fn has_fair_fate(clauses: [Clause], customer: Customer, trip: Trip) -> Bool {
  email = trip.email
  match trip.fate {
    :waiting => true
    :sent(at) => email.due <= at < email.expires
      and not has_unsubscribed(customer, at)
      and every clause in clauses {
        not cancels(clause, customer, email, at)
          and not (clause.applies(customer.segment, email.campaign) and is_quiet(clause, at))
      }
    :dropped(at, :unsubscribed) => has_unsubscribed(customer, at)
    :dropped(at, :expired) => at >= email.expires
    :dropped(at, :canceled(id, by)) => any clause in clauses {
      clause.id == id and clause.rule == :cancel(by) and cancels(clause, customer, email, at)
    }
  }
}

pub spec fn is_sent_between(clause: Clause, trip: Trip, first: Int, last: Int) -> Bool {
  trip.fate is :sent(at) and first <= at <= last and clause.covers(trip.email.campaign)
}

pub spec fn sent_between(clause: Clause, trips: [Trip], first: Int, last: Int) -> Int {
  trips.count(trip => is_sent_between(clause, trip, first, last))
}

// No seven days, wherever they start, hold more emails than a cap allows.
pub spec fn keeps_caps(clauses: [Clause], segment: Segment, trips: [Trip]) -> Bool {
  every clause in clauses {
    if clause.is_for(segment) and clause.rule is :cap(most) {
      every start in 0..=month_hours { sent_between(clause, trips, start, start + 167) <= most }
    }
  }
}

// The email's offer is in its last hours, as this gap sets them.
pub spec fn is_waived(gap: Clause, email: Email, hour: Int) -> Bool {
  gap.waiver is some(last_hours) and email.expires - hour <= last_hours
}

// Unless the gap was waived for `one`, it didn't follow `other` too closely. Of two emails in the
// same hour, the later is the one further down the line.
pub spec fn are_spaced(clause: Clause, one: Trip, other: Trip) -> Bool {
  if clause.rule is :gap(hours) and one.fate is :sent(at) and clause.covers(one.email.campaign) {
    last = if standing(one) < standing(other) { at - 1 } else { at }
    return is_waived(clause, one.email, at)
      or not is_sent_between(clause, other, at - hours + 1, last)
  }

  true
}

// Two emails are closer than a gap that covers them both only if the later went in its last hours.
pub spec fn keeps_gaps(clauses: [Clause], segment: Segment, trips: [Trip]) -> Bool {
  every clause in clauses {
    every i, one in trips {
      every j, other in trips {
        i == j or not clause.is_for(segment) or are_spaced(clause, one, other)
      }
    }
  }
}

// The better rank stands further up the line, then the email that was due first, then the lower id.
pub spec fn standing(trip: Trip) -> (Int, Int, Int) { (trip.rank, trip.email.due, trip.email.id) }

pub spec fn is_in_order(trips: [Trip]) -> Bool {
  every j in 0..trips.size {
    every i in 0..j { standing(trips[i]) < standing(trips[j]) }
  }
}

// The trip had gone when the email at this spot in the line had its turn in this hour. What's sent
// in that same hour from further back hadn't, and is no excuse for a wait.
pub spec fn went_first(trip: Trip, spot: (Int, Int, Int), hour: Int) -> Bool {
  trip.fate is :sent(at) and (at < hour or at == hour and standing(trip) < spot)
}

// In the hour `last`, the clause counts the trip against the email at this spot.
pub spec fn is_sent_ahead(
  clause: Clause,
  trip: Trip,
  spot: (Int, Int, Int),
  first: Int,
  last: Int,
) -> Bool {
  is_sent_between(clause, trip, first, last) and went_first(trip, spot, last)
}

pub spec fn sent_ahead(
  clause: Clause,
  trips: [Trip],
  spot: (Int, Int, Int),
  first: Int,
  last: Int,
) -> Int {
  trips.count(trip => is_sent_ahead(clause, trip, spot, first, last))
}

pub spec fn forbids(clause: Clause, trips: [Trip], trip: Trip, hour: Int) -> Bool {
  spot = standing(trip)
  match clause.rule {
    :gap(hours) => not is_waived(clause, trip.email, hour)
      and sent_ahead(clause, trips, spot, hour - hours + 1, hour) >= 1
    :cap(most) => sent_ahead(clause, trips, spot, hour - 167, hour) >= most
    else => is_quiet(clause, hour)
  }
}

// A clause forbade sending this email in this hour, and not because one from further back had
// jumped the line.
pub spec fn had_to_wait(
  clauses: [Clause],
  segment: Segment,
  trips: [Trip],
  trip: Trip,
  hour: Int,
) -> Bool {
  any clause in clauses {
    clause.applies(segment, trip.email.campaign) and forbids(clause, trips, trip, hour)
  }
}
