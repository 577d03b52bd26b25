// An email affects others only by being sent. So two months that differ only in emails which hadn't
// gone by some hour are the same until then, which is proved by induction over turns.
part of queue

pub proof fn unsent_emails_change_nothing(
  clauses: [Clause],
  customer: Customer,
  fewer: Customer,
  end: Hour,
) {
  spec month = play(clauses, customer)
  spec other = play(clauses, fewer)

  require identical(fewer, Customer { ..customer, emails: fewer.emails })
  require every email in fewer.emails { customer.emails.has(email) }
  require every trip in month {
    if trip.fate is :sent(at) and at < end { fewer.emails.has(trip.email) }
  }

  claim every trip in other {
    if trip.fate is :sent(at) and at < end { has_send(month, trip.email, at) }
  }

  prove is_month(clauses, customer, month)
  prove is_month(clauses, fewer, other)
  months_agree(clauses, customer, month, other, end, end, 0)
}

spec fn lacks_only_unsent(month: [Trip], other: [Trip], end: Int) -> Bool {
  (every trip in other {
    any twin in month { twin.email == trip.email }
  })
    and every trip in month {
      if trip.fate is :sent(at) and at < end {
        any twin in other { twin.email == trip.email }
      }
    }
}

// Each email of `other` has fared the same in both, in all the turns before this one.
spec fn agree_to(month: [Trip], other: [Trip], now: Int, place: Int) -> Bool {
  every i, trip in other {
    every twin in month {
      if twin.email == trip.email {
        (if trip.fate is :sent(at) and at < next_turn(i, now, place) { twin.fate == trip.fate })
          and if twin.fate is :sent(at) and at < next_turn(i, now, place) { twin.fate == trip.fate }
      }
    }
  }
}

proof fn months_agree(
  clauses: [Clause],
  customer: Customer,
  month: [Trip],
  other: [Trip],
  end: Hour,
  now: Hour,
  place: Int,
) {
  require is_month(clauses, customer, month) and is_month(clauses, customer, other)
  require lacks_only_unsent(month, other, end)
  require 0 <= place <= other.size and (now < end or now == end and place == 0)
  claim agree_to(month, other, now, place)
  decreases (now, place)

  if place > 0 {
    months_agree(clauses, customer, month, other, end, now, place - 1)
    turn_agrees(clauses, customer, month, other, end, now, place - 1)
  } else if now > 0 {
    months_agree(clauses, customer, month, other, end, now - 1, other.size)
  }
}

proof fn turn_agrees(
  clauses: [Clause],
  customer: Customer,
  month: [Trip],
  other: [Trip],
  end: Hour,
  now: Hour,
  place: Int,
) {
  require is_month(clauses, customer, month) and is_month(clauses, customer, other)
  require lacks_only_unsent(month, other, end)
  require 0 <= place < other.size and now < end and agree_to(month, other, now, place)
  claim agree_to(month, other, now, place + 1)

  prove every i, twin in month {
    if twin.email == other[place].email {
      (twin.fate == :sent(now)) == (other[place].fate == :sent(now))
    }
  } by {
    if twin.fate == :sent(now) { goes_in_both(clauses, customer, month, i, other, place, now) }
    if other[place].fate == :sent(now) {
      goes_in_both(clauses, customer, other, place, month, i, now)
    }
  }
}

// An email that goes in one month has gone in another, if nothing more went before it there.
proof fn goes_in_both(
  clauses: [Clause],
  customer: Customer,
  month: [Trip],
  place: Int,
  other: [Trip],
  other_place: Int,
  now: Hour,
) {
  require is_month(clauses, customer, month) and is_month(clauses, customer, other)
  require 0 <= place < month.size and 0 <= other_place < other.size
  require month[place].email == other[other_place].email and month[place].fate == :sent(now)
  require every trip in other {
    if trip.fate is :sent(at) and went_first(trip, other[other_place], now) {
      has_send(month, trip.email, at)
    }
  }

  claim other[other_place].fate is :sent(at) and at <= now

  spec twin = other[other_place]
  if not went_first(twin, twin, now) {
    spec seen = other.filter(trip => went_first(trip, twin, now))
    blocked_email_stays(clauses, customer, month, place, seen, now)
    unblocked_email_goes(clauses, customer, other, other_place, seen, now)
  }
}
