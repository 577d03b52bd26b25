// An email affects others only by being sent, or by having a slot. So two months that differ only
// in emails with no slot which hadn't gone by some hour, and in what the customer does from then
// on, are the same until then. That's proved by induction over turns.
part of queue

pub proof fn idle_emails_change_nothing(
  clauses: [Clause],
  customer: Customer,
  fewer: Customer,
  end: Hour,
) {
  spec month = play(clauses, customer)
  spec other = play(clauses, fewer)

  require identical(fewer, Customer { ..customer, emails: fewer.emails })
  require every email in fewer.emails { customer.emails.has(email) }
  require every trip in month {
    if has_taken_room(trip, end) { fewer.emails.has(trip.email) }
  }

  claim every trip in other {
    if trip.fate is :sent(at) and at < end { has_send(month, trip.email, at) }
  }

  prove is_month(clauses, customer, month)
  prove is_month(clauses, fewer, other)
  months_agree(clauses, customer, month, fewer, other, end, end, 0)
}

pub spec fn has_taken_room(trip: Trip, end: Int) -> Bool {
  trip.slot is not none or trip.fate is :sent(at) and at < end
}

spec fn lacks_only_idle(month: [Trip], other: [Trip], end: Int) -> Bool {
  every trip in month {
    if has_taken_room(trip, end) {
      any twin in other { twin.email == trip.email }
    }
  }
}

spec fn are_alike_until(
  clauses: [Clause],
  customer: Customer,
  month: [Trip],
  double: Customer,
  other: [Trip],
  end: Int,
) -> Bool {
  is_month(clauses, customer, month)
    and is_month(clauses, double, other)
    and promises.act_alike(customer, double, end)
    and lacks_only_idle(month, other, end)
    and lacks_only_idle(other, month, end)
}

// Each email of `other` has fared the same in both, in all the turns before this one.
spec fn agree_to(month: [Trip], other: [Trip], now: Int, place: Int) -> Bool {
  every i, trip in other {
    every twin in month {
      if twin.email == trip.email {
        (if trip.fate is :sent(at) and at < next_turn(i, now, place) { twin.fate == trip.fate })
          and if twin.fate is :sent(at) and at < next_turn(i, now, place) { twin.fate == trip.fate }
      }
    }
  }
}

proof fn months_agree(
  clauses: [Clause],
  customer: Customer,
  month: [Trip],
  double: Customer,
  other: [Trip],
  end: Hour,
  now: Hour,
  place: Int,
) {
  require are_alike_until(clauses, customer, month, double, other, end)
  require 0 <= place <= other.size and (now < end or now == end and place == 0)
  claim agree_to(month, other, now, place)
  decreases (now, place)

  if place > 0 {
    months_agree(clauses, customer, month, double, other, end, now, place - 1)
    turn_agrees(clauses, customer, month, double, other, end, now, place - 1)
  } else if now > 0 {
    months_agree(clauses, customer, month, double, other, end, now - 1, other.size)
  }
}

proof fn turn_agrees(
  clauses: [Clause],
  customer: Customer,
  month: [Trip],
  double: Customer,
  other: [Trip],
  end: Hour,
  now: Hour,
  place: Int,
) {
  require are_alike_until(clauses, customer, month, double, other, end)
  require 0 <= place < other.size and now < end and agree_to(month, other, now, place)
  claim agree_to(month, other, now, place + 1)

  prove every i, twin in month {
    if twin.email == other[place].email {
      (twin.fate == :sent(now)) == (other[place].fate == :sent(now))
    }
  } by {
    if twin.fate == :sent(now) {
      goes_in_both(clauses, customer, month, i, double, other, place, now)
    }

    if other[place].fate == :sent(now) {
      goes_in_both(clauses, double, other, place, customer, month, i, now)
    }
  }
}

// An email that goes in one month has gone in another, if nothing more went before it there, and
// nothing more has a slot.
proof fn goes_in_both(
  clauses: [Clause],
  customer: Customer,
  month: [Trip],
  place: Int,
  double: Customer,
  other: [Trip],
  other_place: Int,
  now: Hour,
) {
  require is_month(clauses, customer, month) and is_month(clauses, double, other)
  require promises.act_alike(customer, double, now + 1) and lacks_only_idle(other, month, now)
  require 0 <= place < month.size and 0 <= other_place < other.size
  require month[place].email == other[other_place].email and month[place].fate == :sent(now)
  require has_sends_of(other, month, other[other_place], now)
  claim other[other_place].fate is :sent(at) and at <= now

  spec twin = other[other_place]
  if not went_first(twin, standing(twin), now) {
    prove every owner in other {
      every same in month {
        if same.email == owner.email and stands_above(owner, twin.rank, now) {
          same.slot?.at == owner.slot?.at and stands_above(same, twin.rank, now)
        }
      }
    } by {
      slot_stands_in_both(clauses, double, owner, customer, same, now)
    }

    still_gives_way(clauses, customer.segment, other, month, twin, month[place], now, now)
    spec seen = other.filter(trip => went_first(trip, standing(twin), now))
    blocked_email_stays(clauses, customer, month, place, seen, now)
    unblocked_email_goes(clauses, double, other, other_place, seen, now)
  }
}

// A slot's end is worked out ahead, but until it comes, it makes no difference.
proof fn slot_stands_in_both(
  clauses: [Clause],
  customer: Customer,
  trip: Trip,
  double: Customer,
  twin: Trip,
  now: Int,
) {
  require promises.act_alike(customer, double, now + 1) and twin.email == trip.email
  require is_slot_of(trip.slot, clauses, customer, trip.email)
  require is_slot_of(twin.slot, clauses, double, twin.email)
  claim twin.slot?.at == trip.slot?.at
  claim if trip.slot is some(slot) and twin.slot is some(same) and now < slot.ends {
    now < same.ends
  }
}
