// The definitions and the lemma that several of the queue's proofs share.
part of queue

import ../promises { is_sent_ahead, is_sent_between, sent_between, standing, went_first }

spec fn is_same_line(before: [Trip], after: [Trip]) -> Bool {
  after.size == before.size and every i in 0..after.size {
    after[i].email == before[i].email
      and after[i].rank == before[i].rank
      and after[i].slot == before[i].slot
  }
}

// The first hour in which the email at `index` hasn't yet had its turn.
spec fn next_turn(index: Int, now: Int, place: Int) -> Int {
  if index < place { now + 1 } else { now }
}

pub spec fn has_own_ids(trips: [Trip]) -> Bool {
  every j in 0..trips.size {
    every i in 0..j { trips[i].email.id != trips[j].email.id }
  }
}

// What the proofs need of a month that `play` returned.
spec fn is_month(clauses: [Clause], customer: Customer, month: [Trip]) -> Bool {
  has_own_ids(month)
    and is_in_order(month)
    and keeps_caps(clauses, customer.segment, month)
    and keeps_gaps(clauses, customer.segment, month)
    and keeps_slots(clauses, customer.segment, month)
    and every trip in month {
      trip.rank == rank(clauses, customer.segment, trip.email.campaign)
        and is_slot_of(trip.slot, clauses, customer, trip.email)
        and trip.fate != :waiting
        and has_fair_fate(clauses, customer, trip)
        and every hour in trip.email.due..trip.ended_at() {
          had_to_wait(clauses, customer.segment, month, trip, hour)
            or gives_way(clauses, customer.segment, month, trip, hour)
        }
    }
}

pub spec fn has_send(trips: [Trip], email: Email, hour: Int) -> Bool {
  any trip in trips {
    trip.email == email and trip.fate is :sent(at) and at == hour
  }
}

proof fn counts_no_more(
  few: [Trip],
  many: [Trip],
  is_few: fn(Trip) -> Bool,
  is_many: fn(Trip) -> Bool,
) {
  require has_own_ids(few)
  require every one in few {
    if is_few(one) {
      any other in many { other.email.id == one.email.id and is_many(other) }
    }
  }

  claim few.count(is_few) <= many.count(is_many)
  decreases few.size

  if few.last() is some(last) {
    spec rest = few[..few.size - 1]
    if is_few(last)
        and many.find_where(other => other.email.id == last.email.id and is_many(other))
          is some(at) {
      counts_no_more(rest, many[..at] + many[at + 1..], is_few, is_many)
    } else {
      counts_no_more(rest, many, is_few, is_many)
    }
  }
}
