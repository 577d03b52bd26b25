// What the queue promises about saved slots. Like promises.stet, this is kept apart from the code
// that it judges, and tries every hour and every week in turn.
import ./clauses { Clause, rank }
import ./customers { Customer, Email, Segment }
import ./promises { is_quiet, is_wanted, sent_ahead, standing }
import ./trips { Slot, Trip }

// The email is on the shop's calendar, and the priority that ranks it is ticked.
pub spec fn is_saved_for(clauses: [Clause], segment: Segment, email: Email) -> Bool {
  priority = clauses.get(rank(clauses, segment, email.campaign)) else return false
  priority.saves_slots and email.campaign is not :cart_reminder | :price_drop | :review_request
}

// Quiet hours or a cap of 0 would hold the email in this hour.
pub spec fn is_barred(clauses: [Clause], segment: Segment, email: Email, hour: Int) -> Bool {
  any clause in clauses {
    clause.applies(segment, email.campaign) and (clause.rule == :cap(0) or is_quiet(clause, hour))
  }
}

pub spec fn is_slot_of(found: Slot?, clauses: [Clause], customer: Customer, email: Email) -> Bool {
  if not is_saved_for(clauses, customer.segment, email) { return found is none }
  slot = found else return every hour in email.due..email.expires {
    is_barred(clauses, customer.segment, email, hour)
  }

  clauses.get(rank(clauses, customer.segment, email.campaign))?.id == slot.clause_id
    and slot.email_id == email.id
    and email.due <= slot.ends <= slot.at < email.expires
    and not is_barred(clauses, customer.segment, email, slot.at)
    and (every hour in email.due..slot.at { is_barred(clauses, customer.segment, email, hour) })
    and (every hour in email.due..slot.ends { is_wanted(clauses, customer, email, hour) })
    and (slot.ends == slot.at or not is_wanted(clauses, customer, email, slot.ends))
}

// The trip ranks strictly above this rank, and its slot stands in this hour.
pub spec fn stands_above(other: Trip, rank: Int, hour: Int) -> Bool {
  other.rank < rank and other.slot is some(slot) and hour < slot.ends
}

pub spec fn is_saved_by(clause: Clause, other: Trip, rank: Int, hour: Int, last: Int) -> Bool {
  stands_above(other, rank, hour)
    and clause.covers(other.email.campaign)
    and other.slot is some(slot)
    and slot.at <= last
}

// How many such slots the clause counts, up to the hour `last`.
pub spec fn saved_by(clause: Clause, trips: [Trip], rank: Int, hour: Int, last: Int) -> Int {
  trips.count(other => is_saved_by(clause, other, rank, hour, last))
}

// What the 168 hours from `start` hold for the email at this spot in the line, with slots as sent.
pub spec fn week_load(
  clause: Clause,
  trips: [Trip],
  spot: (Int, Int, Int),
  hour: Int,
  start: Int,
) -> Int {
  sent_ahead(clause, trips, spot, start, hour) + saved_by(clause, trips, spot.0, hour, start + 167)
}

// The clause has no room for both an email in this hour and a slot at `at`.
pub spec fn lacks_room(
  clause: Clause,
  trips: [Trip],
  spot: (Int, Int, Int),
  hour: Int,
  at: Int,
) -> Bool {
  match clause.rule {
    :gap(hours) => at - hour < hours
    :cap(most) => any start in at - 167..=hour {
      week_load(clause, trips, spot, hour, start) >= most
    }
    else => false
  }
}

// In this hour, the slot of `other` is in the way of `trip`.
pub spec fn gives_way_to(
  clauses: [Clause],
  segment: Segment,
  trips: [Trip],
  trip: Trip,
  other: Trip,
  hour: Int,
) -> Bool {
  stands_above(other, trip.rank, hour) and other.slot is some(slot) and any clause in clauses {
    clause.applies(segment, trip.email.campaign)
      and clause.covers(other.email.campaign)
      and lacks_room(clause, trips, standing(trip), hour, slot.at)
  }
}

pub spec fn gives_way(
  clauses: [Clause],
  segment: Segment,
  trips: [Trip],
  trip: Trip,
  hour: Int,
) -> Bool {
  any other in trips { gives_way_to(clauses, segment, trips, trip, other, hour) }
}

// No email is sent while a slot is in its way.
pub spec fn keeps_slots(clauses: [Clause], segment: Segment, trips: [Trip]) -> Bool {
  every trip in trips {
    if trip.fate is :sent(at) { not gives_way(clauses, segment, trips, trip, at) }
  }
}
