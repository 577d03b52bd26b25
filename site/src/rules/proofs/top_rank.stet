// The top rank's slots are met one after another. A gap or a cap that held one of its emails would
// be broken by the slots themselves, or else by a lower email that should have given way.
part of queue

spec fn has_fitting_slots(clauses: [Clause], customer: Customer, month: [Trip], top: Int) -> Bool {
  is_month(clauses, customer, month)
    and keeps_gaps(clauses, customer.segment, as_slotted(month, top))
    and keeps_caps(clauses, customer.segment, as_slotted(month, top))
    and every trip in month {
      (trip.rank > top or trip.rank == top and trip.slot is not none)
        and if trip.slot is some(slot) {
          slot.ends == min(slot.at, trip.ended_at()) and if trip.fate is :sent(at) { slot.at <= at }
        }
    }
}

// No email of the top rank has waited past a slot that's before `end`.
spec fn are_met(month: [Trip], top: Int, end: Int) -> Bool {
  every trip in month {
    if trip.rank == top and trip.slot is some(slot) and slot.at < end { trip.ended_at() <= slot.at }
  }
}

// The trip at `place` is of the top rank, and is still waiting after its slot, which is `now`.
spec fn is_first_miss(month: [Trip], top: Int, place: Int, now: Int) -> Bool {
  trip = month.get(place) else return false
  are_met(month, top, now) and trip.rank == top and trip.slot?.at == now and now < trip.ended_at()
}

proof fn slots_are_met(clauses: [Clause], customer: Customer, month: [Trip], top: Int, end: Int) {
  require has_fitting_slots(clauses, customer, month, top) and 0 <= end <= month_hours + 1
  claim are_met(month, top, end)
  decreases end

  if end > 0 {
    slots_are_met(clauses, customer, month, top, end - 1)
    prove every place in 0..month.size { not is_first_miss(month, top, place, end - 1) } by {
      slot_is_met(clauses, customer, month, top, place, end - 1)
    }
  }
}

proof fn slot_is_met(
  clauses: [Clause],
  customer: Customer,
  month: [Trip],
  top: Int,
  place: Int,
  now: Hour,
) {
  require has_fitting_slots(clauses, customer, month, top)
  claim not is_first_miss(month, top, place, now)

  if is_first_miss(month, top, place, now) {
    spec trip = month[place]
    prove every clause in clauses {
      if clause.applies(customer.segment, trip.email.campaign) {
        not promises.forbids(clause, month, trip, now)
      }
    } by {
      if clause.rule is :gap(hours) and not promises.is_waived(clause, trip.email, now) {
        gap_leaves_room(clauses, customer, month, top, place, now, clause, hours)
      }

      if clause.rule is :cap(most) {
        cap_leaves_room(clauses, customer, month, top, place, now, clause, most)
      }
    }
  }
}

proof fn gap_leaves_room(
  clauses: [Clause],
  customer: Customer,
  month: [Trip],
  top: Int,
  place: Int,
  now: Hour,
  clause: Clause,
  hours: clauses.GapHours,
) {
  require has_fitting_slots(clauses, customer, month, top) and is_first_miss(month, top, place, now)
  require clauses.has(clause) and clause.rule == :gap(hours)
  require not promises.is_waived(clause, month[place].email, now)
  require clause.applies(customer.segment, month[place].email.campaign)
  claim promises.sent_ahead(clause, month, standing(month[place]), now - hours + 1, now) == 0

  prove every i, other in month {
    not is_sent_ahead(clause, other, standing(month[place]), now - hours + 1, now)
  } by {
    if other.rank == top {
      spec plan = as_slotted(month, top)
      prove i == place or promises.are_spaced(clause, plan[place], plan[i])
    } else if other.fate is :sent(at) {
      prove not gives_way_to(clauses, customer.segment, month, other, month[place], at)
    }
  }
}

proof fn cap_leaves_room(
  clauses: [Clause],
  customer: Customer,
  month: [Trip],
  top: Int,
  place: Int,
  now: Hour,
  clause: Clause,
  most: clauses.WeeklyCap,
) {
  require has_fitting_slots(clauses, customer, month, top) and is_first_miss(month, top, place, now)
  require clauses.has(clause) and clause.rule == :cap(most)
  require clause.applies(customer.segment, month[place].email.campaign)
  claim promises.sent_ahead(clause, month, standing(month[place]), now - 167, now) < most

  spec trip = month[place]
  if last_lower(clause, month, trip, now) is some(index) {
    // The last lower email of the week left room for all that came after it.
    spec last = month[index]
    prove not gives_way_to(clauses, customer.segment, month, last, trip, last.ended_at())
    week_was_foreseen(clauses, customer, month, top, place, trip, now, clause, index, last)
  } else {
    week_is_all_slots(clauses, customer, month, top, place, trip, now, clause)
  }
}

spec fn is_lower_send(clause: Clause, other: Trip, trip: Trip, now: Int) -> Bool {
  other.rank > trip.rank and is_sent_ahead(clause, other, standing(trip), now - 167, now)
}

// The place of the last email of a lower rank that the clause counts against the trip.
spec fn last_lower(clause: Clause, trips: [Trip], trip: Trip, now: Int) -> Int? {
  claim if result is some(index) {
    0 <= index < trips.size and is_lower_send(clause, trips[index], trip, now)
  }

  claim every i, other in trips {
    if is_lower_send(clause, other, trip, now) {
      result is some(index) and (other.ended_at(), i) <= (trips[index].ended_at(), index)
    }
  }

  last = try trips.last()
  earlier = last_lower(clause, trips[..trips.size - 1], trip, now)
  if not is_lower_send(clause, last, trip, now) { return earlier }
  if earlier is some(index) and trips[index].ended_at() > last.ended_at() {
    index
  } else {
    trips.size - 1
  }
}

// All else in the trip's week had gone before `last`, or was a slot that `last` counted. It counted
// the trip's own slot too, which makes up for `last` itself.
proof fn week_was_foreseen(
  clauses: [Clause],
  customer: Customer,
  month: [Trip],
  top: Int,
  place: Int,
  trip: Trip,
  now: Hour,
  clause: Clause,
  index: Int,
  last: Trip,
) {
  require has_fitting_slots(clauses, customer, month, top) and is_first_miss(month, top, place, now)
  require month.get(place) == trip and clause.covers(trip.email.campaign)
  require last_lower(clause, month, trip, now) == index and month.get(index) == last

  spec at = last.ended_at()
  claim promises.sent_ahead(clause, month, standing(trip), now - 167, now)
    <= room.week_load(clause, month, standing(last), at, now - 167)

  prove every i, other in month {
    if is_sent_ahead(clause, other, standing(trip), now - 167, now) and i != index {
      is_sent_ahead(clause, other, standing(last), now - 167, at)
        or room.is_saved_by(clause, other, last.rank, at, now)
    }
  }
}

// With nothing lower in the week, it holds only slots, and the trip's own is one more.
proof fn week_is_all_slots(
  clauses: [Clause],
  customer: Customer,
  month: [Trip],
  top: Int,
  place: Int,
  trip: Trip,
  now: Hour,
  clause: Clause,
) {
  require has_fitting_slots(clauses, customer, month, top) and is_first_miss(month, top, place, now)
  require month.get(place) == trip and clause.covers(trip.email.campaign)
  require every other in month {
    other.rank == top or not is_sent_ahead(clause, other, standing(trip), now - 167, now)
  }

  spec start = max(now - 167, 0)
  spec plan = as_slotted(month, top)
  claim promises.sent_ahead(clause, month, standing(trip), now - 167, now)
    < sent_between(clause, plan, start, start + 167)
}
