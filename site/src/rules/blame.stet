// What a wait may be blamed on, which is what an email's story is made from. Like promises.stet,
// this is kept apart from the code that finds it, and says "longest" by trying each hour in turn.
import ./clauses { Clause }
import ./customers { Email, Segment }
import ./promises { is_quiet, is_waived, sent_between }
import ./room { gives_way, gives_way_to }
import ./trips { Block, Obstacle, Trip }

pub spec fn is_in_the_way(clause: Clause, email: Email, trips: [Trip], now: Int) -> Bool {
  match clause.rule {
    :gap(hours) =>
      not is_waived(clause, email, now) and sent_between(clause, trips, now - hours + 1, now) >= 1
    :cap(most) => sent_between(clause, trips, now - 167, now) >= most
    else => is_quiet(clause, now)
  }
}

// Some gap, cap or quiet hours forbid sending the email now.
pub spec fn is_blocked(
  clauses: [Clause],
  segment: Segment,
  email: Email,
  trips: [Trip],
  now: Int,
) -> Bool {
  any clause in clauses {
    clause.applies(segment, email.campaign) and is_in_the_way(clause, email, trips, now)
  }
}

pub spec fn is_held(
  clauses: [Clause],
  segment: Segment,
  trips: [Trip],
  trip: Trip,
  now: Int,
) -> Bool {
  is_blocked(clauses, segment, trip.email, trips, now)
    or gives_way(clauses, segment, trips, trip, now)
}

// If nothing more were sent, the clause would be in the email's way in all of these hours.
pub spec fn holds_through(
  clause: Clause,
  email: Email,
  trips: [Trip],
  first: Int,
  last: Int,
) -> Bool {
  every hour in first..=last { is_in_the_way(clause, email, trips, hour) }
}

// Of the emails that the clause counts, this went last. In one hour, they go in the line's order.
pub spec fn is_latest(clause: Clause, trips: [Trip], place: Int) -> Bool {
  trip = trips.get(place) else return false
  trip.fate is :sent(latest) and clause.covers(trip.email.campaign) and every i, other in trips {
    if other.fate is :sent(at) and clause.covers(other.email.campaign) {
      at < latest or at == latest and i <= place
    }
  }
}

// The clause is in the way, and all that the block says of it is true.
pub spec fn describes(block: Block, clause: Clause, email: Email, trips: [Trip], now: Int) -> Bool {
  is_end_right = match block.lifts_at {
    some(end) => now < end
      and holds_through(clause, email, trips, now, end - 1)
      and not is_in_the_way(clause, email, trips, end)
    none => clause.rule == :cap(0)
  }

  is_rival_right = if clause.rule is :quiet(_, _) | :cap(0) {
    block.behind is none
  } else {
    any place, trip in trips {
      block.behind == trip.email.id and is_latest(clause, trips, place)
    }
  }

  block.clause_id == clause.id and is_end_right and is_rival_right
}

// The clause lets go before the block does, or with `may_tie`, in the same hour.
pub spec fn yields_to(
  block: Block,
  clause: Clause,
  email: Email,
  trips: [Trip],
  now: Int,
  may_tie: Bool,
) -> Bool {
  match block.lifts_at {
    some(end) => not holds_through(clause, email, trips, now, if may_tie { end } else { end - 1 })
    none => may_tie or clause.rule != :cap(0)
  }
}

// The block is that of the clause which will hold the email longest, or the first of those.
pub spec fn is_to_blame(
  block: Block,
  clauses: [Clause],
  segment: Segment,
  email: Email,
  trips: [Trip],
  now: Int,
) -> Bool {
  any place, clause in clauses {
    clause.applies(segment, email.campaign)
      and describes(block, clause, email, trips, now)
      and every i, other in clauses {
        if other.applies(segment, email.campaign) {
          yields_to(block, other, email, trips, now, i >= place)
        }
      }
  }
}

// Of the slots in the email's way, that of the trip at `place` is the soonest, or the first of
// those.
pub spec fn is_soonest_slot(
  clauses: [Clause],
  segment: Segment,
  trips: [Trip],
  trip: Trip,
  place: Int,
  now: Int,
) -> Bool {
  owner = trips.get(place) else return false
  slot = owner.slot else return false
  gives_way_to(clauses, segment, trips, trip, owner, now) and every i, other in trips {
    if gives_way_to(clauses, segment, trips, trip, other, now) and other.slot is some(rival) {
      slot.at < rival.at or slot.at == rival.at and place <= i
    }
  }
}

// The soonest slot in the way takes the blame, unless a clause will hold the email until its hour.
pub spec fn explains_wait(
  obstacle: Obstacle,
  clauses: [Clause],
  segment: Segment,
  trips: [Trip],
  trip: Trip,
  now: Int,
) -> Bool {
  email = trip.email
  is_clause_to_blame =
    obstacle is :block(block) and is_to_blame(block, clauses, segment, email, trips, now)
  if not gives_way(clauses, segment, trips, trip, now) { return is_clause_to_blame }
  any place, owner in trips {
    is_soonest_slot(clauses, segment, trips, trip, place, now)
      and owner.slot is some(slot)
      and if any clause in clauses {
        clause.applies(segment, email.campaign)
          and holds_through(clause, email, trips, now, slot.at - 1)
      } {
        is_clause_to_blame
      } else {
        obstacle == :slot(slot)
      }
  }
}

// The line as the email at `place` found it in this hour, with every later send taken back.
pub spec fn as_found(trips: [Trip], place: Int, hour: Int) -> [Trip] {
  range_list(0, trips.size).map(i => {
    had_gone = trips[i].fate is :sent(at) and (at < hour or at == hour and i < place)
    Trip {
      email: trips[i].email,
      rank: trips[i].rank,
      slot: trips[i].slot,
      fate: if had_gone { trips[i].fate } else { :waiting },
    }
  })
}

// Each hour of each hold is blamed rightly, going by what had been sent when its turn came.
pub spec fn blames_rightly(clauses: [Clause], segment: Segment, trips: [Trip]) -> Bool {
  every place, trip in trips {
    every hold in trip.holds {
      every hour in hold.from..hold.from + hold.hours {
        explains_wait(hold.obstacle, clauses, segment, as_found(trips, place, hour), trip, hour)
      }
    }
  }
}

// The hour at which the first `count` of the trip's holds are over.
spec fn hour_after(trip: Trip, count: Int) -> Int {
  hold = trip.holds.get(count - 1) else return trip.email.due
  hold.from + hold.hours
}

// Every hour from when the email was due until `end` is in just one hold, and no other hour is.
pub spec fn holds_fill(trip: Trip, end: Int) -> Bool {
  hour_after(trip, trip.holds.size) == end and every i, hold in trip.holds {
    hold.from == hour_after(trip, i) and hold.from < hold.from + hold.hours <= end
  }
}
