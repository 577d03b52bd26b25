// The second question that the queue asks of a waiting email every hour: is anything in its way?
import ./blame { explains_wait, is_held }
import ./blocks { find_block, is_within_limit }
import ./calendar { Hour }
import ./clauses { Clause }
import ./customers { Segment }
import ./slots { find_slot_in_the_way, is_turn_of }
import ./trips { Obstacle, Trip }

// What this hour's wait is blamed on, if the email has to wait. A slot takes the blame unless a
// clause will hold the email until the slot's hour.
pub fn find_obstacle(
  clauses: [Clause],
  segment: Segment,
  trips: [Trip],
  trip: Trip,
  now: Hour,
) -> Obstacle? {
  proved require is_turn_of(trip, trips, now)
  proved require every clause in clauses {
    if clause.is_for(segment) { is_within_limit(clause, trips, now) }
  }

  claim (result is not none) == is_held(clauses, segment, trips, trip, now)
  claim if result is some(found) { explains_wait(found, clauses, segment, trips, trip, now) }

  longest = find_block(clauses, segment, trip.email, trips, now)
  soonest = find_slot_in_the_way(clauses, segment, trips, trip, now)
  match (longest, soonest) {
    (some(block), some(slot)) if block.lifts_at is some(end) and end < slot.at => :slot(slot)
    (some(block), _) => :block(block)
    (none, some(slot)) => :slot(slot)
    (none, none) => none
  }
}
