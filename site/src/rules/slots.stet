// Finds the slots that priorities save for their calendar emails, and who has to give way to them.
import ./calendar { Hour, week_hours }
import ./checks { find_loss, find_obstacle, outlasts }
import ./clauses { Clause, rank }
import ./customers { Customer, Email, Segment }
import ./room { is_barred, is_slot_of }
import ./trips { Obstacle, Slot, Trip }

pub fn find_slot(clauses: [Clause], customer: Customer, email: Email) -> Slot? {
  claim is_slot_of(result, clauses, customer, email)

  priority = try clauses.get(rank(clauses, customer.segment, email.campaign))
  if not (priority.saves_slots and email.campaign.is_on_calendar()) { return none }
  at = try first_open_hour(clauses, customer.segment, email)
  var ends = email.due
  while ends < at and find_loss(clauses, customer, email, ends) is none { ends += 1 }
  Slot { clause_id: priority.id, at, ends }
}

// With nothing sent, only quiet hours and a cap of 0 can hold an email.
fn first_open_hour(clauses: [Clause], segment: Segment, email: Email) -> Hour? {
  claim if result is some(at) {
    email.due <= at < email.expires and not is_barred(clauses, segment, email, at)
  }

  claim every hour in email.due..(result else email.expires) {
    is_barred(clauses, segment, email, hour)
  }

  var at: Int = email.due
  while at < email.expires {
    obstacle = find_obstacle(clauses, segment, email.campaign, [], at) else return at
    at = try obstacle.lifts_at
  }

  none
}

// The other email's slot, if it still stands and an email of this rank has to respect it.
fn slot_above(other: Trip, rank: Int, now: Hour) -> Slot? {
  slot = try other.slot
  if other.rank < rank and now < slot.ends { slot } else { none }
}

// Of the slots in the email's way, this finds the soonest, and then the one further up the line.
pub fn find_slot_in_the_way(
  clauses: [Clause],
  segment: Segment,
  trips: [Trip],
  trip: Trip,
  now: Hour,
) -> Obstacle? {
  var soonest: Obstacle? = none
  for other in trips {
    slot = slot_above(other, trip.rank, now) else continue
    if soonest?.lifts_at is some(known) and known <= slot.at { continue }
    is_in_the_way = clauses.any(
      clause => slot.at - now < reach(clause)
        and clause.applies(segment, trip.email.campaign)
        and clause.covers(other.email.campaign)
        and has_no_room(clause, trips, trip, now, slot.at)
    )
    if is_in_the_way {
      soonest = Obstacle { clause_id: slot.clause_id, behind: other.email.id, lifts_at: slot.at }
    }
  }

  soonest
}

// The clause can only set two emails against each other if they're fewer hours apart than this.
fn reach(clause: Clause) -> Int {
  match clause.rule {
    :gap(hours) => hours
    :cap(_) => week_hours
    :priority | :quiet(_, _) | :cancel(_) => 0
  }
}

// A gap has no room within its reach. For a cap, a week that ends after its last slot loses nothing
// by starting earlier, so only the weeks that end at a slot need counting.
fn has_no_room(clause: Clause, trips: [Trip], trip: Trip, now: Hour, at: Hour) -> Bool {
  :cap(most) = clause.rule else return true
  trips.any(
    other => slot_above(other, trip.rank, now) is some(last)
      and at <= last.at < now + week_hours
      and count_week(clause, trips, trip, now, last.at) >= most
  )
}

// The sends and the slots that the clause counts, in the week whose last hour is `last`.
fn count_week(clause: Clause, trips: [Trip], trip: Trip, now: Hour, last: Hour) -> Int {
  var count = 0
  for other in trips {
    if not clause.covers(other.email.campaign) { continue }
    if other.fate is :sent(at) and at > last - week_hours { count += 1 }
    if slot_above(other, trip.rank, now) is some(slot) and slot.at <= last { count += 1 }
  }

  count
}

// The next hour in which a slot stops standing above this rank. None leaves the way before then.
pub fn next_release(trips: [Trip], rank: Int, now: Hour) -> Hour? {
  trips.filter_map(other => slot_above(other, rank, now)?.ends).min()
}

// What this hour's wait is blamed on, if the email has to wait.
pub fn find_hold(
  clauses: [Clause],
  segment: Segment,
  trips: [Trip],
  trip: Trip,
  now: Hour,
) -> Obstacle? {
  obstacle = find_obstacle(clauses, segment, trip.email.campaign, trips, now)
  slot = find_slot_in_the_way(clauses, segment, trips, trip, now) else return obstacle
  if obstacle is some(other) and not outlasts(slot, other) { other } else { slot }
}
