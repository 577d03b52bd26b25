// The two questions that are asked of a waiting email every hour: is it still wanted, and is
// anything in its way?
import ./calendar { Hour, HourOfDay, day_hours, month_hours, week_hours }
import ./campaigns { Campaign }
import ./clauses { Clause }
import ./customers { Customer, Email, Segment }
import ./promises { cancels, has_unsubscribed, is_quiet, is_wanted, sent_between }
import ./trips { Loss, Obstacle, Trip }

// Why the email has to be dropped, if it has. What a customer does in an hour comes before that
// hour's sending.
pub fn find_loss(clauses: [Clause], customer: Customer, email: Email, now: Hour) -> Loss? {
  claim match result {
    none => is_wanted(clauses, customer, email, now)
    some(:unsubscribed) => has_unsubscribed(customer, now)
    some(:expired) => now >= email.expires
    some(:canceled(id, by)) => any clause in clauses {
      clause.id == id and clause.rule == :cancel(by) and cancels(clause, customer, email, now)
    }
  }

  if customer.unsubscribed_at is some(at) and at <= now { return :unsubscribed }
  if now >= email.expires { return :expired }
  for clause in clauses {
    if clause.rule is :cancel(by) and clause.applies(customer.segment, email.campaign) {
      if customer.events.any(event => event.activity == by and email.due <= event.at <= now) {
        return :canceled(clause.id, by)
      }
    }
  }

  none
}

pub spec fn is_in_the_way(clause: Clause, trips: [Trip], now: Int) -> Bool {
  match clause.rule {
    :gap(hours) => sent_between(clause, trips, now - hours + 1, now) >= 1
    :cap(most) => sent_between(clause, trips, now - 167, now) >= most
    else => is_quiet(clause, now)
  }
}

// Of the clauses that forbid sending now, this finds the one that will do so for longest.
pub fn find_obstacle(
  clauses: [Clause],
  segment: Segment,
  campaign: Campaign,
  trips: [Trip],
  now: Hour,
) -> Obstacle? {
  claim (result is none) == every clause in clauses {
    not (clause.applies(segment, campaign) and is_in_the_way(clause, trips, now))
  }

  var longest: Obstacle? = none
  for clause in clauses {
    if not clause.applies(segment, campaign) { continue }
    obstacle = obstacle_of(clause, trips, now) else continue
    if longest is some(known) and not outlasts(obstacle, known) { continue }
    longest = obstacle
  }

  longest
}

fn outlasts(one: Obstacle, other: Obstacle) -> Bool {
  other_end = other.lifts_at else return false
  end = one.lifts_at else return true
  end > other_end
}

fn obstacle_of(clause: Clause, trips: [Trip], now: Hour) -> Obstacle? {
  claim (result is not none) == is_in_the_way(clause, trips, now)

  match clause.rule {
    :gap(hours) => full_window(clause, 1, hours, trips, now)
    :cap(most) => full_window(clause, most, week_hours, trips, now)
    :quiet(from, until) => quiet_spell(clause, from, until, now)
    :priority | :cancel(_) => none
  }
}

// A gap and a cap are the same rule at two sizes: at most so many emails in so many hours.
fn full_window(clause: Clause, most: Int, hours: Hour, trips: [Trip], now: Hour) -> Obstacle? {
  claim (result is none) == (sent_between(clause, trips, now - hours + 1, now) < most)

  var count = 0, oldest = month_hours, newest = 0
  var behind: Int? = none
  for trip in trips {
    if trip.fate is :sent(at) and now - hours < at <= now and clause.covers(trip.email.campaign) {
      count += 1
      oldest = min(oldest, at)
      if at >= newest { (newest, behind) = (at, trip.email.id) }
    }
  }

  if count < most { return none }
  Obstacle { clause_id: clause.id, behind, lifts_at: if most == 0 { none } else { oldest + hours } }
}

// Counting from the start of the spell lets it run past midnight.
fn quiet_spell(clause: Clause, from: HourOfDay, until: HourOfDay, now: Hour) -> Obstacle? {
  hours_left = (until - from).floor_mod(day_hours) - (now - from).floor_mod(day_hours)
  if hours_left <= 0 { return none }
  Obstacle { clause_id: clause.id, behind: none, lifts_at: now + hours_left }
}
