// The two questions that are asked of a waiting email every hour: is it still wanted, and is
// anything in its way?
import ./blame { describes, is_in_the_way, is_latest, is_to_blame, yields_to }
import ./calendar { Hour, HourOfDay, day_hours, month_hours, week_hours }
import ./clauses { Clause, GapHours }
import ./customers { Customer, Email, Segment }
import ./promises { cancels, has_unsubscribed, is_sent_between, is_wanted, sent_between }
import ./trips { Loss, Obstacle, Trip }

// Why the email has to be dropped, if it has. What a customer does in an hour comes before that
// hour's sending.
pub fn find_loss(clauses: [Clause], customer: Customer, email: Email, now: Hour) -> Loss? {
  claim match result {
    none => is_wanted(clauses, customer, email, now)
    some(:unsubscribed) => has_unsubscribed(customer, now)
    some(:expired) => now >= email.expires
    some(:canceled(id, by)) => any clause in clauses {
      clause.id == id and clause.rule == :cancel(by) and cancels(clause, customer, email, now)
    }
  }

  if customer.unsubscribed_at is some(at) and at <= now { return :unsubscribed }
  if now >= email.expires { return :expired }
  for clause in clauses {
    if clause.rule is :cancel(by) and clause.applies(customer.segment, email.campaign) {
      if customer.events.any(event => event.activity == by and email.due <= event.at <= now) {
        return :canceled(clause.id, by)
      }
    }
  }

  none
}

// Nothing has been sent after this hour.
pub spec fn is_past(trips: [Trip], now: Int) -> Bool {
  every trip in trips {
    if trip.fate is :sent(at) { at <= now }
  }
}

// A week that's full, and no more than full, has room as soon as its oldest email leaves it.
pub spec fn is_within_limit(clause: Clause, trips: [Trip], now: Int) -> Bool {
  if clause.rule is :cap(most) { sent_between(clause, trips, now - 167, now) <= most } else { true }
}

// Of the clauses that forbid sending now, this finds the one that will do so for longest.
pub fn find_obstacle(
  clauses: [Clause],
  segment: Segment,
  email: Email,
  trips: [Trip],
  now: Hour,
) -> Obstacle? {
  proved require is_past(trips, now)
  proved require every clause in clauses {
    if clause.is_for(segment) { is_within_limit(clause, trips, now) }
  }

  claim (result is none) == every clause in clauses {
    not (clause.applies(segment, email.campaign) and is_in_the_way(clause, email, trips, now))
  }

  claim if result is some(found) { is_to_blame(found, clauses, segment, email, trips, now) }

  var longest: Obstacle? = none
  spec var blamed = 0
  for place, clause in clauses {
    invariant every i in 0..place {
      if clauses[i].applies(segment, email.campaign) {
        match longest {
          some(known) => yields_to(known, clauses[i], email, trips, now, i >= blamed)
          none => not is_in_the_way(clauses[i], email, trips, now)
        }
      }
    }

    invariant if longest is some(known) {
      0 <= blamed < place
        and clauses[blamed].applies(segment, email.campaign)
        and describes(known, clauses[blamed], email, trips, now)
    }

    if not clause.applies(segment, email.campaign) { continue }
    obstacle = obstacle_of(clause, email, trips, now) else continue
    if longest is some(known) and not outlasts(obstacle, known) { continue }
    longest = obstacle
    spec blamed = place
  }

  longest
}

pub fn outlasts(one: Obstacle, other: Obstacle) -> Bool {
  other_end = other.lifts_at else return false
  end = one.lifts_at else return true
  end > other_end
}

fn obstacle_of(clause: Clause, email: Email, trips: [Trip], now: Hour) -> Obstacle? {
  proved require is_past(trips, now) and is_within_limit(clause, trips, now)
  claim (result is not none) == is_in_the_way(clause, email, trips, now)
  claim if result is some(found) { describes(found, clause, email, trips, now) }

  match clause.rule {
    :gap(hours) => unmet_gap(clause, hours, email, trips, now)
    :cap(most) => full_window(clause, most, week_hours, trips, now)
    :quiet(from, until) => quiet_spell(clause, from, until, now)
    :priority | :cancel(_) => none
  }
}

// A gap lets go of an email when its offer's last hours begin, if it hasn't already.
fn unmet_gap(clause: Clause, hours: GapHours, email: Email, trips: [Trip], now: Hour) -> Obstacle? {
  proved require is_past(trips, now)

  last_hours = clause.waiver else return full_window(clause, 1, hours, trips, now)
  waived_from = email.expires - last_hours
  if now >= waived_from { return none }
  obstacle = try full_window(clause, 1, hours, trips, now)
  Obstacle { ..obstacle, lifts_at: obstacle.lifts_at.map(end => min(end, waived_from)) }
}

// A gap and a cap are the same rule at two sizes: at most so many emails in so many hours.
fn full_window(clause: Clause, most: Int, hours: Hour, trips: [Trip], now: Hour) -> Obstacle? {
  proved require is_past(trips, now)
  proved require most == 1 or sent_between(clause, trips, now - hours + 1, now) <= most
  claim (result is none) == (sent_between(clause, trips, now - hours + 1, now) < most)
  claim if result is some(found) {
    found.clause_id == clause.id and match found.lifts_at {
      none => most == 0 and found.behind is none
      some(end) => now < end
        and sent_between(clause, trips, end - hours + 1, end) < most
        and every hour in now..end { sent_between(clause, trips, hour - hours + 1, hour) >= most }
        and any place, trip in trips {
          found.behind == trip.email.id and is_latest(clause, trips, place)
        }
    }
  }

  var count = 0, oldest = month_hours, newest = 0
  var behind: Int? = none
  spec var first = 0
  spec var last = 0
  for place, trip in trips {
    invariant count == sent_between(clause, trips[..place], now - hours + 1, now)
    invariant if count == 0 {
      oldest == month_hours and newest == 0 and behind is none
    } else {
      0 <= first < place
        and 0 <= last < place
        and now - hours < oldest <= newest <= now
        and is_sent_between(clause, trips[first], oldest, oldest)
        and is_sent_between(clause, trips[last], newest, newest)
        and behind == trips[last].email.id
    }

    invariant every i in 0..place {
      if is_sent_between(clause, trips[i], now - hours + 1, now) {
        count > 0
          and is_sent_between(clause, trips[i], oldest, if i <= last { newest } else { newest - 1 })
      }
    }

    if trip.fate is :sent(at) and now - hours < at <= now and clause.covers(trip.email.campaign) {
      count += 1
      spec first = if at <= oldest { place } else { first }
      spec last = if at >= newest { place } else { last }
      oldest = min(oldest, at)
      if at >= newest { (newest, behind) = (at, trip.email.id) }
    }
  }

  if count < most { return none }

  // A waiver can put several emails in a window for one, and they all have to leave it.
  lifts_at: Int? = match most {
    0 => none
    1 => newest + hours
    else => oldest + hours
  }

  Obstacle { clause_id: clause.id, behind, lifts_at }
}

// Counting from the start of the spell lets it run past midnight.
fn quiet_spell(clause: Clause, from: HourOfDay, until: HourOfDay, now: Hour) -> Obstacle? {
  hours_left = (until - from).floor_mod(day_hours) - (now - from).floor_mod(day_hours)
  if hours_left <= 0 { return none }
  Obstacle { clause_id: clause.id, behind: none, lifts_at: now + hours_left }
}
