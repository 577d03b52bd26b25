// Finds the gap, cap or quiet hours that forbid sending an email, going by what has been sent.
import ./blame { describes, is_blocked, is_in_the_way, is_latest, is_to_blame, yields_to }
import ./calendar { Hour, HourOfDay, day_hours, month_hours, week_hours }
import ./clauses { Clause, GapHours, WeeklyCap }
import ./customers { Email, Segment }
import ./promises { is_sent_between, sent_between }
import ./trips { Block, Trip }

// Nothing has been sent after this hour.
pub spec fn is_past(trips: [Trip], now: Int) -> Bool {
  every trip in trips {
    if trip.fate is :sent(at) { at <= now }
  }
}

// A week that's full, and no more than full, has room as soon as its oldest email leaves it.
pub spec fn is_within_limit(clause: Clause, trips: [Trip], now: Int) -> Bool {
  if clause.rule is :cap(most) { sent_between(clause, trips, now - 167, now) <= most } else { true }
}

// Of the clauses that forbid sending now, this finds the one that will do so for longest.
pub fn find_block(
  clauses: [Clause],
  segment: Segment,
  email: Email,
  trips: [Trip],
  now: Hour,
) -> Block? {
  proved require is_past(trips, now)
  proved require every clause in clauses {
    if clause.is_for(segment) { is_within_limit(clause, trips, now) }
  }

  claim (result is not none) == is_blocked(clauses, segment, email, trips, now)
  claim if result is some(found) { is_to_blame(found, clauses, segment, email, trips, now) }

  var longest: Block? = none
  spec var blamed = 0
  for place, clause in clauses {
    invariant every i in 0..place {
      if clauses[i].applies(segment, email.campaign) {
        match longest {
          some(known) => yields_to(known, clauses[i], email, trips, now, i >= blamed)
          none => not is_in_the_way(clauses[i], email, trips, now)
        }
      }
    }

    invariant if longest is some(known) {
      0 <= blamed < place
        and clauses[blamed].applies(segment, email.campaign)
        and describes(known, clauses[blamed], email, trips, now)
    }

    if not clause.applies(segment, email.campaign) { continue }
    block = block_of(clause, email, trips, now) else continue
    if longest is some(known) and not outlasts(block, known) { continue }
    longest = block
    spec blamed = place
  }

  longest
}

fn outlasts(one: Block, other: Block) -> Bool {
  other_end = other.lifts_at else return false
  end = one.lifts_at else return true
  end > other_end
}

fn block_of(clause: Clause, email: Email, trips: [Trip], now: Hour) -> Block? {
  proved require is_past(trips, now) and is_within_limit(clause, trips, now)
  claim (result is not none) == is_in_the_way(clause, email, trips, now)
  claim if result is some(found) { describes(found, clause, email, trips, now) }

  match clause.rule {
    :gap(hours) => unmet_gap(clause, hours, email, trips, now)
    :cap(most) => full_week(clause, most, trips, now)
    :quiet(from, until) => quiet_spell(clause, from, until, now)
    :priority | :cancel(_) => none
  }
}

// A gap lifts when its hours have passed since the latest send, or when the offer's last hours
// begin.
fn unmet_gap(clause: Clause, hours: GapHours, email: Email, trips: [Trip], now: Hour) -> Block? {
  proved require is_past(trips, now)

  waived_from = if clause.waiver is some(last) { email.expires - last } else { none }
  if waived_from is some(from) and from <= now { return none }
  sends = try recent_sends(clause, hours, trips, now)
  end = sends.newest + hours
  Block { clause_id: clause.id, behind: sends.newest_id, lifts_at: min(end, waived_from else end) }
}

// A cap lifts when the oldest send leaves its week.
fn full_week(clause: Clause, most: WeeklyCap, trips: [Trip], now: Hour) -> Block? {
  proved require is_past(trips, now)

  if most == 0 {
    return Block { clause_id: clause.id, behind: none, lifts_at: none }
  }

  sends = try recent_sends(clause, week_hours, trips, now, at_least: most)
  Block { clause_id: clause.id, behind: sends.newest_id, lifts_at: sends.oldest + week_hours }
}

// The hours of the first and the last of some emails, and which was the last.
data Sends { oldest: Hour, newest: Hour, newest_id: Int }

// What the clause counts in the hours that end with this one, if it counts enough.
fn recent_sends(
  clause: Clause,
  hours: Hour,
  trips: [Trip],
  now: Hour,
  at_least: Int = 1,
) -> Sends? {
  proved require is_past(trips, now) and at_least >= 1
  claim (result is none) == (sent_between(clause, trips, now - hours + 1, now) < at_least)
  claim if result is some(sends) {
    now - hours < sends.oldest <= sends.newest <= now
      and (any trip in trips { is_sent_between(clause, trip, sends.oldest, sends.oldest) })
      and (every trip in trips {
        not is_sent_between(clause, trip, now - hours + 1, sends.oldest - 1)
      })
      and any place, trip in trips {
        trip.email.id == sends.newest_id
          and trip.fate is :sent(at)
          and at == sends.newest
          and is_latest(clause, trips, place)
      }
  }

  var count = 0, oldest = month_hours, newest = 0, newest_id = 0
  spec var first = 0
  spec var last = 0
  for place, trip in trips {
    invariant count == sent_between(clause, trips[..place], now - hours + 1, now)
    invariant if count == 0 {
      oldest == month_hours and newest == 0
    } else {
      0 <= first < place
        and 0 <= last < place
        and now - hours < oldest <= newest <= now
        and is_sent_between(clause, trips[first], oldest, oldest)
        and is_sent_between(clause, trips[last], newest, newest)
        and newest_id == trips[last].email.id
    }

    invariant every i in 0..place {
      if is_sent_between(clause, trips[i], now - hours + 1, now) {
        count > 0
          and is_sent_between(clause, trips[i], oldest, if i <= last { newest } else { newest - 1 })
      }
    }

    if trip.fate is :sent(at) and now - hours < at <= now and clause.covers(trip.email.campaign) {
      count += 1
      spec first = if at <= oldest { place } else { first }
      spec last = if at >= newest { place } else { last }
      oldest = min(oldest, at)
      if at >= newest { (newest, newest_id) = (at, trip.email.id) }
    }
  }

  if count < at_least { none } else { Sends { oldest, newest, newest_id } }
}

// Counting from the start of the spell lets it run past midnight.
fn quiet_spell(clause: Clause, from: HourOfDay, until: HourOfDay, now: Hour) -> Block? {
  hours_left = (until - from).floor_mod(day_hours) - (now - from).floor_mod(day_hours)
  if hours_left <= 0 { return none }
  Block { clause_id: clause.id, behind: none, lifts_at: now + hours_left }
}
