// Which emails belong in each square of the crowding table. crowding.stet claims to follow this,
// and shares with it only helpers that have claims of their own.
import ../rules/campaigns { Campaign }
import ../rules/queue
import ../rules/room { is_barred }
import ../rules/trips { Hold, Trip }
import ./crowding { Case, Harm, Rival }
import ./runs { Run }

spec fn campaign_ahead(run: Run, hold: Hold) -> Campaign? {
  id = match hold.obstacle {
    :block(block) => try block.behind
    :slot(slot) => slot.email_id
  }

  run.trips.first_where(trip => trip.email.id == id)?.email.campaign
}

pub spec fn time_behind(run: Run, holds: [Hold], rival: Campaign) -> Int {
  holds.sum(hold => if campaign_ahead(run, hold) == rival { hold.hours } else { 0 })
}

// The hour in which the email would have gone without the campaign, if that's an earlier one.
pub spec fn sooner_without(run: Run, trip: Trip, campaign: Campaign) -> Int? {
  replay = queue.play(run.clauses, run.customer.without(campaign, trip.email))
  again = try replay.first_where(other => other.email == trip.email)
  if again.fate is :sent(at) and at < trip.ended_at() { at } else { none }
}

pub spec fn stood_in_the_way(run: Run, trip: Trip, campaign: Campaign) -> Bool {
  sooner_without(run, trip, campaign) is not none
}

// The campaign stood in the way. If the other did too, then the email would have gone later without
// that, or as soon but waited behind it less, or the same again and its column isn't further left.
pub spec fn beats_as_rival(run: Run, trip: Trip, campaign: Campaign, other: Campaign) -> Bool {
  at = sooner_without(run, trip, campaign) else return false
  other_at = sooner_without(run, trip, other) else return true
  lead = time_behind(run, trip.holds, campaign) - time_behind(run, trip.holds, other)
  at < other_at or at == other_at and (lead > 0 or lead == 0 and Int(campaign) <= Int(other))
}

// Quiet hours or a cap of 0 would have held the email for its whole wait.
pub spec fn was_hopeless(run: Run, trip: Trip) -> Bool {
  every hour in trip.email.due..trip.ended_at() {
    is_barred(run.clauses, run.customer.segment, trip.email, hour)
  }
}

pub spec fn is_rival(run: Run, trip: Trip, rival: Rival) -> Bool {
  had_a_chance = not was_hopeless(run, trip)
  match rival {
    :nobody => not had_a_chance
    :one(named) => had_a_chance
      and every other: Campaign { beats_as_rival(run, trip, named, other) }
    :several => had_a_chance
      and every campaign: Campaign { not stood_in_the_way(run, trip, campaign) }
  }
}

// A square, as it is when the table is narrowed to one harm.
pub data NarrowedSquare { campaign: Campaign, rival: Rival, harm: Harm }

spec fn narrowed_square(case: Case) -> NarrowedSquare {
  NarrowedSquare { campaign: case.campaign, rival: case.rival, harm: case.harm }
}

spec fn belongs_in(square: NarrowedSquare, run: Run, trip: Trip) -> Bool {
  was_harmed = match square.harm {
    :delayed => trip.fate is :sent(at) and at != trip.email.due
    :expired => trip.fate is :dropped(_, :expired)
  }

  was_harmed and trip.email.campaign == square.campaign and is_rival(run, trip, square.rival)
}

pub spec fn count_late_or_expired(trips: [Trip]) -> Int {
  trips.count(
    trip => trip.fate is :sent(at) and at != trip.email.due or trip.fate is :dropped(_, :expired)
  )
}

pub spec fn cases_in(square: NarrowedSquare, cases: [Case]) -> Int {
  cases.count(case => narrowed_square(case) == square)
}

pub spec fn emails_in(square: NarrowedSquare, run: Run, trips: [Trip]) -> Int {
  trips.count(trip => belongs_in(square, run, trip))
}

// The case names an email of its customer's that does belong in its square.
pub spec fn is_real(case: Case, runs: [Run]) -> Bool {
  run = runs.get(case.customer) else return false
  any trip in run.trips {
    trip.email.id == case.email_id and belongs_in(narrowed_square(case), run, trip)
  }
}

pub spec fn was_sent_before(run: Run, campaign: Campaign, hour: Int) -> Bool {
  any trip in run.trips {
    trip.email.campaign == campaign and trip.fate is :sent(at) and at < hour
  }
}

pub spec fn had_a_slot(run: Run, campaign: Campaign) -> Bool {
  any trip in run.trips { trip.email.campaign == campaign and trip.slot is not none }
}
