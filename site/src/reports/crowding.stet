// Works out which campaigns crowd out which others.
import ../rules/blocks { find_block }
import ../rules/calendar { Hour }
import ../rules/campaigns { Campaign }
import ../rules/customers { Customer }
import ../rules/queue
import ../rules/room
import ../rules/trips { Trip }
import ./runs { Run, outcome }
import ./squares {
  NarrowedSquare, cases_in, emails_in, had_a_slot, is_real, is_rival, stood_in_the_way,
  was_sent_before,
}

part proofs/crowding

pub type Harm = delayed | expired

// A column of the table. It's `several` if no one campaign stood in the email's way, and `nobody`
// if it would have done no better alone.
pub type Rival = one(Campaign) | several | nobody

// An email that was late or expired.
pub data Case { customer: Size, email_id: Int, campaign: Campaign, rival: Rival, harm: Harm }

// An email that the customer's own act withdrew wasn't crowded out, so it isn't a case.
pub fn harm_to(trip: Trip) -> Harm? {
  if trip.fate is :dropped(_, :expired) { return :expired }
  if outcome(trip) == :late { :delayed } else { none }
}

// When the email would have gone without the campaign's other emails, if that's any sooner.
pub fn sent_without(run: Run, trip: Trip, campaign: Campaign) -> Hour? {
  proved require run.trips.has(trip)
  claim result == squares.sooner_without(run, trip, campaign)

  // Emails that had no slot and hadn't gone by then changed nothing, so there's nothing to play.
  end = trip.ended_at()
  took_room = run.trips.any(
    other => other.email.campaign == campaign
      and (other.slot is not none or other.fate is :sent(at) and at < end)
  )
  if not took_room {
    proof silent_campaign_is_not_in_the_way(run, trip, campaign)
    return none
  }

  proof sooner_is_a_send(run, trip, campaign)
  queue.sent_before(run.clauses, run.customer.without(campaign, trip.email), trip.email, end)
}

fn hours_behind(run: Run, trip: Trip, campaign: Campaign) -> Int {
  claim result == squares.time_behind(run, trip.holds, campaign)

  var hours = 0
  for hold in trip.holds {
    ahead =
      run.trip(hold.obstacle.behind() else continue) else panic("a hold names an unknown email")
    if ahead.email.campaign == campaign { hours += hold.hours }
  }

  hours
}

fn had_a_chance(run: Run, trip: Trip) -> Bool {
  claim result == not squares.was_hopeless(run, trip)

  for hour in trip.email.due..trip.ended_at() {
    if find_block(run.clauses, run.customer.segment, trip.email, [], hour) is none { return true }
  }

  false
}

// What an email waited behind may not be what kept it out, since a cap is filled by several emails,
// and one wait leads to another. So this leaves out each campaign in turn.
pub fn rival_of(run: Run, trip: Trip) -> Rival {
  proved require run.trips.has(trip)
  claim is_rival(run, trip, result)

  // No team is asked to give way unless that would help.
  claim if result is :one(named) { stood_in_the_way(run, trip, named) }

  // And one is named whenever that would.
  claim every campaign: Campaign {
    if stood_in_the_way(run, trip, campaign) { result is :one(_) }
  }

  if not had_a_chance(run, trip) {
    prove every campaign: Campaign { not stood_in_the_way(run, trip, campaign) } by {
      hopeless_email_has_none_in_the_way(run, trip, campaign)
    }

    return :nobody
  }

  var rival = Rival.several, soonest = trip.ended_at(), longest = 0
  for column, campaign in Campaign.all {
    invariant leads_so_far(run, trip, rival, column)
    invariant if rival is :one(named) {
      squares.sooner_without(run, trip, named) == soonest
        and squares.time_behind(run, trip.holds, named) == longest
    } else {
      soonest == trip.ended_at()
    }

    at = sent_without(run, trip, campaign) else continue
    hours = hours_behind(run, trip, campaign)
    if at < soonest or at == soonest and hours > longest {
      (rival, soonest, longest) = (:one(campaign), at, hours)
    }
  }

  rival
}

pub fn find_cases(runs: [Run]) -> List<Case> {
  claim every square: NarrowedSquare {
    cases_in(square, result) == runs.sum(run => emails_in(square, run, run.trips))
  }

  claim every case in result { is_real(case, runs) }

  // No email is in two squares, or in none.
  claim result.size == runs.sum(run => squares.count_late_or_expired(run.trips))

  var cases = List<Case>()
  for customer, run in runs {
    invariant every case in cases { is_real(case, runs) }
    invariant every square: NarrowedSquare {
      cases_in(square, cases) == runs[..customer].sum(past => emails_in(square, past, past.trips))
    }

    spec earlier = cases
    for done, trip in run.trips {
      invariant every square: NarrowedSquare {
        cases_in(square, cases)
          == cases_in(square, earlier) + emails_in(square, run, run.trips[..done])
      }

      harm = harm_to(trip) else continue
      (email, rival) = (trip.email, rival_of(run, trip))
      cases.push(Case { customer, email_id: email.id, campaign: email.campaign, rival, harm })
    }
  }

  cases
}

// A square of the table, whose row is the campaign that lost out and whose column is its rival.
pub data Square { campaign: Campaign, rival: Rival }

pub fn Case.square(self) -> Square { Square { campaign: @campaign, rival: @rival } }

pub fn count_squares(cases: [Case]) -> Map<Square, Int> {
  claim every square: Square {
    (result.get(square) else 0)
      == cases.count(case => case.campaign == square.campaign and case.rival == square.rival)
  }

  var counts = Map<Square, Int>()
  for case in cases { counts.get_or_insert(case.square(), 0) += 1 }
  counts
}

// The harm, as a team would see it. No rulebook gets a campaign blamed unless one of its emails
// had a slot for that customer, or really reached them before the loser had left the queue.
pub proof fn no_campaign_is_framed(run: Run) {
  claim every loser in run.trips {
    if rival_of(run, loser) returns :one(rival) {
      had_a_slot(run, rival) or was_sent_before(run, rival, loser.ended_at())
    }
  } by {
    prove every campaign: Campaign {
      if not had_a_slot(run, campaign) and not was_sent_before(run, campaign, loser.ended_at()) {
        not stood_in_the_way(run, loser, campaign)
      }
    } by {
      silent_campaign_is_not_in_the_way(run, loser, campaign)
    }
  }
}

// Nor is one blamed for an email that would have done no better with the queue to itself.
pub proof fn a_rival_made_a_difference(run: Run, alone: Customer, loser: Trip) {
  require run.trips.has(loser)
  require alone.emails == [loser.email]
    and identical(alone, Customer { ..run.customer, emails: alone.emails })

  claim if rival_of(run, loser) returns :one(_) | :several {
    every trip in queue.play(run.clauses, alone) {
      trip.fate is :sent(at) and at < loser.ended_at()
    }
  } by {
    prove every hour in loser.email.due..loser.ended_at() {
      if not room.is_barred(run.clauses, run.customer.segment, loser.email, hour) {
        every trip in queue.play(run.clauses, alone) { trip.fate is :sent(at) and at <= hour }
      }
    } by {
      lone_email_goes(run.clauses, alone, loser.email, hour)
    }
  }
}
