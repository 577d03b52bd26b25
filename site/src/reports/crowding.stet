// Works out which campaigns crowd out which others.
import ../rules/campaigns { Campaign }
import ../rules/checks { find_obstacle }
import ../rules/clauses { Clause }
import ../rules/customers { Customer }
import ../rules/queue
import ../rules/trips { Trip }
import ./runs { Run, outcome }
import ./squares { Square, cases_in, emails_in, is_main_rival, is_real, is_rival, was_sent_before }

part proofs/crowding

pub type Harm = delayed | expired

// An email that was late or expired. `rival` is none if it would have done no better alone.
pub data Case { customer: Size, email_id: Int, campaign: Campaign, rival: Campaign?, harm: Harm }

// An email that the customer's own act withdrew wasn't crowded out, so it isn't a case.
fn harm_to(trip: Trip) -> Harm? {
  if trip.fate is :dropped(_, :expired) { return :expired }
  if outcome(trip) == :late { :delayed } else { none }
}

// An email can wait behind several campaigns in turn. It's charged to the one that it waited behind
// for longest, or the first of those, so that it counts just once.
fn main_rival(run: Run, trip: Trip) -> Campaign? {
  claim is_main_rival(run, trip.holds, result)

  var hours_behind = Map<Campaign, Int>()
  for done, hold in trip.holds {
    invariant has_totals(hours_behind, run, trip.holds, done)
    invariant is_in_order_met(run, trip.holds, hours_behind.keys())

    ahead = run.trip(hold.obstacle.behind else continue) else panic("a hold names an unknown email")
    hours_behind.get_or_insert(ahead.email.campaign, 0) += hold.hours
  }

  longest = try hours_behind.values().max()
  proof first_of_longest_is_main_rival(hours_behind, run, trip.holds, longest)
  hours_behind.keys().first_where(campaign => hours_behind.get(campaign) == longest)
}

// Whatever it stood behind, an email wasn't crowded out if it would have waited as long alone.
fn rival_of(clauses: [Clause], run: Run, trip: Trip) -> Campaign? {
  claim is_rival(clauses, run, trip, result)

  // No team is asked to give way unless that would help.
  claim if result is some(named) { squares.stood_in_the_way(clauses, run, trip, named) }

  for hour in trip.email.due..trip.ended_at() {
    if find_obstacle(clauses, run.customer.segment, trip.email.campaign, [], hour) is none {
      return main_rival(run, trip)
    }
  }

  none
}

// `clauses` are those that the runs were played under.
pub fn find_cases(clauses: [Clause], runs: [Run]) -> List<Case> {
  claim every square: Square {
    cases_in(square, result) == runs.sum(run => emails_in(square, clauses, run, run.trips))
  }

  claim every case in result { is_real(case, clauses, runs) }

  var cases = List<Case>()
  for customer, run in runs {
    invariant every case in cases { is_real(case, clauses, runs) }
    invariant every square: Square {
      cases_in(square, cases)
        == runs[..customer].sum(past => emails_in(square, clauses, past, past.trips))
    }

    spec earlier = cases
    for done, trip in run.trips {
      invariant every square: Square {
        cases_in(square, cases)
          == cases_in(square, earlier) + emails_in(square, clauses, run, run.trips[..done])
      }

      harm = harm_to(trip) else continue
      (email, rival) = (trip.email, rival_of(clauses, run, trip))
      cases.push(Case { customer, email_id: email.id, campaign: email.campaign, rival, harm })
    }
  }

  cases
}

// A square of the table, whose row is the campaign that lost out and whose column is its rival.
pub data Pair { campaign: Campaign, rival: Campaign? }

pub fn Case.pair(self) -> Pair { Pair { campaign: @campaign, rival: @rival } }

pub fn count_pairs(cases: [Case]) -> Map<Pair, Int> {
  claim every pair: Pair {
    (result.get(pair) else 0)
      == cases.count(case => case.campaign == pair.campaign and case.rival == pair.rival)
  }

  var counts = Map<Pair, Int>()
  for case in cases { counts.get_or_insert(case.pair(), 0) += 1 }
  counts
}

// The harm, as a team would see it. No rulebook gets a campaign blamed unless one of its emails
// really reached that customer before the one that lost out had left the queue.
pub proof fn no_campaign_is_framed(clauses: [Clause], customer: Customer) {
  require customers.is_numbered(customer.emails)

  spec run = Run { customer, trips: queue.play(clauses, customer) }
  claim every loser in run.trips {
    if rival_of(clauses, run, loser) returns some(rival) {
      was_sent_before(run, rival, loser.ended_at())
    }
  }

  prove every place in 0..run.trips.size {
    every hold in run.trips[place].holds { is_behind_a_send(run, run.trips[place], hold) }
  } by {
    hold_is_behind_a_send(clauses, run, place, hold)
  }
}

// Nor is one blamed for an email that would have done no better with the queue to itself.
pub proof fn a_rival_made_a_difference(
  clauses: [Clause],
  customer: Customer,
  alone: Customer,
  loser: Trip,
) {
  spec run = Run { customer, trips: queue.play(clauses, customer) }

  require run.trips.has(loser)
  require alone.emails == [loser.email]
    and identical(alone, Customer { ..customer, emails: alone.emails })

  claim if rival_of(clauses, run, loser) returns some(_) {
    every trip in queue.play(clauses, alone) { trip.fate is :sent(at) and at < loser.ended_at() }
  }
}
