// Works out which campaigns crowd out which others.
import ../rules/campaigns { Campaign }
import ../rules/trips { Trip }
import ./runs { Run, outcome }

pub type Harm = delayed | expired

// An email that was late or expired. `rival` is none if only the clock or a cap of nothing held it.
pub data Case { customer: Size, email_id: Int, campaign: Campaign, rival: Campaign?, harm: Harm }

// An email that the customer's own act withdrew wasn't crowded out, so it isn't a case.
fn harm_to(trip: Trip) -> Harm? {
  if trip.fate is :dropped(_, :expired) { return :expired }
  if outcome(trip) == :late { :delayed } else { none }
}

// An email can wait behind several campaigns in turn. It's charged to the one that it waited behind
// for longest, or the first of those, so that it counts just once.
pub fn main_rival(run: Run, trip: Trip) -> Campaign? {
  var hours_behind = Map<Campaign, Int>()
  for hold in trip.holds {
    ahead = run.trip(hold.obstacle.behind else continue) else panic("a hold names an unknown email")
    hours_behind.get_or_insert(ahead.email.campaign, 0) += hold.hours
  }

  longest = try hours_behind.values().max()
  hours_behind.keys().first_where(campaign => hours_behind.get(campaign) == longest)
}

pub fn find_cases(runs: [Run]) -> List<Case> {
  var cases = List<Case>()
  for customer, run in runs {
    for trip in run.trips {
      harm = harm_to(trip) else continue
      (email, rival) = (trip.email, main_rival(run, trip))
      cases.push(Case { customer, email_id: email.id, campaign: email.campaign, rival, harm })
    }
  }

  cases
}

// A square of the table, whose row is the campaign that lost out and whose column is its rival.
pub data Pair { campaign: Campaign, rival: Campaign? }

pub fn Case.pair(self) -> Pair { Pair { campaign: @campaign, rival: @rival } }

pub fn count_pairs(cases: [Case]) -> Map<Pair, Int> {
  claim every pair: Pair {
    (result.get(pair) else 0) == cases.count(case => case.pair() == pair)
  }

  var counts = Map<Pair, Int>()
  for case in cases { counts.get_or_insert(case.pair(), 0) += 1 }
  counts
}
