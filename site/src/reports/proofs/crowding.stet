// A Map keeps its keys in the order that they came, which is how a tie goes to the first rival.
part of crowding

import ../../rules/blame
import ../../rules/trips { Hold }
import ../squares { campaign_ahead, time_behind }

spec fn first_hold_behind(run: Run, holds: [Hold], rival: Campaign) -> Int {
  holds.find_where(hold => campaign_ahead(run, hold) == rival) else holds.size
}

spec fn is_in_order_met(run: Run, holds: [Hold], rivals: [Campaign]) -> Bool {
  every j in 0..rivals.size {
    every i in 0..j {
      first_hold_behind(run, holds, rivals[i]) < first_hold_behind(run, holds, rivals[j])
    }
  }
}

spec fn leads(run: Run, holds: [Hold], main: Campaign) -> Bool {
  first_hold_behind(run, holds, main) < holds.size and every other: Campaign {
    if first_hold_behind(run, holds, other) < holds.size {
      lead = time_behind(run, holds, main) - time_behind(run, holds, other)
      lead > 0
        or lead == 0 and first_hold_behind(run, holds, main) <= first_hold_behind(run, holds, other)
    }
  }
}

spec fn has_totals(hours_behind: Map<Campaign, Int>, run: Run, holds: [Hold], done: Int) -> Bool {
  0 <= done <= holds.size and every rival: Campaign {
    (hours_behind.get(rival) else 0) == time_behind(run, holds[..done], rival)
      and hours_behind.has(rival) == (first_hold_behind(run, holds, rival) < done)
  }
}

proof fn first_of_longest_is_main_rival(
  hours_behind: Map<Campaign, Int>,
  run: Run,
  holds: [Hold],
  longest: Int,
) {
  require has_totals(hours_behind, run, holds, holds.size)
  require is_in_order_met(run, holds, hours_behind.keys())
  require hours_behind.values().max() == longest
  claim is_main_rival(
    run,
    holds,
    hours_behind.keys().first_where(rival => hours_behind.get(rival) == longest),
  )

  spec rivals = hours_behind.keys()
  prove rivals.find_where(rival => hours_behind.get(rival) == longest) is not none
  if rivals.find_where(rival => hours_behind.get(rival) == longest) is some(place) {
    prove every i, rival in rivals {
      time_behind(run, holds, rival) <= longest
        and if time_behind(run, holds, rival) == longest {
          place <= i
            and first_hold_behind(run, holds, rivals[place]) <= first_hold_behind(run, holds, rival)
        }
    }

    prove every rival: Campaign {
      if first_hold_behind(run, holds, rival) < holds.size { rivals.has(rival) }
    }

    leader_is_main_rival(run, holds, rivals[place])
  }
}

proof fn leader_is_main_rival(run: Run, holds: [Hold], main: Campaign) {
  require leads(run, holds, main)
  claim is_main_rival(run, holds, main)
}

spec fn has_clear_ids(trips: [Trip]) -> Bool {
  every one in trips {
    every other in trips {
      if one.email.id == other.email.id { one.email == other.email }
    }
  }
}

spec fn is_behind_a_send(run: Run, trip: Trip, hold: Hold) -> Bool {
  rival = campaign_ahead(run, hold) else return true
  was_sent_before(run, rival, trip.ended_at())
}

// The hold's first hour was blamed on an email that had gone by then, and no other has its id.
proof fn hold_is_behind_a_send(clauses: [Clause], run: Run, place: Int, hold: Hold) {
  require has_clear_ids(run.trips)
    and blame.blames_rightly(clauses, run.customer.segment, run.trips)
  require 0 <= place < run.trips.size and run.trips[place].holds.has(hold)
  require blame.holds_fill(run.trips[place], run.trips[place].ended_at())
  claim is_behind_a_send(run, run.trips[place], hold)
}
