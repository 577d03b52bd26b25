import ../rules/trips { Hold, Obstacle }
import ./sample { sample_run }

test "each late or expired email is charged to the campaign that it waited behind for longest" {
  expect find_cases([sample_run()]).map(case => (case.campaign, case.harm, case.rival)) == [
    (:flash_sale, :delayed, some(:newsletter)),
    (:win_back, :delayed, some(:flash_sale)),
    (:price_drop, :expired, some(:newsletter)),
    (:growing_guide, :delayed, none),
  ]
}

fn hold_behind(email_id: Int, hours: Int) -> Hold {
  Hold { obstacle: Obstacle { clause_id: 1, behind: email_id, lifts_at: 99 }, from: 0, hours }
}

test "separate waits behind one campaign add up, and a tie goes to the first" {
  run = sample_run()
  var trip = copy run.trips[2]
  trip.holds = [hold_behind(0, 5), hold_behind(1, 5)]
  expect main_rival(run, trip) == :newsletter
  trip.holds.push(hold_behind(1, 1))
  expect main_rival(run, trip) == :flash_sale
}
