import ../month/people
import ../month/presets { Preset }
import ../rules/calendar { march }
import ../rules/sketches
import ../rules/trips { Hold, Obstacle }
import ./sample { sample_clauses, sample_run }

test "each late or expired email is charged to the campaign that it waited behind for longest" {
  expect find_cases(sample_clauses, [sample_run()])
      .map(case => (case.campaign, case.harm, case.rival))
    == [
      (:flash_sale, :delayed, some(:newsletter)),
      (:win_back, :delayed, some(:flash_sale)),
      (:price_drop, :expired, some(:newsletter)),
      (:growing_guide, :delayed, none),
    ]
}

fn hold_behind(email_id: Int, hours: Int) -> Hold {
  Hold { obstacle: Obstacle { clause_id: 1, behind: email_id, lifts_at: 99 }, from: 0, hours }
}

test "separate waits behind one campaign add up, and a tie goes to the first" {
  run = sample_run()
  var trip = copy run.trips[2]
  trip.holds = [hold_behind(0, 5), hold_behind(1, 5)]
  expect main_rival(run, trip) == :newsletter
  trip.holds.push(hold_behind(1, 1))
  expect main_rival(run, trip) == :flash_sale
}

// This asks what a team would ask: had there been no other marketing, would ours have done better?
fn compare_with_going_alone(clauses: [Clause], crowd: [Customer]) {
  played = runs.play_all(clauses, crowd)
  for case in find_cases(clauses, played) {
    trip = played[case.customer].trip(case.email_id) else panic("a case names an unknown email")
    alone = queue.play(clauses, Customer { ..crowd[case.customer], emails: [trip.email] })[0]
    if case.rival is none {
      expect alone.fate == trip.fate
    } else {
      expect alone.fate is :sent(at) and at < trip.ended_at()
    }
  }
}

test "an email has a rival just when it would have gone sooner alone" {
  set_time_limit(120s)
  for preset in Preset.all {
    compare_with_going_alone(preset.rulebook().clauses, people.everyone())
  }

  for seed in 0..1000 {
    sketch = sketches.crowded(seed)
    compare_with_going_alone(sketch.clauses(), [sketch.customer()])
  }
}

// And then: had the campaign that's named given way, would that have been enough?
fn compare_with_giving_way(clauses: [Clause], crowd: [Customer]) {
  played = runs.play_all(clauses, crowd)
  for case in find_cases(clauses, played) {
    customer = crowd[case.customer]
    trip = played[case.customer].trip(case.email_id) else panic("a case names an unknown email")
    in_the_way = Campaign.all.filter(campaign => {
      emails = customer.emails.filter(email => email.campaign != campaign or email == trip.email)
      queue.play(clauses, Customer { ..customer, emails }).any(
        other => other.email == trip.email and other.fate is :sent(at) and at < trip.ended_at()
      )
    })

    if case.rival is some(named) {
      expect in_the_way.has(named)
    } else {
      expect in_the_way.is_empty()
    }
  }
}

test "a campaign is named only if leaving it out would help, and one is whenever any would" {
  set_time_limit(120s)
  for preset in Preset.all {
    compare_with_giving_way(preset.rulebook().clauses, people.everyone()[..20])
  }

  for seed in 0..300 {
    sketch = sketches.crowded(seed)
    compare_with_giving_way(sketch.clauses(), [sketch.customer()])
  }
}

test "Maya's growing guide is put down to the campaign that she'd have to do without" {
  clauses = Preset.gentle.rulebook().clauses
  played = runs.play_all(clauses, people.everyone()[..1])
  guide = played[0].customer.emails.first_where(
    email => email.campaign == :growing_guide and email.due == march(6, 9)
  ) else panic("Maya has no such email")
  named = find_cases(clauses, played).first_where(case => case.email_id == guide.id)?.rival
  expect named == :newsletter
}
