import ../month/people
import ../month/presets { Preset }
import ../rules/calendar { march }
import ../rules/clauses { Clause }
import ../rules/model { model }
import ../rules/sketches
import ./letters { look_up }
import ./sample { sample_run }

// The win-back would have gone at 10 without the flash sale, and at 11 without the newsletter. The
// price drop is fourth in line, and only two emails can go before it expires.
test "each late or expired email is charged to the campaign without which it would go soonest" {
  expect find_cases([sample_run()]).map(case => (case.campaign, case.harm, case.rival)) == [
    (:flash_sale, :delayed, :one(:newsletter)),
    (:win_back, :delayed, :one(:flash_sale)),
    (:price_drop, :expired, :several),
    (:growing_guide, :delayed, :nobody),
  ]
}

// This asks what a team would ask: had there been no other marketing, would ours have done better?
fn compare_with_going_alone(clauses: [Clause], crowd: [Customer]) {
  played = runs.play_all(clauses, crowd)
  for case in find_cases(played) {
    trip = played[case.customer].trip(case.email_id) else panic("a case names an unknown email")
    alone = queue.play(clauses, Customer { ..crowd[case.customer], emails: [trip.email] })[0]
    if case.rival is :nobody {
      expect alone.fate == trip.fate
    } else {
      expect alone.fate is :sent(at) and at < trip.ended_at()
    }
  }
}

test "an email has a rival just when it would have gone sooner alone" {
  set_time_limit(120s)
  for preset in Preset.all {
    compare_with_going_alone(preset.rulebook().clauses, people.everyone())
  }

  for seed in 0..1000 {
    for sketch in [sketches.crowded(seed), sketches.crowded(seed, saves_slots: true)] {
      compare_with_going_alone(sketch.clauses(), [sketch.customer()])
    }
  }
}

// And then: had the campaign that's named given way, would that have been enough?
fn compare_with_giving_way(clauses: [Clause], crowd: [Customer]) {
  played = runs.play_all(clauses, crowd)
  for case in find_cases(played) {
    customer = crowd[case.customer]
    trip = played[case.customer].trip(case.email_id) else panic("a case names an unknown email")
    in_the_way = Campaign.all.filter(campaign => {
      emails = customer.emails.filter(email => email.campaign != campaign or email == trip.email)
      queue.play(clauses, Customer { ..customer, emails }).any(
        other => other.email == trip.email and other.fate is :sent(at) and at < trip.ended_at()
      )
    })

    if case.rival is :one(named) {
      expect in_the_way.has(named)
    } else {
      expect in_the_way.is_empty()
    }
  }
}

test "a campaign is named only if leaving it out would help, and one is whenever any would" {
  set_time_limit(120s)
  for preset in Preset.all {
    compare_with_giving_way(preset.rulebook().clauses, people.everyone()[..20])
  }

  for seed in 0..300 {
    for sketch in [sketches.crowded(seed), sketches.crowded(seed, saves_slots: true)] {
      compare_with_giving_way(sketch.clauses(), [sketch.customer()])
    }
  }
}

fn compare_columns(sketch: sketches.Sketch) {
  (clauses, customer) = (sketch.clauses(), sketch.customer())
  losers = model(clauses, customer).filter(story => story.is_late() or story.has_expired())
  expect find_cases([Run(clauses, customer)]).map(case => (case.email_id, case.rival))
    == losers.map(story => (story.email.id, story.rival(clauses, customer)))
}

test "each email's column is the model's, in crowded months where ties are common" {
  set_time_limit(480s)
  saves_slots = each(false, true)
  (waives_gaps, months) = each((false, 300), (true, 100))
  for seed in 0..months {
    compare_columns(sketches.crowded(seed, saves_slots: saves_slots, waives_gaps: waives_gaps))
  }
}

fn column_of(preset: Preset, name: Str, campaign: Campaign, due: Hour) -> Rival? {
  (run, trip) = look_up(preset.rulebook().clauses, name, campaign, due)
  find_cases([run]).first_where(case => case.email_id == trip.email.id)?.rival
}

test "Maya's growing guide is put down to the campaign that she'd have to do without" {
  expect column_of(:gentle, "Maya Okafor", :growing_guide, march(6, 9)) == some(:one(:newsletter))
}

test "an email may be crowded out by one campaign, by several, by its own or by none" {
  expect column_of(:house, "Maya Okafor", :flash_sale, march(12, 9)) == some(:one(:cart_reminder))
  expect column_of(:house, "Maya Okafor", :flash_sale, march(22, 9)) == some(:several)
  expect column_of(:house, "Gwen Ivanov", :review_request, march(21, 8))
    == some(:one(:review_request))
  expect column_of(:house, "Leo Marchetti", :review_request, march(5, 1)) == some(:nobody)
}

test "the soonest hour decides, then the longest wait, and then the leftmost column" {
  expect column_of(:house, "Leo Marchetti", :new_arrivals, march(12, 9)) == some(:one(:newsletter))
  expect column_of(:house, "Maya Okafor", :flash_sale, march(31, 9)) == some(:one(:growing_guide))
  expect column_of(:house, "Hugo Huang", :flash_sale, march(22, 9)) == some(:one(:newsletter))
}
