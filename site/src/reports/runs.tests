import ./sample { sample_run }

expect tally(sample_run().trips) == Tally { on_time: 1, late: 3, lost: 2 }

test "an email exactly a week after another is in the next week" {
  expect sample_run().busiest_week() == 3
}

test "an email an hour less than a week after another is in the same week" {
  sample = sample_run()
  run = Run(sample.clauses.filter(clause => clause.rule is not :quiet(_, _)), sample.customer)
  expect run.trips[5].fate == :sent(167) and run.busiest_week() == 4
}

test "a clause is credited with what it held or canceled, unless a stricter one hides it" {
  expect [1, 2, 3, 4].map(id => count_stopped_by(id, sample_run().trips)) == [4, 0, 1, 1]
}
