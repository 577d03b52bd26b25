import ./sample { sample_run }

test "a campaign's losses are split by their cause, and a dropped email has no delay" {
  campaigns: List<Campaign> = [:win_back, :price_drop, :cart_reminder]
  scores = campaigns.map(campaign => score_campaign(campaign, sample_run().trips))
  expect scores.map(it => (it.longest_delay, it.expired, it.canceled))
    == [(18, 0, 0), (0, 1, 0), (0, 0, 1)]
}
