fn covered(take senders: List<Sender>) -> List<Campaign> {
  clause = Clause { id: 1, rule: :cap(3), senders }
  Campaign.all.filter(campaign => clause.covers(campaign))
}

test "a clause covers the teams and campaigns that it names, or else all of them" {
  expect covered([]).size == 10
  expect covered([:team(:editorial)]) == [:newsletter, :growing_guide]
  expect covered([:campaign(:win_back), :team(:loyalty)])
    == [:win_back, :bonus_points, :review_request]
}

test "a clause is for its audience, and for nobody while it's off" {
  clause = Clause { id: 1, rule: :cap(3) }
  expect Segment.all.all(segment => clause.is_for(segment))
  expect Segment.all.filter(segment => Clause { ..clause, audience: :vip }.is_for(segment))
    == [:vip]
  expect not Segment.all.any(segment => Clause { ..clause, is_on: false }.is_for(segment))
}

test "the first priority that applies gives the rank" {
  clauses = [
    Clause { id: 1, rule: :gap(24) },
    Clause { id: 2, rule: :priority, senders: [:campaign(:newsletter)], audience: :vip },
    Clause { id: 3, rule: :priority, senders: [:team(:promotions)], is_on: false },
    Clause { id: 4, rule: :priority, senders: [:team(:editorial)] },
  ]
  expect rank(clauses, :vip, :newsletter) == 1
  expect rank(clauses, :regular, :newsletter) == 3
  expect rank(clauses, :regular, :flash_sale) == 4
}

test "a priority is outranked only if it's outranked for every kind of customer" {
  for_vips = Clause { id: 1, rule: :priority, senders: [:team(:editorial)], audience: :vip }
  for_all = Clause { id: 2, rule: :priority, senders: [:team(:editorial)] }
  expect not is_outranked([for_vips, for_all], 1)
  expect is_outranked([for_all, for_vips], 1)
}
