import ./schedule

test "there are a hundred customers with different names, and they're the same every time" {
  expect Set.of(everyone().map(customer => customer.name)).size == 100
  expect everyone() == everyone()
}

test "all five teams want Maya in the same hour on Friday" {
  wanted = everyone()[0].emails.filter(email => email.due == schedule.busy_friday)
  expect wanted.size == 5 and Set.of(wanted.map(email => email.campaign.team)).size == 5
}

test "a deed sets off its email, unless the offer would run into April" {
  deeds: List<(Hour, Deed)> = [
    (10, :leaves_cart("fern")), (20, :buys("fern")), (march(30, 9), :browses("fern")),
  ]
  scheduled = customer_who("Ann", :lapsed, []).emails.size
  set_off = customer_who("Ann", :lapsed, deeds).emails[scheduled..]
    .map(it => (it.campaign, it.due, it.expires))
  expect scheduled == 12
  expect set_off == [(:cart_reminder, 11, 59), (:review_request, 92, 188)]
}

test "someone who unsubscribes twice has left from the first time" {
  deeds: List<(Hour, Deed)> = [(10, :unsubscribes), (500, :unsubscribes)]
  expect customer_who("Ann", :regular, each(deeds, deeds.reversed())).unsubscribed_at == 10
}
