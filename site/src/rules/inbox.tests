import ./clauses { Clause }
import ./customers { Event }
import ./queue

const news = Email { id: 0, campaign: :newsletter, subject: "News", due: 3, expires: 50 }

test "a receipt arrives at night, over a cap of nothing, and after unsubscribing" {
  events = [Event { activity: :purchase, at: 2 }, Event { activity: :visit, at: 1 }]
  customer = Customer { name: "Ann", segment: :vip, emails: [news], events, unsubscribed_at: 0 }
  trips =
    queue.play([Clause { id: 1, rule: :cap(0) }, Clause { id: 2, rule: :quiet(0, 23) }], customer)
  expect messages(customer, trips, 1).is_empty()
  expect messages(customer, trips, each(2, 744)) == [Message { at: 2, content: :receipt }]
}

test "a receipt uses up neither a cap nor a gap, and the newest message comes first" {
  events = [Event { activity: :purchase, at: 2 }]
  customer = Customer { name: "Ann", segment: :vip, emails: [news], events }
  trips = queue.play([Clause { id: 1, rule: :cap(1) }, Clause { id: 2, rule: :gap(24) }], customer)
  expect messages(customer, trips, 3)
    == [Message { at: 3, content: :marketing(news) }, Message { at: 2, content: :receipt }]
}
