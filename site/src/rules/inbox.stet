// What a customer has received. Receipts go straight here, and never meet a clause or the queue.
import ./calendar { Hour }
import ./clauses { Clause, rank }
import ./customers { Customer, Email }
import ./queue
import ./trips { Trip }

pub type Content = receipt | marketing(Email)
pub data Message { at: Hour, content: Content }

// Of two messages in one hour, this says that `first` can come before `second`. Receipts come
// before the sending, which goes down the line.
spec fn can_arrive_before(first: Message, second: Message, line: [Trip]) -> Bool {
  :marketing(ahead) = first.content else return true
  second.content is :marketing(behind) and any j in 0..line.size {
    line[j].email == behind and any i in 0..j { line[i].email == ahead }
  }
}

// The inbox as it stands in the hour `now`, newest first. The trips are in the order of the line.
pub fn messages(customer: Customer, trips: [Trip], now: Hour) -> List<Message> {
  // Each purchase has its receipt in that same hour, even after unsubscribing.
  claim every event in customer.events {
    if event.activity == :purchase and event.at <= now {
      result.has(Message { at: event.at, content: :receipt })
    }
  }

  // The marketing is exactly what the queue has sent by now.
  claim every trip in trips {
    if trip.fate is :sent(at) and at <= now {
      result.has(Message { at, content: :marketing(trip.email) })
    }
  }

  claim every message in result {
    message.at <= now
      and if message.content is :marketing(email) {
        any trip in trips { trip.email == email and trip.fate == :sent(message.at) }
      }
  }

  // Nothing arrives twice.
  spec purchases = customer.events.count(event => event.activity == :purchase and event.at <= now)
  claim result.count(message => message.content == :receipt) == purchases
  claim result.size == purchases + trips.count(trip => trip.fate is :sent(at) and at <= now)

  claim every i in 1..result.size { result[i - 1].at >= result[i].at }
  claim every j in 0..result.size {
    every i in 0..j {
      result[i].at != result[j].at or can_arrive_before(result[j], result[i], trips)
    }
  }

  var arrived = List<Message>()
  for event in customer.events {
    invariant every message in arrived { message.content == :receipt }

    if event.activity == :purchase and event.at <= now {
      arrived.push(Message { at: event.at, content: :receipt })
    }
  }

  for trip in trips {
    if trip.fate is :sent(at) and at <= now {
      arrived.push(Message { at, content: :marketing(trip.email) })
    }
  }

  // The sort is stable, so within an hour these stay in the order that they came.
  arrived.sort_by(message => message.at)
  prove every j in 0..arrived.size {
    every i in 0..j {
      arrived[i].at != arrived[j].at or can_arrive_before(arrived[i], arrived[j], trips)
    }
  }

  arrived.reversed()
}

// The harms, as the customer would see them. No rulebook can put marketing in an inbox after
// its owner has unsubscribed, or deliver an offer that's already over.
pub proof fn no_unwanted_marketing(clauses: [Clause], customer: Customer, now: Hour) {
  claim every message in messages(customer, queue.play(clauses, customer), now) {
    if message.content is :marketing(email) {
      message.at < email.expires and if customer.unsubscribed_at is some(left) { message.at < left }
    }
  }
}

// Of two emails that went in one hour, the inbox has the one that stood further back on top.
pub proof fn later_is_on_top(clauses: [Clause], customer: Customer, now: Hour) {
  spec line = queue.play(clauses, customer)
  spec inbox = messages(customer, line, now)
  claim every j in 0..inbox.size {
    every i in 0..j {
      if inbox[i].at == inbox[j].at and inbox[j].content is :marketing(below) {
        inbox[i].content is :marketing(above)
          and (rank(clauses, customer.segment, below.campaign), below.due, below.id)
            < (rank(clauses, customer.segment, above.campaign), above.due, above.id)
      }
    }
  }
}
