// What a customer has received. Receipts go straight here, and never meet a clause or the queue.
import ./calendar { Hour }
import ./clauses { Clause }
import ./customers { Customer, Email }
import ./queue
import ./trips { Trip }

pub type Content = receipt | marketing(Email)
pub data Message { at: Hour, content: Content }

spec fn is_ahead(line: [Trip], first: Email, second: Email) -> Bool {
  any j in 0..line.size {
    any i in 0..j { line[i].email == first and line[j].email == second }
  }
}

// The inbox as it stands in the hour `now`, newest first.
pub fn messages(customer: Customer, trips: [Trip], now: Hour) -> List<Message> {
  // Each purchase has its receipt in that same hour, even after unsubscribing.
  claim every event in customer.events {
    if event.activity == :purchase and event.at <= now {
      result.has(Message { at: event.at, content: :receipt })
    }
  }

  // The marketing is exactly what the queue has sent by now.
  claim every trip in trips {
    if trip.fate is :sent(at) and at <= now {
      result.has(Message { at, content: :marketing(trip.email) })
    }
  }

  claim every message in result {
    message.at <= now
      and if message.content is :marketing(email) {
        any trip in trips { trip.email == email and trip.fate == :sent(message.at) }
      }
  }

  // Nothing arrives twice.
  spec purchases = customer.events.count(event => event.activity == :purchase and event.at <= now)
  claim result.count(message => message.content == :receipt) == purchases
  claim result.size == purchases + trips.count(trip => trip.fate is :sent(at) and at <= now)

  claim every i in 1..result.size { result[i - 1].at >= result[i].at }

  // Within an hour, all that's above a marketing email is marketing from further down the line.
  claim every j in 0..result.size {
    every i in 0..j {
      if result[i].at == result[j].at and result[j].content is :marketing(below) {
        result[i].content is :marketing(above) and is_ahead(trips, below, above)
      }
    }
  }

  var arrived = List<Message>()
  for event in customer.events {
    if event.activity == :purchase and event.at <= now {
      arrived.push(Message { at: event.at, content: :receipt })
    }
  }

  for trip in trips {
    if trip.fate is :sent(at) and at <= now {
      arrived.push(Message { at, content: :marketing(trip.email) })
    }
  }

  arrived.sort_by(message => -message.at)
  arrived
}

// The harms, as the customer would see them. No rulebook can put marketing in an inbox after
// its owner has unsubscribed, or deliver an offer that's already over.
pub proof fn no_unwanted_marketing(clauses: [Clause], customer: Customer, now: Hour) {
  claim every message in messages(customer, queue.play(clauses, customer), now) {
    if message.content is :marketing(email) {
      message.at < email.expires and if customer.unsubscribed_at is some(left) { message.at < left }
    }
  }
}
