// Compares the queue with a slow model of it. The model tries a send, and then asks whether the
// whole inbox is still lawful, where the queue looks back from the present hour.
import ./campaigns { Campaign }
import ./clauses { Clause, Kind, Rule, Sender }
import ./customers { Activity, Customer, Email, Event }
import ./queue

// These are few and small, so that emails, events and clauses often meet at their edges.
type Small = Int where 0 <= it <= 4

const rivals: List<Campaign> = [
  :flash_sale, :weekly_deals, :cart_reminder, :newsletter, :newsletter,
]

const scopes: List<List<Sender>> = [
  [],
  [],
  [:team(:promotions)],
  [:campaign(:newsletter)],
  [:campaign(:flash_sale), :team(:lifecycle)],
]

fn clause_from(id: Int, kind: Kind, size: Small, scope: Small) -> Clause {
  rule: Rule = match kind {
    :priority => :priority
    :gap => :gap(6 + size * 6)
    :cap => :cap(size)
    :quiet => :quiet(size * 5, 12)
    :cancel => :cancel(Activity.all[size % 3])
  }

  Clause { id, rule, senders: scopes[scope] }
}

fn is_lawful(clause: Clause, inbox: [(Int, Email)]) -> Bool {
  hours = inbox.filter(sent => clause.covers(sent.1.campaign)).map(sent => sent.0)
  for i, hour in hours {
    is_broken = match clause.rule {
      :gap(least) => i > 0 and hour - hours[i - 1] < least
      :cap(most) => i >= most and hour - hours[i - most] < 168
      :quiet(from, until) if from <= until => from <= hour % 24 < until
      :quiet(from, until) => hour % 24 >= from or hour % 24 < until
      else => false
    }

    if is_broken { return false }
  }

  true
}

fn is_wanted(clauses: [Clause], customer: Customer, email: Email, now: Int) -> Bool {
  since_due = customer.events.filter(event => email.due <= event.at <= now)
  is_canceled = clauses.any(
    clause => clause.covers(email.campaign)
      and since_due.any(event => clause.rule == :cancel(event.activity))
  )
  email.due <= now < min(email.expires, customer.unsubscribed_at else 744) and not is_canceled
}

fn model_inbox(clauses: [Clause], customer: Customer) -> List<(Int, Email)> {
  priorities = clauses.filter(clause => clause.rule == :priority)
  line = customer.emails.sorted_by(
    email => (
      priorities.find_where(clause => clause.covers(email.campaign)) else 999,
      email.due,
      email.id,
    )
  )
  var inbox = List<(Int, Email)>()
  for now in 0..250 {
    for email in line {
      if not is_wanted(clauses, customer, email, now) or inbox.any(sent => sent.1 == email) {
        continue
      }

      inbox.push((now, email))
      if not clauses.all(clause => is_lawful(clause, inbox)) { _ = inbox.pop() }
    }
  }

  inbox
}

test "the queue sends what the model does, at the same hours" (
  rules: List<(Kind, Small, Small)>,
  emails: List<(Small, Small, Small)>,
  events: List<(Activity, Small)>,
  leaves: Small?,
) {
  clauses = List.filled_by(rules.size, id => clause_from(id, rules[id].0, rules[id].1, rules[id].2))
  var customer = Customer { name: "Ann", segment: :regular }
  customer.events = events.map(((activity, at)) => Event { activity, at: at * 6 })
  if leaves is some(at) { customer.unsubscribed_at = 12 + at * 42 }
  for id, (rival, start, life) in emails {
    due = start * 6
    customer.emails.push(Email {
      id,
      campaign: rivals[rival],
      subject: "",
      due,
      expires: due + 6 + life * life * 12,
    })
  }

  sent = queue.play(clauses, customer).filter_map(trip => (trip.email.id, Int(try trip.sent_at())))
  expect sent.sorted()
    == model_inbox(clauses, customer).map(((at, email)) => (email.id, at)).sorted()
}
