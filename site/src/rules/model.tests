// Compares the queue with a slow model of it. The model tries a send, and then asks whether the
// whole inbox is still lawful, where the queue looks back from the present hour. It calls none of
// the queue's helpers, so that a slip in one of those can't be in both.
import ../month/people
import ../month/presets { Preset }
import ./campaigns { Campaign }
import ./clauses { Clause }
import ./customers { Customer, Email }
import ./queue
import ./sketches { Sketch }
import ./trips { Fate, Loss }

data Delivery { at: Int, email: Email }
data Story { email: Email, fate: Fate = :waiting }

fn is_about(clause: Clause, campaign: Campaign) -> Bool {
  clause.senders.is_empty()
    or clause.senders.has(:campaign(campaign))
    or clause.senders.has(:team(campaign.team))
}

fn is_lawful(clause: Clause, inbox: [Delivery]) -> Bool {
  hours = inbox.filter(sent => is_about(clause, sent.email.campaign)).map(sent => sent.at)
  for i, hour in hours {
    is_broken = match clause.rule {
      :gap(least) => i > 0 and hour - hours[i - 1] < least
      :cap(most) => i >= most and hour - hours[i - most] < 168
      :quiet(from, until) if from <= until => from <= hour % 24 < until
      :quiet(from, until) => hour % 24 >= from or hour % 24 < until
      else => false
    }

    if is_broken { return false }
  }

  true
}

// If there are several reasons in one hour, the first of these is the one that's given.
fn reasons_to_drop(clauses: [Clause], customer: Customer, email: Email, now: Int) -> List<Loss> {
  var reasons = List<Loss>()
  if now >= (customer.unsubscribed_at else 999) { reasons.push(:unsubscribed) }
  if now == email.expires { reasons.push(:expired) }
  for clause in clauses {
    for event in customer.events {
      if event.at == now
          and clause.rule == :cancel(event.activity)
          and is_about(clause, email.campaign) {
        reasons.push(:canceled(clause.id, event.activity))
      }
    }
  }

  reasons
}

fn model(all_clauses: [Clause], customer: Customer) -> List<Story> {
  clauses = all_clauses.filter(
    clause => clause.is_on and (clause.audience else customer.segment) == customer.segment
  )
  priorities = clauses.filter(clause => clause.rule == :priority)
  line = customer.emails.sorted_by(
    email => (
      priorities.find_where(clause => is_about(clause, email.campaign)) else 999,
      email.due,
      email.id,
    )
  )
  var stories = line.map(email => Story { email })
  var inbox = List<Delivery>()
  for now in 0..=744 {
    for edit story in stories {
      if now < story.email.due or story.fate != :waiting { continue }
      if reasons_to_drop(clauses, customer, story.email, now).first() is some(reason) {
        story.fate = :dropped(now, reason)
        continue
      }

      inbox.push(Delivery { at: now, email: story.email })
      if clauses.all(clause => is_lawful(clause, inbox)) {
        story.fate = :sent(now)
      } else {
        _ = inbox.pop()
      }
    }
  }

  stories
}

fn played(clauses: [Clause], customer: Customer) -> List<Story> {
  queue.play(clauses, customer).map(trip => Story { email: trip.email, fate: trip.fate })
}

test "in a generated month, each email's story is the model's" (sketch: Sketch) {
  expect played(sketch.clauses(), sketch.customer()) == model(sketch.clauses(), sketch.customer())
}

// A generated month is often too sparse for three things to meet in one hour.
test "in five hundred crowded months, each email's story is the model's" {
  set_time_limit(120s)
  for seed in 0..500 {
    sketch = sketches.crowded(seed)
    expect played(sketch.clauses(), sketch.customer()) == model(sketch.clauses(), sketch.customer())
  }
}

test "in the page's own month, each email's story is the model's" {
  set_time_limit(120s)
  for preset in Preset.all {
    book = preset.rulebook()
    for customer in people.everyone() {
      expect played(book.clauses, customer) == model(book.clauses, customer)
    }
  }
}
