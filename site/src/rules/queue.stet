// Plays the month through one customer's queue, an hour at a time.
import ./calendar { Hour, month_hours }
import ./checks { find_loss, find_obstacle }
import ./clauses { Clause, rank }
import ./customers { Customer }
import ./trips { Trip }

// Returns what became of each of the customer's emails, in the order that they stood in line.
pub fn play(clauses: [Clause], customer: Customer) -> List<Trip> {
  var trips = line_up(clauses, customer)
  for now in 0..=month_hours { play_hour(clauses, customer, edit trips, now) }
  trips
}

// Among emails of the same rank, the one that has waited longest goes first.
fn line_up(clauses: [Clause], customer: Customer) -> List<Trip> {
  var trips = customer.emails.map(email => Trip {
    email,
    rank: rank(clauses, customer.segment, email.campaign),
  })

  trips.sort_by(trip => (trip.rank, trip.email.due))
  trips
}

fn play_hour(clauses: [Clause], customer: Customer, edit trips: List<Trip>, now: Hour) {
  for place in 0..trips.size {
    if trips[place].email.due <= now and trips[place].fate is :waiting {
      take_turn(clauses, customer, edit trips, place, now)
    }
  }
}

// Nothing is remembered from earlier turns, so a delayed email passes every check again.
fn take_turn(
  clauses: [Clause],
  customer: Customer,
  edit trips: List<Trip>,
  place: Size,
  now: Hour,
) {
  (segment, campaign) = (customer.segment, trips[place].email.campaign)
  if find_loss(clauses, customer, trips[place].email, now) is some(loss) {
    trips[place].fate = :dropped(now, loss)
  } else if find_obstacle(clauses, segment, campaign, trips, now) is some(obstacle) {
    trips[place].wait_an_hour(obstacle, now)
  } else {
    trips[place].fate = :sent(now)
  }
}
