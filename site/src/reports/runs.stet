// A customer's month once it has been played, and the figures that sum it up.
import fields
import ../rules/calendar { Hour, week_hours }
import ../rules/clauses { Clause }
import ../rules/customers { Customer }
import ../rules/queue
import ../rules/trips { Trip }

// It keeps the clauses that it was played under, so whatever explains or replays it has the right
// ones.
pub type Run {
  pub readonly clauses: List<Clause>,
  pub readonly customer: Customer,
  pub readonly trips: List<Trip>,
}
  claim @trips == queue.play(@clauses, @customer)

pub fn Run.new(clauses: [Clause], customer: Customer) -> Run {
  Run { clauses, customer, trips: queue.play(clauses, customer) }
}

pub fn play_all(clauses: [Clause], crowd: [Customer]) -> List<Run> {
  claim result.size == crowd.size
  claim every i, run in result { run.customer == crowd[i] and run.clauses == clauses }

  crowd.map(customer => Run(clauses, customer))
}

pub fn Run.clause(self, id: Int) -> Clause? { @clauses.first_where(clause => clause.id == id) }

pub fn Run.trip(self, email_id: Int) -> Trip? {
  @trips.first_where(trip => trip.email.id == email_id)
}

// The most marketing that the customer got in any seven days.
pub fn Run.busiest_week(self) -> Int {
  hours = @trips.filter_map(trip => trip.sent_at())
  hours.map(start => hours.count(hour => start <= hour < start + week_hours)).max() else 0
}

// The hours in which the customer does something, or an email joins or leaves their queue, in
// order.
pub fn Run.moments(self) -> List<Hour> {
  var hours = @customer.events.map(event => event.at)
  if @customer.unsubscribed_at is some(at) { hours.push(at) }
  for trip in @trips { hours.extend([trip.email.due, trip.ended_at()]) }
  hours.sorted()
}

pub table Outcome | label: Str {
  on_time         | "On time"
  late            | "Late"
  lost            | "Never sent"
}

pub fn outcome(trip: Trip) -> Outcome {
  :sent(at) = trip.fate else return :lost
  if at == trip.email.due { :on_time } else { :late }
}

pub data Tally { on_time: Int, late: Int, lost: Int }
pub Tally is fields.Fields

pub fn Tally.wanted(self) -> Int { @on_time + @late + @lost }

pub fn Tally.count(self, kind: Outcome) -> Int {
  match kind {
    :on_time => @on_time
    :late => @late
    :lost => @lost
  }
}

pub fn tally(trips: [Trip]) -> Tally {
  // Every email is counted, and only once.
  claim result.on_time + result.late + result.lost == trips.size
  claim result.on_time == trips.count(trip => trip.fate == :sent(trip.email.due))
  claim result.lost == trips.count(trip => trip.fate is not :sent(_))

  var counts = Tally { on_time: 0, late: 0, lost: 0 }
  for trip in trips {
    match outcome(trip) {
      :on_time => counts.on_time += 1
      :late => counts.late += 1
      :lost => counts.lost += 1
    }
  }

  counts
}

// How many emails a clause held or canceled. An hour's wait counts for the clause with the longest
// hold, so a clause that a stricter one makes pointless gets none.
pub fn count_stopped_by(clause_id: Int, trips: [Trip]) -> Int {
  trips.count(trip => {
    is_canceled = trip.fate is :dropped(_, :canceled(id, _)) and id == clause_id
    is_canceled or trip.holds.any(hold => hold.obstacle.clause_id() == clause_id)
  })
}
