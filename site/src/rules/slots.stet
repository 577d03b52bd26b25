// Finds the slots that priorities save for their calendar emails.
import ./calendar { Hour }
import ./checks { find_loss, find_obstacle }
import ./clauses { Clause, rank }
import ./customers { Customer, Email, Segment }
import ./room { is_barred, is_slot_of }
import ./trips { Slot }

pub fn find_slot(clauses: [Clause], customer: Customer, email: Email) -> Slot? {
  claim is_slot_of(result, clauses, customer, email)

  priority = try clauses.get(rank(clauses, customer.segment, email.campaign))
  if not (priority.saves_slots and email.campaign.is_on_calendar()) { return none }
  at = try first_open_hour(clauses, customer.segment, email)
  var ends = email.due
  while ends < at and find_loss(clauses, customer, email, ends) is none { ends += 1 }
  Slot { clause_id: priority.id, at, ends }
}

// With nothing sent, only quiet hours and a cap of 0 can hold an email.
fn first_open_hour(clauses: [Clause], segment: Segment, email: Email) -> Hour? {
  claim if result is some(at) {
    email.due <= at < email.expires and not is_barred(clauses, segment, email, at)
  }

  claim every hour in email.due..(result else email.expires) {
    is_barred(clauses, segment, email, hour)
  }

  var at: Int = email.due
  while at < email.expires {
    obstacle = find_obstacle(clauses, segment, email.campaign, [], at) else return at
    at = try obstacle.lifts_at
  }

  none
}
