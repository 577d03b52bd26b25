// What the queue promises about saved slots. Like promises.stet, this is kept apart from the code
// that it judges, and tries every hour and every week in turn.
import ./clauses { Clause, rank }
import ./customers { Customer, Email, Segment }
import ./promises { is_quiet, is_wanted }
import ./trips { Slot }

// The email is on the shop's calendar, and the priority that ranks it is ticked.
pub spec fn is_saved_for(clauses: [Clause], segment: Segment, email: Email) -> Bool {
  priority = clauses.get(rank(clauses, segment, email.campaign)) else return false
  priority.saves_slots and email.campaign is not :cart_reminder | :price_drop | :review_request
}

// Quiet hours or a cap of 0 would hold the email in this hour.
pub spec fn is_barred(clauses: [Clause], segment: Segment, email: Email, hour: Int) -> Bool {
  any clause in clauses {
    clause.applies(segment, email.campaign) and (clause.rule == :cap(0) or is_quiet(clause, hour))
  }
}

pub spec fn is_slot_of(found: Slot?, clauses: [Clause], customer: Customer, email: Email) -> Bool {
  if not is_saved_for(clauses, customer.segment, email) { return found is none }
  slot = found else return every hour in email.due..email.expires {
    is_barred(clauses, customer.segment, email, hour)
  }

  clauses.get(rank(clauses, customer.segment, email.campaign))?.id == slot.clause_id
    and email.due <= slot.ends <= slot.at < email.expires
    and not is_barred(clauses, customer.segment, email, slot.at)
    and (every hour in email.due..slot.at { is_barred(clauses, customer.segment, email, hour) })
    and (every hour in email.due..slot.ends { is_wanted(clauses, customer, email, hour) })
    and (slot.ends == slot.at or not is_wanted(clauses, customer, email, slot.ends))
}
