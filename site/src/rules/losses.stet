// The first question that the queue asks of a waiting email every hour: is it still wanted?
import ./calendar { Hour }
import ./clauses { Clause }
import ./customers { Customer, Email }
import ./promises { cancels, has_unsubscribed, is_wanted }
import ./trips { Loss }

// Why the email has to be dropped, if it has. What a customer does in an hour comes before that
// hour's sending.
pub fn find_loss(clauses: [Clause], customer: Customer, email: Email, now: Hour) -> Loss? {
  claim match result {
    none => is_wanted(clauses, customer, email, now)
    some(:unsubscribed) => has_unsubscribed(customer, now)
    some(:expired) => now >= email.expires
    some(:canceled(id, by)) => any clause in clauses {
      clause.id == id and clause.rule == :cancel(by) and cancels(clause, customer, email, now)
    }
  }

  if customer.unsubscribed_at is some(at) and at <= now { return :unsubscribed }
  if now >= email.expires { return :expired }
  for clause in clauses {
    if clause.rule is :cancel(by) and clause.applies(customer.segment, email.campaign) {
      if customer.events.any(event => event.activity == by and email.due <= event.at <= now) {
        return :canceled(clause.id, by)
      }
    }
  }

  none
}
