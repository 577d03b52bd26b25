// The queue's promises leave it no choice: what had gone before an email's turn settles whether it
// goes.
part of queue

// If some of the sends that went before this email's turn fill a window, it has no room for it.
proof fn blocked_email_stays(
  clauses: [Clause],
  customer: Customer,
  month: [Trip],
  place: Int,
  seen: [Trip],
  hour: Hour,
) {
  require is_month(clauses, customer, month) and 0 <= place < month.size and has_own_ids(seen)
  require every other in seen {
    if other.fate is :sent(_) {
      any twin in month {
        twin.email == other.email
          and twin.fate == other.fate
          and went_first(twin, standing(month[place]), hour)
      }
    }
  }

  require month[place].fate == :sent(hour)
  claim not is_blocked(clauses, customer.segment, month[place].email, seen, hour)

  windows_are_within_limits(clauses, customer.segment, month, hour)
  prove every clause in clauses {
    if clause.applies(customer.segment, month[place].email.campaign) {
      not blame.is_in_the_way(clause, month[place].email, seen, hour)
    }
  } by {
    // A gap needs no counting, since it's either waived or broken by any one of those sends.
    if clause.rule is :cap(_) {
      spec first = hour - 167
      spec others = month.with_item_at(place, Trip { ..month[place], fate: :waiting })
      sends_are_counted(clause, seen, others, first, hour)

      // This email would be one too many.
      prove sent_between(clause, month, first, hour)
        == sent_between(clause, others, first, hour) + 1
    }
  }
}

proof fn sends_are_counted(clause: Clause, seen: [Trip], month: [Trip], first: Int, last: Int) {
  require has_own_ids(seen)
  require every other in seen {
    if other.fate is :sent(at) { has_send(month, other.email, at) }
  }

  claim sent_between(clause, seen, first, last) <= sent_between(clause, month, first, last)

  counts_no_more(
    seen,
    month,
    trip => is_sent_between(clause, trip, first, last),
    trip => is_sent_between(clause, trip, first, last),
  )
}

// And if all that went first leaves room, an email that's still wanted goes.
proof fn unblocked_email_goes(
  clauses: [Clause],
  customer: Customer,
  month: [Trip],
  place: Int,
  seen: [Trip],
  hour: Hour,
) {
  require is_month(clauses, customer, month) and 0 <= place < month.size
  require every other in month {
    if other.fate is :sent(at) and went_first(other, standing(month[place]), hour) {
      has_send(seen, other.email, at)
    }
  }

  require month[place].email.due <= hour and is_wanted(clauses, customer, month[place].email, hour)
  require not is_blocked(clauses, customer.segment, month[place].email, seen, hour)
  require not gives_way(clauses, customer.segment, month, month[place], hour)
  claim month[place].fate is :sent(at) and at <= hour

  spec spot = standing(month[place])
  prove every clause in clauses {
    if promises.forbids(clause, month, month[place], hour) {
      blame.is_in_the_way(clause, month[place].email, seen, hour)
    }
  } by {
    spec first = if clause.rule is :gap(hours) { hour - hours + 1 } else { hour - 167 }
    counts_no_more(
      month,
      seen,
      trip => is_sent_ahead(clause, trip, spot, first, hour),
      trip => is_sent_between(clause, trip, first, hour),
    )
  }
}
