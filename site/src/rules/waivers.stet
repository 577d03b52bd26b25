// What waiving a gap means for the people who rely on it. These follow from `play`'s claims.
part of queue

// The harm, as a customer would see it. If two emails are closer than a gap that covers them both,
// then the later one's offer had no more hours left than that gap's own number.
pub proof fn close_emails_were_running_out(clauses: [Clause], customer: Customer, gap: Clause) {
  require clauses.has(gap)

  spec month = play(clauses, customer)
  claim every i, earlier in month {
    every j, later in month {
      if gap.rule is :gap(hours)
          and gap.applies(customer.segment, earlier.email.campaign)
          and gap.applies(customer.segment, later.email.campaign)
          and earlier.fate is :sent(first)
          and later.fate is :sent(second)
          and (first, i) < (second, j)
          and second - first < hours {
        gap.waiver is some(last_hours) and 0 < later.email.expires - second <= last_hours
      }
    }
  }
}

// The harm, as a team would see it. No email is lost to a gap that has a waiver. If one expires,
// then in its last hour it was held by some other clause, or by a slot.
pub proof fn waived_gaps_lose_no_email(clauses: [Clause], customer: Customer) {
  spec month = play(clauses, customer)
  claim every trip in month {
    if trip.fate is :dropped(_, :expired) {
      gives_way(clauses, customer.segment, month, trip, trip.email.expires - 1)
        or any clause in clauses {
          clause.applies(customer.segment, trip.email.campaign)
            and (clause.rule is not :gap(_) or clause.waiver is none)
            and promises.forbids(clause, month, trip, trip.email.expires - 1)
        }
    }
  }
}

// A gap whose field is blank keeps any two of its emails apart. Whatever an email's offer has left,
// such a gap holds it, and can be blamed, for just as long as the gap's hours hold a send.
pub proof fn blank_field_changes_nothing(
  clauses: [Clause],
  customer: Customer,
  gap: Clause,
  hours: clauses.GapHours,
) {
  require clauses.has(gap) and gap.is_for(customer.segment)
  require gap.rule == :gap(hours) and gap.waiver is none

  spec month = play(clauses, customer)
  claim every i, one in month {
    every j, other in month {
      if i != j and one.fate is :sent(at) and gap.covers(one.email.campaign) {
        not is_sent_between(gap, other, at - hours + 1, at + hours - 1)
      }
    }
  }

  claim every trip in month {
    every hour: Int {
      promises.forbids(gap, month, trip, hour)
        == (promises.sent_ahead(gap, month, standing(trip), hour - hours + 1, hour) >= 1)
    }
  }

  claim every place, trip in month {
    every turn in trip.email.due..trip.ended_at() {
      every hour: Int {
        blame.is_in_the_way(gap, trip.email, blame.as_found(month, place, turn), hour)
          == (sent_between(gap, blame.as_found(month, place, turn), hour - hours + 1, hour) >= 1)
      }
    }
  }
}
