// What saved slots mean for the people who rely on them. Each of these follows from `play`'s
// claims.
part of queue

// A slot stands until its hour comes or its email is dropped, and its email never goes before it.
pub proof fn slots_end_on_time(clauses: [Clause], customer: Customer) {
  claim every trip in play(clauses, customer) {
    if trip.slot is some(slot) {
      slot.ends == min(slot.at, trip.ended_at()) and if trip.fate is :sent(at) { slot.at <= at }
    }
  }
}

// The month as it would be if this rank's emails went in their slots, and nothing else was sent.
pub spec fn as_slotted(month: [Trip], top: Int) -> [Trip] {
  month.map(trip => Trip {
    email: trip.email,
    rank: trip.rank,
    fate: if trip.rank == top and trip.slot is some(slot) { :sent(slot.at) } else { :waiting },
  })
}

// No email takes a slot that's saved for one of higher rank. So if every email of the top rank has
// a slot, and those keep the gaps and caps among themselves, only the customer can stop one.
pub proof fn top_rank_goes_in_its_slots(clauses: [Clause], customer: Customer, top: Int) {
  spec month = play(clauses, customer)

  require every trip in month {
    trip.rank > top or trip.rank == top and trip.slot is not none
  }

  require keeps_gaps(clauses, customer.segment, as_slotted(month, top))
  require keeps_caps(clauses, customer.segment, as_slotted(month, top))

  claim every trip in month {
    if trip.rank == top and trip.slot is some(slot) {
      trip.fate == :sent(slot.at)
        or trip.fate is :dropped(at, :unsubscribed | :canceled(_, _)) and at <= slot.at
    }
  }

  // An email that's still waiting at its slot's hour has had a standing slot all month.
  slots_end_on_time(clauses, customer)
  slots_are_met(clauses, customer, month, top, month_hours + 1)
}

// With no box ticked, nothing has a slot, and only a gap, a cap or quiet hours can hold an email.
pub proof fn unticked_boxes_change_nothing(clauses: [Clause], customer: Customer) {
  require every clause in clauses { not clause.saves_slots }

  spec month = play(clauses, customer)
  claim every trip in month { trip.slot is none }
  claim every trip in month {
    every hour in trip.email.due..trip.ended_at() {
      had_to_wait(clauses, customer.segment, month, trip, hour)
    }
  }

  claim every place, trip in month {
    every hold in trip.holds {
      every hour in hold.from..hold.from + hold.hours {
        hold.obstacle is :block(block)
          and blame.is_to_blame(
            block,
            clauses,
            customer.segment,
            trip.email,
            blame.as_found(month, place, hour),
            hour,
          )
      }
    }
  } by {
    prove not gives_way(clauses, customer.segment, blame.as_found(month, place, hour), trip, hour)
  }
}

// Each of one's emails is the other's too, unless it's one that they set off for `end` or later.
pub spec fn shares_known_emails(one: Customer, other: Customer, end: Int) -> Bool {
  every email in one.emails {
    other.emails.has(email)
      or email.due >= end and email.campaign is :cart_reminder | :price_drop | :review_request
  }
}

// What's sent in an hour never depends on what the customer does later.
pub proof fn the_future_changes_nothing(
  clauses: [Clause],
  customer: Customer,
  double: Customer,
  end: Hour,
) {
  require promises.act_alike(customer, double, end)
  require shares_known_emails(customer, double, end) and shares_known_emails(double, customer, end)

  spec month = play(clauses, customer)
  spec other = play(clauses, double)
  claim every trip in other {
    if trip.fate is :sent(at) and at < end { has_send(month, trip.email, at) }
  }

  prove is_month(clauses, customer, month)
  prove lacks_only_idle(month, other, end)
  prove lacks_only_idle(other, month, end)
  months_agree(clauses, customer, month, double, other, end, end, 0)
}
