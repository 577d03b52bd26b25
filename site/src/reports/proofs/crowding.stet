// What follows from the queue's claims for a month that's played again without one campaign.
part of crowding

import ../../rules/clauses { Clause }
import ../../rules/customers { Email }
import ../../rules/promises
import ../squares { beats_as_rival, sooner_without }

// The rival is the right one, of the campaigns that are left of this column.
spec fn leads_so_far(run: Run, trip: Trip, rival: Rival, column: Int) -> Bool {
  match rival {
    :one(named) => Int(named) < column and every other: Campaign {
      Int(other) >= column or beats_as_rival(run, trip, named, other)
    }
    :several => every other: Campaign {
      Int(other) >= column or not stood_in_the_way(run, trip, other)
    }
    :nobody => false
  }
}

// An email has just one trip, so the first that's found is the one.
proof fn sooner_is_a_send(run: Run, trip: Trip, campaign: Campaign) {
  spec replay = queue.play(run.clauses, run.customer.without(campaign, trip.email))
  claim if sooner_without(run, trip, campaign) is some(at) {
    at < trip.ended_at() and queue.has_send(replay, trip.email, at)
  }

  claim every again in replay {
    if again.email == trip.email and again.fate is :sent(at) and at < trip.ended_at() {
      sooner_without(run, trip, campaign) == at
    }
  }
}

proof fn silent_campaign_is_not_in_the_way(run: Run, trip: Trip, campaign: Campaign) {
  require run.trips.has(trip)
  require not had_a_slot(run, campaign) and not was_sent_before(run, campaign, trip.ended_at())
  claim not stood_in_the_way(run, trip, campaign)

  spec fewer = run.customer.without(campaign, trip.email)
  queue.idle_emails_change_nothing(run.clauses, run.customer, fewer, trip.ended_at())
  sooner_is_a_send(run, trip, campaign)
  prove queue.has_own_ids(run.trips)
}

// An email never goes in an hour that's barred to it.
proof fn hopeless_email_has_none_in_the_way(run: Run, trip: Trip, campaign: Campaign) {
  require squares.was_hopeless(run, trip)
  claim not stood_in_the_way(run, trip, campaign)

  spec replay = queue.play(run.clauses, run.customer.without(campaign, trip.email))
  prove every again in replay {
    if again.email == trip.email and again.fate is :sent(at) {
      trip.email.due <= at and not room.is_barred(run.clauses, run.customer.segment, trip.email, at)
    }
  } by {
    if again.fate is :sent(hour) {
      prove every clause in run.clauses {
        if clause.applies(run.customer.segment, trip.email.campaign) { clause.rule != :cap(0) }
      } by {
        prove promises.sent_between(clause, replay, hour, hour + 167) >= 1
      }
    }
  }
}

// With the queue to itself, an email has no send to wait behind, and no slot to give way to.
proof fn lone_email_goes(clauses: [Clause], alone: Customer, email: Email, hour: Int) {
  require alone.emails == [email]
    and email.due <= hour
    and promises.is_wanted(clauses, alone, email, hour)
  require not room.is_barred(clauses, alone.segment, email, hour)

  spec month = queue.play(clauses, alone)
  claim every trip in month { trip.fate is :sent(at) and at <= hour }

  prove not room.gives_way(clauses, alone.segment, month, month[0], hour)
}
