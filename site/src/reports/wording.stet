// Puts clauses, waits and losses into words.
import ../rules/calendar { moment_text, span_text, time_text }
import ../rules/clauses { Clause, Sender }
import ../rules/trips { Block, Loss, Obstacle, Trip }
import ./crowding { harm_to, rival_of, sent_without }
import ./runs { Run }

pub fn sender_label(sender: Sender) -> Text {
  match sender {
    :team(team) => team.label
    :campaign(campaign) => campaign.label
  }
}

fn listed(words: [Text]) -> Text {
  if words.size <= 1 { return words.join("") }
  "{words[..words.size - 1].join(", ")} and {words[words.size - 1]}"
}

fn last_hours_text(hours: Int) -> Text {
  if hours == 1 { "last hour" } else { "last {hours} hours" }
}

pub fn clause_text(clause: Clause) -> Text {
  kind = if clause.senders.is_empty() {
    "marketing"
  } else {
    listed(clause.senders.map(sender_label))
  }

  order = match clause.rule {
    :priority if clause.saves_slots => "Give priority to {kind} emails, and save their slots"
    :priority => "Give priority to {kind} emails"
    :gap(hours) if clause.waiver is some(last) =>
      "Leave {span_text(hours)} between {kind} emails, except in an offer's {last_hours_text(last)}"
    :gap(hours) => "Leave {span_text(hours)} between {kind} emails"
    :cap(0) => "Send no {kind} emails"
    :cap(1) => "Send at most 1 {kind} email in any 7 days"
    :cap(most) => "Send at most {most} {kind} emails in any 7 days"
    :quiet(from, until) => "Hold {kind} emails from {time_text(from)} to {time_text(until)}"
    :cancel(by) => "Cancel waiting {kind} emails after {by.noun}"
  }

  if clause.audience is some(segment) { "{order}, for {segment.plural}" } else { order }
}

// Names what's in an email's way, in words that can follow "held by".
pub fn obstacle_text(run: Run, obstacle: Obstacle) -> Text {
  match obstacle {
    :block(block) => block_text(run, block)
    :slot(slot) => "a slot saved for {campaign_label(run, slot.email_id)} on {moment_text(slot.at)}"
  }
}

fn block_text(run: Run, block: Block) -> Text {
  clause = run.clause(block.clause_id) else panic("a hold names an unknown clause")
  name = match clause.rule {
    :gap(hours) => "the {hours}-hour gap"
    :cap(most) => "the cap of {most} a week"
    :quiet(_, _) => "quiet hours"
    :priority | :cancel(_) => panic("this kind of clause never blocks an email")
  }

  if block.behind is some(id) { "{name}, behind {campaign_label(run, id)}" } else { name }
}

fn campaign_label(run: Run, email_id: Int) -> Text {
  trip = run.trip(email_id) else panic("a hold names an unknown email")
  trip.email.campaign.label
}

pub fn loss_text(loss: Loss) -> Text {
  match loss {
    :unsubscribed => "The customer had unsubscribed"
    :expired => "Its offer expired while it waited"
    :canceled(_, by) => "Canceled by {by.noun}"
  }
}

pub fn fate_text(trip: Trip) -> Text {
  match trip.fate {
    :sent(at) if at == trip.email.due => "On time"
    :sent(at) => "{span_text(at - trip.email.due)} late"
    :dropped(_, loss) => loss_text(loss)
    :waiting => "Waiting"
  }
}

// Explains the column of a late or expired email, unless it has no rival.
pub fn rival_text(run: Run, trip: Trip) -> Text? {
  proved require run.trips.has(trip)

  if harm_to(trip) is none { return none }
  match rival_of(run, trip) {
    :one(rival) => {
      at = sent_without(run, trip, rival) else panic("a rival wasn't in the way")
      left_out = if rival == trip.email.campaign {
        "the other {rival.label} emails"
      } else {
        "{rival.label}"
      }

      "Without {left_out}, it would have gone on {moment_text(at)}."
    }
    :several => "Leaving out any one campaign wouldn't have helped."
    :nobody => none
  }
}

pub fn trip_text(trip: Trip) -> Text {
  "{trip.email.campaign.label}, due {moment_text(trip.email.due)}. {fate_text(trip)}."
}
