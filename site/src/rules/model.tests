// Compares the queue with a slow model of it. The model tries a send, and then asks whether the
// whole inbox is still lawful, where the queue looks back from the present hour. It calls none of
// the queue's helpers, so that a slip in one of those can't be in both.
import ../month/people
import ../month/presets { Preset }
import ../month/schedule
import ../reports/crowding { Rival }
import ../reports/runs { Run, count_stopped_by }
import ./campaigns { Campaign }
import ./clauses { Clause, WaiverHours }
import ./customers { Customer, Email }
import ./queue
import ./sketches { Sketch }
import ./trips { Fate, Loss, Trip }

data Delivery { at: Int, email: Email }
data Saved { at: Int, email: Email, rank: Int, clause_id: Int }
pub data Wait { hour: Int, clause_id: Int, behind: Email? }
pub data Story { email: Email, fate: Fate = :waiting, waits: List<Wait> = [] }

fn is_about(clause: Clause, campaign: Campaign) -> Bool {
  clause.senders.is_empty()
    or clause.senders.has(:campaign(campaign))
    or clause.senders.has(:team(campaign.team))
}

fn counted_hours(clause: Clause, inbox: [Delivery]) -> List<Int> {
  inbox.filter(sent => is_about(clause, sent.email.campaign)).map(sent => sent.at)
}

fn is_lawful(clause: Clause, sends: [Delivery]) -> Bool {
  for i, sent in sends {
    hour = sent.at
    is_broken = match clause.rule {
      :gap(_) if clause.waiver is some(few) and sent.email.expires - hour <= few => false
      :gap(least) => i > 0 and hour - sends[i - 1].at < least
      :cap(most) => i >= most and hour - sends[i - most].at < 168
      :quiet(from, until) if from <= until => from <= hour % 24 < until
      :quiet(from, until) => hour % 24 >= from or hour % 24 < until
      else => false
    }

    if is_broken { return false }
  }

  true
}

// If there are several reasons in one hour, the first of these is the one that's given.
fn reasons_to_drop(clauses: [Clause], customer: Customer, email: Email, now: Int) -> List<Loss> {
  var reasons = List<Loss>()
  if now >= (customer.unsubscribed_at else 999) { reasons.push(:unsubscribed) }
  if now == email.expires { reasons.push(:expired) }
  for clause in clauses {
    for event in customer.events {
      if event.at == now
          and clause.rule == :cancel(event.activity)
          and is_about(clause, email.campaign) {
        reasons.push(:canceled(clause.id, event.activity))
      }
    }
  }

  reasons
}

// The first hour in which the clause would let the email follow the inbox, or 9999 for never.
fn first_chance(clause: Clause, inbox: [Delivery], email: Email, now: Int) -> Int {
  if clause.rule == :cap(0) { return 9999 }
  var sends =
    inbox.filter(sent => is_about(clause, sent.email.campaign)) + [Delivery { at: now, email }]
  last = sends.size - 1
  while not is_lawful(clause, sends) { sends[last].at += 1 }
  sends[last].at
}

fn rank_of(priorities: [Clause], email: Email) -> Int {
  priorities.find_where(clause => is_about(clause, email.campaign)) else 999
}

fn slot_for(clauses: [Clause], priorities: [Clause], email: Email) -> Saved? {
  rank = rank_of(priorities, email)
  priority = try priorities.get(rank)
  is_scheduled = schedule.mailings.any(mailing => mailing.1 == email.campaign)
  if not priority.saves_slots or not is_scheduled { return none }
  for at in email.due..email.expires {
    if clauses.all(
      clause => not is_about(clause, email.campaign) or is_lawful(clause, [Delivery { at, email }])
    ) {
      return Saved { at, email, rank, clause_id: priority.id }
    }
  }

  none
}

// Whether one more email now would break the clause together with this slot, were the slots sent.
// A waiver doesn't come into it.
fn clashes(clause: Clause, inbox: [Delivery], slots: [Saved], slot: Saved, now: Int) -> Bool {
  if not is_about(clause, slot.email.campaign) { return false }
  if clause.rule is :gap(least) { return slot.at - now < least }
  :cap(most) = clause.rule else return false
  future = slots.map(saved => Delivery { at: saved.at, email: saved.email })
  hours = counted_hours(clause, inbox + future) + [now]
  hours.any(
    start => start <= now
      and slot.at < start + 168
      and hours.count(hour => start <= hour < start + 168) > most
  )
}

// Returns none if every clause would let the email go now. It has to give way to these slots.
fn wait_for(clauses: [Clause], inbox: [Delivery], slots: [Saved], email: Email, now: Int) -> Wait? {
  binding = clauses.filter(clause => is_about(clause, email.campaign))
  blamed = try binding.min_by(clause => -first_chance(clause, inbox, email, now))
  in_the_way = slots.filter(slot => binding.any(clause => clashes(clause, inbox, slots, slot, now)))
  if in_the_way.min_by(slot => slot.at) is some(slot)
      and first_chance(blamed, inbox, email, now) < slot.at {
    return Wait { hour: now, clause_id: slot.clause_id, behind: slot.email }
  }

  if first_chance(blamed, inbox, email, now) == now { return none }
  latest = inbox.last_where(sent => is_about(blamed, sent.email.campaign))
  behind = if blamed.rule is :quiet(_, _) { none } else { latest?.email }
  Wait { hour: now, clause_id: blamed.id, behind }
}

pub fn model(all_clauses: [Clause], customer: Customer) -> List<Story> {
  clauses = all_clauses.filter(
    clause => clause.is_on and (clause.audience else customer.segment) == customer.segment
  )
  priorities = clauses.filter(clause => clause.rule == :priority)
  line = customer.emails.sorted_by(email => (rank_of(priorities, email), email.due, email.id))
  var slots = line.filter_map(email => slot_for(clauses, priorities, email))
  var stories = line.map(email => Story { email })
  var inbox = List<Delivery>()
  for now in 0..=744 {
    for edit story in stories {
      if now < story.email.due or story.fate != :waiting { continue }
      rank = rank_of(priorities, story.email)
      above = slots.filter(slot => slot.rank < rank and now < slot.at)
      if reasons_to_drop(clauses, customer, story.email, now).first() is some(reason) {
        story.fate = :dropped(now, reason)
        slots.retain(slot => slot.email != story.email)
      } else if wait_for(clauses, inbox, above, story.email, now) is some(wait) {
        story.waits.push(wait)
      } else {
        inbox.push(Delivery { at: now, email: story.email })
        story.fate = :sent(now)
      }
    }
  }

  stories
}

pub fn Story.is_late(self) -> Bool { @fate is :sent(_) and not @waits.is_empty() }

pub fn Story.has_expired(self) -> Bool { @fate is :dropped(_, :expired) }

// The hour in which the email would have gone in a month of just these emails, if that's better.
fn Story.better_among(self, emails: [Email], clauses: [Clause], customer: Customer) -> Int? {
  again =
    try model(clauses, Customer { ..customer, emails }).first_where(story => story.email == @email)
  :sent(at) = again.fate else return none
  if @fate is :sent(was) and was <= at { none } else { at }
}

// The column of a late or expired email, in the order of the README's rule.
pub fn Story.rival(self, clauses: [Clause], customer: Customer) -> Rival {
  if @better_among([@email], clauses, customer) is none { return :nobody }
  var in_the_way = List<(Int, Int, Int)>()
  for column, campaign in Campaign.all {
    rest = customer.emails.filter(email => email == @email or email.campaign != campaign)
    at = @better_among(rest, clauses, customer) else continue
    in_the_way.push((at, -@waits.count(wait => wait.behind?.campaign == campaign), column))
  }

  (_, _, column) = in_the_way.min() else return :several
  :one(Campaign.all[column])
}

fn Story.names(self, clause: Clause) -> Bool {
  @waits.any(wait => wait.clause_id == clause.id)
    or @fate is :dropped(_, :canceled(id, _)) and id == clause.id
}

fn busiest_week(stories: [Story]) -> Int {
  var in_week_ending = List.filled(744 + 168, 0)
  for story in stories {
    :sent(at) = story.fate else continue
    for hour in at..at + 168 { in_week_ending[hour] += 1 }
  }

  in_week_ending.max() else 0
}

fn story_of(run: Run, trip: Trip) -> Story {
  var story = Story { email: trip.email, fate: trip.fate }
  for hold in trip.holds {
    behind = if hold.obstacle.behind() is some(id) { run.trip(id)?.email } else { none }
    for hour in hold.from..hold.from + hold.hours {
      story.waits.push(Wait { hour, clause_id: hold.obstacle.clause_id(), behind })
    }
  }

  story
}

// A replay finds the hour of a send, so long as it's allowed to go past that hour.
fn compare_replay(clauses: [Clause], customer: Customer, story: Story) {
  if story.fate is :sent(at) {
    expect queue.sent_before(clauses, customer, story.email, at + 1) == at
    expect queue.sent_before(clauses, customer, story.email, at) is none
  } else {
    expect queue.sent_before(clauses, customer, story.email, 744) is none
  }
}

fn compare(clauses: [Clause], customer: Customer) {
  run = Run(clauses, customer)
  stories = model(clauses, customer)
  expect run.trips.size == stories.size
  for place, trip in run.trips { expect story_of(run, trip) == stories[place] }
  for story in stories { compare_replay(clauses, customer, story) }
  expect run.busiest_week() == busiest_week(stories)
  for clause in clauses {
    expect count_stopped_by(clause.id, run.trips) == stories.count(story => story.names(clause))
  }
}

test "the queue agrees with the model in a generated month" (sketch: Sketch) {
  compare(sketch.clauses(), sketch.customer())
}

test "the queue agrees with the model in five thousand crowded months" {
  set_time_limit(120s)
  (months, saves_slots, waives_gaps) =
    each((3000, false, false), (1000, true, false), (500, false, true), (500, true, true))
  for seed in 0..months {
    sketch = sketches.crowded(seed, saves_slots: saves_slots, waives_gaps: waives_gaps)
    compare(sketch.clauses(), sketch.customer())
  }
}

test "the queue agrees with the model in the page's own month, under each preset" {
  set_time_limit(120s)
  (saves_slots, waiver) =
    each<(Bool, WaiverHours?)>((false, none), (true, none), (false, 6), (true, 6), (false, 48))
  for preset in Preset.all {
    clauses = preset.rulebook().clauses.map(clause => Clause { ..clause, saves_slots, waiver })
    for customer in people.everyone() { compare(clauses, customer) }
  }
}
