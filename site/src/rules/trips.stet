// One email's trip through a customer's queue.
import ./calendar { Hour }
import ./customers { Activity, Email }

pub type Loss = unsubscribed | expired | canceled(clause_id: Int, by: Activity)
pub type Fate = waiting | sent(at: Hour) | dropped(at: Hour, why: Loss)

// What a gap, a cap or quiet hours hold against an email. `behind` is the id of the latest email
// that the clause counts, if it counts any. `lifts_at` is when the clause will let go, unless
// something else is sent first. That's none for a cap of 0, which never does.
pub data Block { clause_id: Int, behind: Int?, lifts_at: Int? }

// The hour that a priority saves for an email. It stands in each hour before `ends`, which is that
// same hour unless the email is dropped sooner. What's sent can't depend on `ends` until it comes.
pub data Slot { clause_id: Int, email_id: Int, at: Hour, ends: Hour } where ends <= at

// What an hour's wait is blamed on: a clause that forbids sending, or another email's slot.
pub type Obstacle = block(Block) | slot(Slot)

pub fn Obstacle.clause_id(self) -> Int {
  match self {
    :block(block) => block.clause_id
    :slot(slot) => slot.clause_id
  }
}

// The id of the email that a wait at this obstacle is spent behind.
pub fn Obstacle.behind(self) -> Int? {
  match self {
    :block(block) => block.behind
    :slot(slot) => slot.email_id
  }
}

// A run of hours for which an email waited at the same obstacle.
pub data Hold { obstacle: Obstacle, from: Hour, hours: Int }

pub data Trip {
  email: Email,
  rank: Int,
  slot: Slot? = none,
  fate: Fate = :waiting,
  holds: List<Hold> = [],
}

pub fn Trip.sent_at(self) -> Hour? {
  if @fate is :sent(at) { at } else { none }
}

// The hour at which the email left the queue, one way or the other.
pub fn Trip.ended_at(self) -> Hour {
  // The queue's claims about waiting stop at this hour, so a slip here would shorten them.
  claim if @fate is :sent(at) { result == at }
  claim if @fate is :dropped(at, _) { result == at }

  match @fate {
    :sent(at) | :dropped(at, _) => at
    :waiting => @email.expires
  }
}

pub fn Trip.is_waiting_at(self, hour: Int) -> Bool { @email.due <= hour < @ended_at() }

pub fn Trip.wait_an_hour(edit self, obstacle: Obstacle, now: Hour) {
  if edit @holds.last() is some(hold) and hold.obstacle == obstacle {
    hold.hours += 1
  } else {
    @holds.push(Hold { obstacle, from: now, hours: 1 })
  }
}
