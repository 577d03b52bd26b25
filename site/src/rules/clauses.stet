// The clauses that a coordinator builds. Each is a rule, for some campaigns and some customers.
import json { Json }
import ./calendar { HourOfDay, week_hours }
import ./campaigns { Campaign, Team }
import ./customers { Activity, Segment }

pub const longest_gap = 2 * week_hours
pub const longest_waiver = 48
pub const highest_cap = 21

pub type GapHours = Int where 1 <= it <= longest_gap, "A gap is from 1 to 336 hours."
pub type WaiverHours = Int where 1 <= it <= longest_waiver, "A waiver is from 1 to 48 hours."
pub type WeeklyCap = Int where 0 <= it <= highest_cap, "A cap is from 0 to 21 emails."

pub type Rule =
  | priority  // Its strength is its place among the rulebook's other priorities.
  | gap(hours: GapHours)
  | cap(most: WeeklyCap)
  | quiet(from: HourOfDay, until: HourOfDay)
  | cancel(by: Activity)

pub table Kind | noun: Str      | heading: Str {
  priority     | "priority"     | "Priorities"
  gap          | "minimum gap"  | "Minimum gaps"
  cap          | "weekly cap"   | "Weekly caps"
  quiet        | "quiet hours"  | "Quiet hours"
  cancel       | "cancellation" | "Cancellations"
}

pub fn Rule.kind(self) -> Kind {
  match self {
    :priority => :priority
    :gap(_) => :gap
    :cap(_) => :cap
    :quiet(_, _) => :quiet
    :cancel(_) => :cancel
  }
}

pub type Sender = team(Team) | campaign(Campaign)

pub data Clause {
  key id: Int,
  rule: Rule,
  senders: List<Sender> = [],  // With no senders, the clause is about all marketing.
  audience: Segment? = none,   // With no audience, it's for everyone.
  is_on: Bool = true,
  saves_slots: Bool = false,    // This only means something for a priority.
  waiver: WaiverHours? = none,  // A gap doesn't hold an email in this many last hours of its offer.
}

pub Rule is Json
pub Sender is Json
pub Clause is Json

pub fn Clause.covers(self, campaign: Campaign) -> Bool {
  spec is_named = @senders.has(:campaign(campaign)) or @senders.has(:team(campaign.team))
  claim result == (@senders.is_empty() or is_named)

  @senders.is_empty() or @senders.any(sender => match sender {
    :team(team) => team == campaign.team
    :campaign(named) => named == campaign
  })
}

pub fn Clause.is_for(self, segment: Segment) -> Bool {
  claim result == match @audience {
    some(only) => @is_on and only == segment
    none => @is_on
  }

  @is_on and (@audience is none or @audience == segment)
}

pub fn Clause.applies(self, segment: Segment, campaign: Campaign) -> Bool {
  // The queue and its promises both call this, so only this claim would notice a slip in it.
  spec is_named = @senders.has(:campaign(campaign)) or @senders.has(:team(campaign.team))
  spec is_for_others = @audience is some(only) and only != segment
  claim result == (@is_on and not is_for_others and (@senders.is_empty() or is_named))

  @is_for(segment) and @covers(campaign)
}

// A lower rank goes first. The first priority that applies decides, and the rest share last place.
pub fn rank(clauses: [Clause], segment: Segment, campaign: Campaign) -> Int {
  claim 0 <= result <= clauses.size
  claim every place, clause in clauses {
    if place <= result {
      (place == result) == (clause.rule == :priority and clause.applies(segment, campaign))
    }
  }

  clauses.find_where(clause => clause.rule is :priority and clause.applies(segment, campaign))
    else clauses.size
}

// Whether higher priorities have already ranked every email that the one at this place applies to.
pub fn is_outranked(clauses: [Clause], place: Size) -> Bool {
  // The page says "No effect" of a priority just when it ranks no email for any customer.
  claim result == every segment: Segment {
    every campaign: Campaign { rank(clauses, segment, campaign) != place }
  }

  Segment.all.all(
    segment => Campaign.all.all(campaign => rank(clauses, segment, campaign) != place)
  )
}
