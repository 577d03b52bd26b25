// Makes up a customer's month and some clauses, from choices that a test can generate and shrink.
import random
import ./campaigns { Campaign }
import ./clauses { Clause, Kind, Rule, Sender, WaiverHours }
import ./customers { Activity, Customer, Email, Event, Segment }

// The choices are few, so that emails, events and clauses often meet at their edges.
type Small = Int where 0 <= it <= 4

// Whom a clause is for, from the point of view of the month's one customer.
type Reach = everyone | own_segment | other_segment | off | off_for_own_segment

data ClauseSketch {
  kind: Kind,
  size: Small,
  is_long: Bool,
  scope: Small,
  reach: Reach,
  saves_slots: Bool,
  waiver: Small? = none,
}

data EmailSketch { rival: Small, start: Small, life: Small, is_next_week: Bool }

pub type Sketch {
  rules: List<ClauseSketch>,
  emails: List<EmailSketch>,
  events: List<(Activity, Small)>,
  leaves: Small?,
  segment: Segment,
  opening: Small,
}

// Late in March, a clause can hold an email until well into April.
const first_hours = [0, 0, 0, 570, 690]

const waivers: List<WaiverHours> = [1, 6, 12, 17, 48]

const rivals: List<Campaign> = [
  :flash_sale, :weekly_deals, :cart_reminder, :newsletter, :newsletter,
]

const scopes: List<List<Sender>> = [
  [],
  [],
  [:team(:promotions)],
  [:campaign(:newsletter)],
  [:campaign(:flash_sale), :team(:lifecycle)],
]

fn clause_from(id: Int, sketch: ClauseSketch, segment: Segment) -> Clause {
  size = sketch.size
  rule: Rule = match sketch.kind {
    :priority => :priority
    :gap => :gap(if sketch.is_long { 168 + size * 42 } else { 6 + size * 6 })
    :cap => :cap(size)
    :quiet => :quiet(size * 5, if sketch.is_long { 0 } else { 12 })
    :cancel => :cancel(Activity.all[size % 3])
  }

  audience: Segment? = match sketch.reach {
    :everyone | :off => none
    :own_segment | :off_for_own_segment => segment
    :other_segment => Segment.all.filter(other => other != segment)[size % 3]
  }

  is_on = sketch.reach is not :off | :off_for_own_segment
  Clause {
    id,
    rule,
    senders: scopes[sketch.scope],
    audience,
    is_on,
    saves_slots: sketch.saves_slots,
    waiver: sketch.waiver.map(choice => waivers[choice]),
  }
}

// The ids count down, so that a clause's place can't pass for its id.
pub fn Sketch.clauses(self) -> List<Clause> {
  List.filled_by(@rules.size, place => clause_from(999 - place, @rules[place], @segment))
}

pub fn Sketch.customer(self) -> Customer {
  first_hour = first_hours[@opening]
  var customer = Customer { name: "Ann", segment: @segment }
  customer.events = @events.map(((activity, at)) => Event { activity, at: first_hour + at * 6 })
  if @leaves is some(at) {
    customer.unsubscribed_at = min(first_hour + 12 + at * 42, 744)
  }

  for id, sketch in @emails {
    due = min(first_hour + sketch.start * 6 + 168 * Int(sketch.is_next_week), 743)
    expires = min(due + 6 + sketch.life * sketch.life * 12, 744)
    customer.emails.push(Email { id, campaign: rivals[sketch.rival], subject: "", due, expires })
  }

  customer
}

// A generated month is often too sparse for three things to meet in one hour, and these aren't.
pub fn crowded(seed: Int, saves_slots: Bool = false, waives_gaps: Bool = false) -> Sketch {
  var sketch = dozen_emails(seed)
  if saves_slots { sketch.add_slots(seed) }
  if waives_gaps { sketch.add_waivers(seed) }
  sketch
}

// They're under up to eight clauses, most of which bind.
fn dozen_emails(seed: Int) -> Sketch {
  var rng = random.new(seed)
  Sketch {
    rules: List.filled_by(2 + rng.below(7), _ => ClauseSketch {
      kind: Kind.all[rng.below(5)],
      size: rng.below(5),
      is_long: rng.chance(0.3),
      scope: rng.below(5),
      reach: if rng.chance(0.5) { :everyone } else { Reach.all[rng.below(5)] },
      saves_slots: false,
    }),
    emails: List.filled_by(12, _ => EmailSketch {
      rival: rng.below(5),
      start: rng.below(5),
      life: rng.below(5),
      is_next_week: rng.chance(0.25),
    }),
    events: List.filled_by(rng.below(4), _ => (Activity.all[rng.below(3)], Small(rng.below(5)))),
    leaves: if rng.chance(0.3) { rng.below(5) } else { none },
    segment: Segment.all[rng.below(4)],
    opening: rng.below(5),
  }
}

// Puts up to three more priorities on top, most of which save slots. Quiet hours and a
// cancellation are often added too, so that an email can be dropped before its slot.
fn Sketch.add_slots(edit self, seed: Int) {
  var rng = random.new(-1 - seed)
  var kinds = List.filled(1 + rng.below(3), Kind.priority) + [Kind.all[1 + rng.below(2)]]
  if rng.chance(0.4) { kinds.extend([:quiet, :cancel]) }
  extras = kinds.map(kind => ClauseSketch {
    kind,
    size: rng.below(5),
    is_long: rng.chance(0.2),
    scope: if kind is :gap | :cap { 0 } else { 2 + rng.below(3) },
    reach: :everyone,
    saves_slots: rng.chance(0.8),
  })

  @rules = extras + @rules
}

// Adds one more gap. Most clauses get a waiver, which only a gap should heed.
fn Sketch.add_waivers(edit self, seed: Int) {
  var rng = random.new(1_000_000 + seed)
  gap = ClauseSketch {
    kind: :gap,
    size: rng.below(5),
    is_long: rng.chance(0.3),
    scope: rng.below(3),
    reach: :everyone,
    saves_slots: false,
  }

  @rules.insert(rng.below(@rules.size + 1), gap)
  for edit rule in @rules {
    if rng.chance(0.8) { rule.waiver = rng.below(5) }
  }
}
