// The made-up customers. The first few are written by hand, each to show one thing that can happen
// in a queue, and the rest are drawn at random.
import random
import ../rules/calendar { Hour, march, month_days }
import ../rules/customers { Customer, Segment, is_numbered }
import ./shopping { Deed, customer_who }

pub const crowd_size = 100

// The seed is fixed, so a change in the results can only come from a change in the clauses.
const seed = 12

pub data Character { name: Text, segment: Segment, story: Text, deeds: List<(Hour, Deed)> }

pub const cast: List<Character> = [
  Character {
    name: "Maya Okafor",
    segment: :regular,
    story: "All five teams want her at 09:00 on Friday the 12th.",
    deeds: [
      (march(12, 8), :leaves_cart("lemon tree")),
      (march(17, 19), :buys("lemon tree")),
      (march(24, 13), :browses("watering can")),
    ],
  },
  Character {
    name: "Tom Lindqvist",
    segment: :newcomer,
    story: "He leaves a cart on the 4th, and comes back to pay that evening.",
    deeds: [
      (march(4, 12), :leaves_cart("wheelbarrow")),
      (march(4, 20), :buys("wheelbarrow")),
      (march(19, 15), :leaves_cart("bird bath")),
    ],
  },
  Character {
    name: "Priya Raman",
    segment: :regular,
    story: "She unsubscribes on the evening of the 12th, and still shops afterward.",
    deeds: [(march(12, 18), :unsubscribes), (march(20, 11), :buys("olive tree"))],
  },
  Character {
    name: "Leo Marchetti",
    segment: :vip,
    story: "He shops often, and mostly in the middle of the night.",
    deeds: [
      (march(2, 1), :buys("bonsai kit")),
      (march(7, 23), :leaves_cart("grow light")),
      (march(10, 2), :buys("grow light")),
      (march(14, 0), :browses("fig tree")),
      (march(20, 23), :leaves_cart("fig tree")),
      (march(21, 3), :buys("fig tree")),
    ],
  },
  Character {
    name: "Grace Whitfield",
    segment: :vip,
    story: "Her planter arrives cracked, and she complains on the 12th.",
    deeds: [(march(9, 14), :buys("stone planter")), (march(12, 16), :complains)],
  },
  Character {
    name: "Omar Haddad",
    segment: :lapsed,
    story: "He hasn't ordered for a year, so few teams write to him.",
    deeds: [(march(15, 18), :browses("hammock"))],
  },
]

// These lists' sizes share no factor, so stepping through both never repeats a name in the crowd.
const first_names = "Ada Ben Chloe Dev Elena Farid Gwen Hugo Imani Jonas Keiko Luis Nora"
const last_names = "Abbott Brandt Costa Duval Eze Fischer Gill Huang Ivanov Joshi Kowalski"

const products: List<Text> = [
  "trowel", "rain barrel", "bee hotel", "fern", "trellis", "garden bench",
]

table most_outings(segment: Segment) -> Int {
  :vip                  => 6
  :regular or :newcomer => 3
  :lapsed               => 1
}

pub fn everyone() -> List<Customer> {
  claim every customer in result { is_numbered(customer.emails) }

  var crowd = cast.map(person => customer_who(person.name, person.segment, person.deeds))
  var rng = random.new(seed)
  (firsts, lasts) = (first_names.words().list(), last_names.words().list())
  for index in cast.size..crowd_size {
    name = "{firsts[index % firsts.size]} {lasts[index % lasts.size]}"
    segment = draw_segment(edit rng)
    crowd.push(customer_who(name, segment, draw_deeds(edit rng, segment)))
  }

  crowd
}

fn draw_segment(edit rng: random.Rng) -> Segment {
  match rng.below(100) {
    0..=14 => :vip
    15..=34 => :newcomer
    35..=54 => :lapsed
    else => :regular
  }
}

fn draw_deeds(edit rng: random.Rng, segment: Segment) -> List<(Hour, Deed)> {
  var deeds = List<(Hour, Deed)>()
  for _ in 0..rng.below(most_outings(segment) + 1) { deeds.append(draw_outing(edit rng)) }
  if rng.chance(0.12) { deeds.push((draw_hour(edit rng), :complains)) }
  if rng.chance(0.06) { deeds.push((draw_hour(edit rng), :unsubscribes)) }
  deeds
}

fn draw_outing(edit rng: random.Rng) -> List<(Hour, Deed)> {
  at = draw_hour(edit rng)
  product = products[rng.below(products.size)]
  match rng.below(4) {
    0 => [(at, :browses(product))]
    1 => [(at, :leaves_cart(product))]
    2 => [(at, :leaves_cart(product)), (at + 2 + rng.below(20), :buys(product))]
    else => [(at, :buys(product))]
  }
}

// This is a waking hour before the last day, which leaves time to come back and buy.
fn draw_hour(edit rng: random.Rng) -> Hour {
  march(1 + rng.below(month_days - 1), 7 + rng.below(17))
}
