// The made-up calendar of Fernhill, a garden shop. Each team planned its part without asking the
// others, and they all like Friday the 12th.
import ../rules/calendar { Hour, march }
import ../rules/campaigns { Campaign }
import ../rules/customers { Segment }

pub const busy_friday = march(12, 9)

pub const mailings: List<(Hour, Campaign, Text)> = [
  (march(1, 10), :win_back, "We miss you. Here's 20% off"),
  (march(2, 8), :newsletter, "The Potting Bench: first signs of spring"),
  (march(4, 10), :weekly_deals, "Three for two on seeds"),
  (march(5, 9), :new_arrivals, "Just in: handmade terracotta"),
  (march(6, 9), :growing_guide, "How to chit potatoes"),
  (march(9, 8), :newsletter, "The Potting Bench: the slug issue"),
  (busy_friday, :new_arrivals, "Just in: forty new dahlias"),
  (busy_friday, :growing_guide, "What to sow this weekend"),
  (busy_friday, :bonus_points, "Double points until Sunday"),
  (busy_friday, :flash_sale, "30% off everything until midnight"),
  (march(15, 10), :win_back, "Your garden called. It wants you back"),
  (march(16, 8), :newsletter, "The Potting Bench: no-dig, explained"),
  (march(18, 10), :weekly_deals, "Half-price compost"),
  (march(19, 9), :new_arrivals, "Just in: dwarf fruit trees"),
  (march(21, 9), :growing_guide, "Prune your roses in ten minutes"),
  (march(22, 9), :flash_sale, "Today only: 40% off tools"),
  (march(23, 8), :newsletter, "The Potting Bench: readers' balconies"),
  (march(25, 10), :weekly_deals, "Five herbs for the price of three"),
  (march(26, 9), :new_arrivals, "Just in: cedar cold frames"),
  (march(26, 9), :bonus_points, "Triple points on bulbs this weekend"),
  (march(28, 9), :growing_guide, "Wake up a tired lawn"),
  (march(31, 9), :flash_sale, "Last day of March: free delivery"),
]

pub table is_mailed(campaign: Campaign, segment: Segment) -> Bool {
  :win_back                       | :lapsed              => true
  :win_back                       | _                    => false
  :bonus_points                   | :newcomer or :lapsed => false
  :new_arrivals or :growing_guide | :lapsed              => false
  _                               | _                    => true
}
