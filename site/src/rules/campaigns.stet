// The shop's five teams, and the marketing that each of them sends. A receipt isn't a campaign, so
// no clause can name one.
import json { Json }

pub table Team  | label: Str {
  promotions    | "Promotions"
  lifecycle     | "Lifecycle"
  loyalty       | "Loyalty"
  merchandising | "Merchandising"
  editorial     | "Editorial"
}

// offer_hours is how long an email stays worth sending, from the hour that it's due.
pub table Campaign | label: Str       | team: Team     | offer_hours: Int {
  flash_sale       | "Flash sale"     | :promotions    | 15
  weekly_deals     | "Weekly deals"   | :promotions    | 62
  cart_reminder    | "Cart reminder"  | :lifecycle     | 48
  win_back         | "Win-back"       | :lifecycle     | 120
  bonus_points     | "Bonus points"   | :loyalty       | 63
  review_request   | "Review request" | :loyalty       | 96
  new_arrivals     | "New arrivals"   | :merchandising | 96
  price_drop       | "Price drop"     | :merchandising | 36
  newsletter       | "Newsletter"     | :editorial     | 72
  growing_guide    | "Growing guide"  | :editorial     | 72
}

// The shop knows these weeks ahead. The customer sets off the others, so nobody can foresee them.
pub fn Campaign.is_on_calendar(self) -> Bool {
  self is not :cart_reminder | :price_drop | :review_request
}

pub Team is Json
pub Campaign is Json
