// Turns what a person does during the month into events, and the emails that those set off.
import ../rules/calendar { Hour, day_hours, month_hours }
import ../rules/campaigns { Campaign }
import ../rules/customers { Customer, Email, Event, Segment, is_numbered }
import ./schedule

pub type Deed =
  | browses(product: Text)
  | leaves_cart(product: Text)
  | buys(product: Text)
  | complains
  | unsubscribes

pub fn customer_who(name: Str, segment: Segment, deeds: [(Hour, Deed)]) -> Customer {
  claim is_numbered(result.emails)

  // The queue's promises go by this hour, so it's the first in which they unsubscribed.
  claim if result.unsubscribed_at is some(left) { deeds.has((left, :unsubscribes)) }
  claim every deed in deeds {
    if deed.1 is :unsubscribes { result.unsubscribed_at is some(left) and left <= deed.0 }
  }

  // Its promises about receipts and expiry go by these.
  claim every deed in deeds {
    if deed.1 is :buys(_) { result.events.has(Event { activity: :purchase, at: deed.0 }) }
  }

  claim every email in result.emails { email.expires == email.due + email.campaign.offer_hours }

  var customer = Customer { name, segment }
  for (due, campaign, subject) in schedule.mailings {
    if schedule.is_mailed(campaign, segment) { plan_email(edit customer, campaign, due, subject) }
  }

  for (at, deed) in deeds { record(edit customer, at, deed) }
  customer
}

fn record(edit customer: Customer, at: Hour, deed: Deed) {
  match deed {
    :browses(product) => {
      customer.events.push(Event { activity: :visit, at })
      plan_email(edit customer, :price_drop, at + day_hours, "The {product} you liked is cheaper")
    }
    :leaves_cart(product) => {
      customer.events.push(Event { activity: :visit, at })
      plan_email(edit customer, :cart_reminder, at + 1, "The {product} is still in your cart")
    }
    :buys(product) => {
      customer.events.push(Event { activity: :purchase, at })
      plan_email(edit customer, :review_request, at + 3 * day_hours, "How's your new {product}?")
    }
    :complains => customer.events.push(Event { activity: :complaint, at })
    :unsubscribes => customer.unsubscribed_at = min(at, customer.unsubscribed_at else at)
  }
}

// An offer that would run into April is left for April, so that every email here has an ending.
fn plan_email(edit customer: Customer, campaign: Campaign, due: Int, subject: Str) {
  expires = due + campaign.offer_hours
  if expires > month_hours { return }

  // allow(slow-guard): a customer has about twenty emails, and is made once.
  customer.emails.push(Email { id: customer.emails.size, campaign, subject, due, expires })
}
