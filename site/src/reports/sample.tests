// A month that's small enough to work out by hand. With ten hours between emails:
// - the newsletter goes at 0, on time
// - the flash sale goes at 10, after 9 hours behind the newsletter
// - the win-back goes at 20, after 8 hours behind the newsletter and 10 behind the flash sale
// - the price drop expires at 13, after 7 hours behind the newsletter and 3 behind the flash sale
// - the cart reminder is canceled at 5, by a purchase
// - the growing guide is held by quiet hours alone, and goes at 168
import ../rules/calendar { Hour }
import ../rules/campaigns { Campaign }
import ../rules/clauses { Clause }
import ../rules/customers { Customer, Email, Event }
import ./runs { Run }

fn email(id: Int, campaign: Campaign, due: Hour, expires: Hour) -> Email {
  Email { id, campaign, subject: "", due, expires }
}

const sample_clauses: List<Clause> = [
  Clause { id: 1, rule: :gap(10) },
  Clause { id: 2, rule: :gap(3) },
  Clause { id: 3, rule: :quiet(23, 0) },
  Clause { id: 4, rule: :cancel(:purchase), senders: [:campaign(:cart_reminder)] },
]

pub fn sample_run() -> Run {
  customer = Customer {
    name: "Ann",
    segment: :regular,
    events: [Event { activity: :purchase, at: 5 }],
    emails: [
      email(0, :newsletter, 0, 99),
      email(1, :flash_sale, 1, 99),
      email(2, :win_back, 2, 99),
      email(3, :price_drop, 3, 13),
      email(4, :cart_reminder, 4, 99),
      email(5, :growing_guide, 167, 199),
    ],
  }

  Run(sample_clauses, customer)
}
