// A customer's month before any clause is applied: what they do, and what the teams want to send.
import json { Json }
import ./calendar { Hour }
import ./campaigns { Campaign }

pub table Segment | label: Str | plural: Str {
  vip             | "VIP"      | "VIPs"
  regular         | "Regular"  | "regulars"
  newcomer        | "Newcomer" | "newcomers"
  lapsed          | "Lapsed"   | "lapsed customers"
}

pub table Activity | noun: Str             | past: Str {
  purchase         | "a purchase"          | "made a purchase"
  visit            | "a visit to the shop" | "visited the shop"
  complaint        | "a complaint"         | "made a complaint"
}

pub Segment is Json
pub Activity is Json

pub data Event { activity: Activity, at: Hour }

// A marketing email. Its team wants it sent at `due`, and its offer is over from `expires` on.
pub data Email { id: Int, campaign: Campaign, subject: Text, due: Hour, expires: Hour }
  where due < expires

pub data Customer {
  name: Text,
  segment: Segment,
  emails: List<Email> = [],
  events: List<Event> = [],
  unsubscribed_at: Hour? = none,
}
  // A hold and a replay name an email by its id, so no two may share one.
  where every j in 0..emails.size {
    every i in 0..j { emails[i].id < emails[j].id }
  }

// The same customer, with the campaign's emails left out of their whole month, apart from one.
pub fn Customer.without(self, campaign: Campaign, kept: Email) -> Customer {
  // The crowding table and its claims both call this, so only these would notice a slip in it.
  claim identical(result, Customer { ..self, emails: result.emails })
  claim every email in result.emails { @emails.has(email) }
  claim every email in @emails {
    result.emails.has(email) == (email == kept or email.campaign != campaign)
  }

  Customer { ..self, emails: @emails.filter(email => email.campaign != campaign or email == kept) }
}

pub spec fn is_numbered(emails: [Email]) -> Bool {
  every place, email in emails { email.id == place }
}
