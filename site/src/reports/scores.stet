// The month's results, with a row for each campaign or for each customer.
import fields
import ../rules/campaigns { Campaign }
import ../rules/trips { Trip }
import ./runs { Run, Tally, tally }

pub data CampaignScore {
  campaign: Campaign,
  name: Text,
  offer_hours: Int,
  counts: Tally,
  longest_delay: Int,
  expired: Int,
  canceled: Int,
  unsubscribed: Int,
}

pub data CustomerScore { index: Size, name: Text, segment: Text, counts: Tally, busiest_week: Int }

pub CampaignScore is fields.Fields
pub CustomerScore is fields.Fields

pub fn score_campaign(campaign: Campaign, all_trips: [Trip]) -> CampaignScore {
  own = all_trips.filter(trip => trip.email.campaign == campaign)
  CampaignScore {
    campaign,
    name: campaign.label,
    offer_hours: campaign.offer_hours,
    counts: tally(own),
    longest_delay: own.filter_map(trip => trip.sent_at().map(at => at - trip.email.due)).max()
      else 0,
    expired: own.count(trip => trip.fate is :dropped(_, :expired)),
    canceled: own.count(trip => trip.fate is :dropped(_, :canceled(_, _))),
    unsubscribed: own.count(trip => trip.fate is :dropped(_, :unsubscribed)),
  }
}

pub fn score_customer(index: Size, run: Run) -> CustomerScore {
  CustomerScore {
    index,
    name: run.customer.name,
    segment: run.customer.segment.label,
    counts: tally(run.trips),
    busiest_week: run.busiest_week(),
  }
}
