// What a priority can do, given which campaigns go to which customers.
import ../month/schedule { is_mailed }
import ../rules/campaigns { Campaign }
import ../rules/clauses { Clause, rank }
import ../rules/customers { Segment }

// Whether anyone is sent both a campaign that this priority ranks and one that ranks lower.
pub fn puts_any_ahead(clauses: [Clause], place: Size) -> Bool {
  Segment.all.any(segment => {
    mailed = Campaign.all.filter(campaign => is_mailed(campaign, segment))
    ranks = mailed.map(campaign => rank(clauses, segment, campaign))
    ranks.has(place) and ranks.any(other => other > place)
  })
}
