// The icons that stand for a team, or for a receipt, and a campaign's name beside its team's icon.
import icons { Icon }
import ../rules/campaigns { Campaign, Team }

table drawing(team: Team) -> icons.Drawing {
  :promotions    => icons.percent
  :lifecycle     => icons.shopping_cart
  :loyalty       => icons.star
  :merchandising => icons.tag
  :editorial     => icons.book_open
}

pub view TeamIcon(team: Team) {
  <span class="team-icon team-{team.name}"><Icon name={drawing(team)}/></span>
}

pub view ReceiptIcon() {
  <span class="team-icon"><Icon name={icons.receipt_text}/></span>
}

pub view CampaignName(campaign: Campaign) {
  <span class="campaign-name"><TeamIcon team={campaign.team}/>{campaign.label}</span>
}
