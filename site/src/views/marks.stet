// The small signs that stand for a team or a campaign, wherever it appears.
import icons { Icon }
import ../rules/campaigns { Campaign, Team }

table team_icon(team: Team) -> icons.Drawing {
  :promotions    => icons.percent
  :lifecycle     => icons.shopping_cart
  :loyalty       => icons.star
  :merchandising => icons.tag
  :editorial     => icons.book_open
}

pub view TeamMark(team: Team) {
  <span class="mark team-{team.name}"><Icon name={team_icon(team)}/></span>
}

pub view ReceiptMark() {
  <span class="mark"><Icon name={icons.receipt_text}/></span>
}

pub view CampaignName(campaign: Campaign) {
  <span class="campaign-name"><TeamMark team={campaign.team}/>{campaign.label}</span>
}
