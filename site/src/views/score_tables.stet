// The tables of how each campaign and each customer fared.
import extra/data_table { DataTable, column }
import ../reports/scores { score_campaign, score_customer }
import ../rules/campaigns { Campaign }
import ../state/played
import ../state/player
import ./summary { ShareBar }
import ./team_icons { TeamIcon }

pub view CampaignTable() {
  live rows = Campaign.all.map(campaign => score_campaign(campaign, played.trips))
  live table = data_table.table(@rows, row => row.name, [
    column("name", "Campaign"),
    column("offer_hours", "Offer lasts"),
    column("shares", "Outcome", has_data: false),
    column("counts.on_time", "On time"),
    column("counts.late", "Late"),
    column("longest_delay", "Worst delay"),
    column("expired", "Expired"),
    column("canceled", "Canceled"),
    column("unsubscribed", "Unsubscribed"),
  ])

  <Heading title="How each campaign fared">
    "A short offer can't afford to wait, so it's the likeliest to expire."
  </Heading>
  <data_table.Table table={@table} label="Campaigns" cards={false} class="pin-first">
    view cell(row, field) {
      match field {
        "name" => <span class="campaign">
          <TeamIcon team={row.campaign.team}/>
          <span><b>{row.name}</b><small class="muted">{row.campaign.team.label}</small></span>
        </span>
        "offer_hours" => "{row.offer_hours} h"
        "longest_delay" => if row.longest_delay > 0 { "{row.longest_delay} h" } else { "–" }
        "shares" => <ShareBar counts={row.counts}/>
        else => "{@table.cell_text(row, field)}"
      }
    }
  </data_table.Table>
}

// The search and the order outlast a visit to someone's inbox.
var customer_query = data_table.Query {}

pub view CustomerTable() {
  live rows = List.filled_by(played.runs.size, index => score_customer(index, played.runs[index]))
  live table = data_table.table(
    @rows,
    row => row.name,
    [
      column("name", "Name"),
      column("segment", "Segment", filter: true),
      column("shares", "Outcome", has_data: false),
      column("counts.on_time", "On time"),
      column("counts.late", "Late"),
      column("counts.lost", "Never sent"),
      column("busiest_week", "Busiest week"),
    ],
    query: @customer_query,
    on.query: @customer_query = value,
  )

  <Heading title="What each customer got">"Choose anyone to watch their queue and inbox."</Heading>
  <DataTable table={@table} label="Customers">
    view cell(row, field) {
      match field {
        "name" => <button class="link" on.click={player.go_to(row.index, player.now)}>
          {row.name}
        </button>
        "shares" => <ShareBar counts={row.counts}/>
        else => "{@table.cell_text(row, field)}"
      }
    }
  </DataTable>
}

view Heading(title: Str, children: view()) {
  <div class="report-heading"><hgroup><h2>{title}</h2><p>children()</p></hgroup></div>
}
