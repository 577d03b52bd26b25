// The table of which campaigns crowd out which others, and the emails behind any one square of it.
import fields
import extra/data_table
import ../reports/crowding { Case, Harm, Rival, Square, count_squares, find_cases }
import ../reports/runs { outcome }
import ../reports/wording { fate_text }
import ../rules/calendar { date_text }
import ../rules/campaigns { Campaign }
import ../state/played
import ../state/player
import ./team_icons { CampaignName }

data Loser { campaign: Campaign, total: Int }
Loser is fields.Fields

table Measure | label: Str        | harm: Harm? {
  both        | "Late or expired" | none
  delayed     | "Only late"       | :delayed
  expired     | "Only expired"    | :expired
}

fn columns() -> List<data_table.Column> {
  var all = List<data_table.Column>()
  all.push(data_table.column("campaign", "Crowded out ↓ by →", sortable: false))
  for rival in Campaign.all {
    all.push(data_table.column(rival.name, rival.label, has_data: false))
  }

  all.push(data_table.column("several", "Several together", has_data: false))
  all.push(data_table.column("nobody", "No rival", has_data: false))
  all.push(data_table.column("total", "Total", sortable: false))
  all
}

fn rival_in(field: Str) -> Rival {
  if Campaign.from_name(field) is some(campaign) { return :one(campaign) }
  if field == "several" { :several } else { :nobody }
}

pub view CrowdingTable() {
  var measure = Measure.both
  live all_cases = find_cases(played.runs)
  live cases = @all_cases.filter(case => @measure.harm is none or @measure.harm == case.harm)

  <div class="report-heading">
    <hgroup>
      <h2>"Who crowds out whom"</h2>
      <p>
        "Each email counts once, under the campaign without which it would have gone soonest."
        " It's under “Several together” if leaving out any one campaign wouldn't have helped,"
        " and has no rival if it would have done no better alone."
      </p>
    </hgroup>
    <div class="segmented" role="group" aria-label="Emails to count">
      for choice in Measure.all {
        <button aria-pressed={choice == @measure} on.click={@measure = choice}>
          {choice.label}
        </button>
      }
    </div>
  </div>
  if @cases.is_empty() {
    <p class="empty">
      "There are no such emails under these clauses. A longer gap or a lower cap would crowd some out."
    </p>
  } else {
    <Matrix cases={@cases}/>
  }
}

view Matrix(cases: List<Case>) {
  var picked: Square? = none
  live counts = count_squares(cases)
  live most = @counts.values().max() else 0

  // The worst square stands in until one is picked, and whenever a change empties that one.
  live shown = @counts.keys().max_by(square => (@picked == square, @counts.get(square) else 0))
  live rows = Campaign.all.map(campaign => Loser {
    campaign,
    total: cases.count(case => case.campaign == campaign),
  })

  live table = data_table.table(@rows, row => row.campaign.name, columns())

  <data_table.Table
    class="matrix pin-first"
    table={@table}
    label="Emails crowded out, by campaign and rival"
    cards={false}
  >
    view cell(row, field) {
      square = Square { campaign: row.campaign, rival: rival_in(field) }
      match field {
        "campaign" => <CampaignName campaign={row.campaign}/>
        "total" => <b class="total">{row.total}</b>
        else => if @counts.get(square) is some(count) {
          <SquareButton
            square={square}
            count={count}
            most={@most}
            aria-pressed={@shown == square}
            on.click={@picked = square}
          />
        } else {
          <span class="square"></span>
        }
      }
    }
  </data_table.Table>
  if @shown is some(square) {
    <Cases square={square} cases={cases.filter(case => case.square() == square)}/>
  }
}

view SquareButton(square: Square, count: Int, most: Int, ...button) {
  words = square_text(square, count)
  <button
    class="plain square heat-{(count * 5).ceil_div(max(most, count))}"
    aria-label={words}
    data-tip={words}
    ...
  >
    {count}
  </button>
}

fn square_text(square: Square, count: Int) -> Text {
  emails = count.with_noun("{square.campaign.label} email", "{square.campaign.label} emails")
  match square.rival {
    :one(rival) => "{rival.label} crowded out {emails}"
    :several => "Several campaigns together crowded out {emails}"
    :nobody => "Quiet hours or a cap of 0 held {emails}"
  }
}

view Cases(square: Square, cases: List<Case>) {
  <section class="cases">
    <h3>{square_text(square, cases.size)}</h3>
    <ul>
      for case in cases key (case.customer, case.email_id) {
        owner = played.runs[case.customer]
        trip = owner.trip(case.email_id) else continue
        <li>
          <button
            class="plain {outcome(trip).name}"
            on.click={player.open_email(case.customer, case.email_id)}
          >
            <b>{owner.customer.name}</b>
            <small class="muted">{date_text(trip.email.due)}</small>
            <small class="fate">{fate_text(trip)}</small>
          </button>
        </li>
      }
    </ul>
  </section>
}
