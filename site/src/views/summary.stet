// The month's totals for all of the customers.
import ../reports/runs { Outcome, Tally }
import ../rules/calendar { month_hours }
import ../rules/inbox
import ../state/desk
import ../state/played

pub view Summary() {
  live busiest = played.runs.map(run => run.busiest_week()).max() else 0
  live receipts = played.runs.sum(
    run => inbox.messages(run.customer, run.trips, month_hours)
      .count(message => message.content == :receipt)
  )

  <section class="summary" aria-label="The whole month">
    <p>
      "In March, a garden shop's teams want to send "
      <b>"{played.totals.wanted().with_commas()} emails"</b>
      " to {played.runs.size} customers. Under these clauses, the most that anyone gets is "
      <b>"{@busiest} in a week"</b>". All {@receipts} receipts go at once."
    </p>
    <Figures counts={played.totals} before={desk.totals_before}/>
  </section>
}

// Shows the three outcomes, and how far each has moved from `before`.
pub view Figures(counts: Tally, before: Tally?) {
  <div class="figures">
    <dl>
      for kind in Outcome.all {
        change = counts.count(kind) - (before else counts).count(kind)
        <div class="{kind.name}">
          <dt>{kind.label}</dt>
          <dd>
            <span class="count">{counts.count(kind).with_commas()}</span>
            if change != 0 { " "<small class="change">{signed(change)}</small> }
          </dd>
        </div>
      }
    </dl>
    <ShareBar counts={counts}/>
  </div>
}

fn signed(change: Int) -> Text {
  if change > 0 { "+{change.with_commas()}" } else { "−{change.abs().with_commas()}" }
}

pub view ShareBar(counts: Tally) {
  <div class="shares" aria-hidden="true">
    for kind in Outcome.all {
      if counts.count(kind) > 0 {
        <span class="{kind.name}" style.flex-grow="{counts.count(kind)}"></span>
      }
    }
  </div>
}
