// Tells why one email went when it did, or never went, from the hour that it was due.
import widgets/dialog
import ../reports/runs { Run, outcome }
import ../reports/wording { clause_text, fate_text, obstacle_text, rival_text }
import ../rules/calendar { Hour, moment_text, span_text }
import ../rules/trips { Trip }
import ../state/played
import ../state/player
import ./team_icons { CampaignName }

pub view StoryDialog() {
  (customer, email_id) = player.opened else return
  owner = played.runs[customer]
  trip = owner.trip(email_id) else return
  closing = rival_text(owner, trip)

  <dialog.Dialog aria-label="What happened to this email" on.close={player.close_email()}>
    <div class="story">
      <p class="muted">
        <CampaignName campaign={trip.email.campaign}/><span>"to {owner.customer.name}"</span>
      </p>
      <h2>{trip.email.subject}</h2>
      <Steps owner={owner} trip={trip}/>
      if closing is some(sentence) { <p class="closing">{sentence}</p> }
      <footer class="row">
        <button on.click={player.go_to(customer, trip.email.due)}>"Go to when it was due"</button>
        <button class="primary end" autofocus on.click={player.close_email()}>"Close"</button>
      </footer>
    </div>
  </dialog.Dialog>
}

view Steps(owner: Run, trip: Trip) {
  <ol>
    <Step at={trip.email.due} title="{trip.email.campaign.team.label} wanted it sent">
      "Its offer ran until {moment_text(trip.email.expires)}"
    </Step>
    for hold in trip.holds key hold.from {
      <Step
        at={hold.from}
        title="Held {span_text(hold.hours)} by {obstacle_text(owner, hold.obstacle)}"
      >
        <Quote owner={owner} clause_id={hold.obstacle.clause_id()}/>
      </Step>
    }
    <Step class="{outcome(trip).name}" at={trip.ended_at()} title={ending(outcome(trip))}>
      {fate_text(trip)}
      if trip.fate is :dropped(_, :canceled(id, _)) { ": "<Quote owner={owner} clause_id={id}/> }
    </Step>
  </ol>
}

table ending(kind: runs.Outcome) -> Str {
  :on_time => "Sent"
  :late    => "Checked again, and sent"
  :lost    => "Dropped"
}

view Step(at: Hour, title: Str, children: view(), ...li) {
  <li ...>
    <small class="when">{moment_text(at)}</small><b>{title}</b><small class="why">children()</small>
  </li>
}

view Quote(owner: Run, clause_id: Int) {
  if owner.clause(clause_id) is some(clause) { <q>{clause_text(clause)}</q> }
}
