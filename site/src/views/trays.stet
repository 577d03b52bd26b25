// Where each of a customer's emails is at the hour on the clock: waiting, delivered or dropped.
import ../reports/runs { outcome }
import ../reports/wording { fate_text, obstacle_text }
import ../rules/calendar { Hour, moment_text, span_text }
import ../rules/inbox { Message }
import ../rules/trips { Trip }
import ../state/player
import ./team_icons { ReceiptIcon, TeamIcon }

pub view Trays() {
  live waiting = player.watched.trips.filter(trip => trip.is_waiting_at(player.now))
  live messages = inbox.messages(player.watched.customer, player.watched.trips, player.now)
  live dropped = player.watched.trips
    .filter(trip => outcome(trip) == :lost and trip.ended_at() <= player.now)
    .sorted_by(trip => -trip.ended_at())

  <div class="trays">
    <Tray
      id="waiting"
      title="Waiting"
      count={@waiting.size}
      empty="Nothing is waiting at this hour."
    >
      for trip in @waiting key trip.email.id { <Waiting trip={trip}/> }
    </Tray>
    <Tray id="inbox" title="Inbox" count={@messages.size} empty="Nothing has arrived yet.">
      // Counting from the oldest keeps a message's key the same as new ones arrive.
      for index, message in @messages key @messages.size - index { <Delivered message={message}/> }
    </Tray>
    <Tray
      id="dropped"
      title="Never sent"
      count={@dropped.size}
      empty="Nothing has been dropped so far."
    >
      for trip in @dropped key trip.email.id {
        <Letter trip={trip} at={trip.ended_at()}>
          <span class="note lost">{fate_text(trip)}</span>
        </Letter>
      }
    </Tray>
  </div>
}

view Tray(title: Str, count: Int, empty: Str, children: view(), ...section) {
  <section class="tray" aria-label={title} ...>
    <h3>{title}" "<span class="badge">{count}</span></h3>
    if count == 0 { <p class="muted">{empty}</p> } else { <ul>children()</ul> }
  </section>
}

view Waiting(trip: Trip) {
  <Letter trip={trip} at={trip.email.due}>
    if trip.holds.last_where(hold => hold.from <= player.now) is some(hold) {
      <span class="note late">"Held by {obstacle_text(player.watched, hold.obstacle)}"</span>
    }
    <small class="deadline">"Offer ends in {span_text(trip.email.expires - player.now)}"</small>
  </Letter>
}

view Delivered(message: Message) {
  match message.content {
    :receipt => <li class="letter">
      <ReceiptIcon/>
      <Heading sender="Receipt" subject="Thank you for your order" at={message.at}/>
      <span class="note on_time">"Never held"</span>
    </li>
    :marketing(email) => if player.watched.trip(email.id) is some(trip) {
      <Letter trip={trip} at={message.at}>
        <span class="note {outcome(trip).name}">{fate_text(trip)}</span>
      </Letter>
    }
  }
}

view Letter(trip: Trip, at: Hour, children: view()) {
  <li>
    <button class="plain letter" on.click={player.open_email(player.customer, trip.email.id)}>
      <TeamIcon team={trip.email.campaign.team}/>
      <Heading sender={trip.email.campaign.label} subject={trip.email.subject} at={at}/>
      children()
    </button>
  </li>
}

view Heading(sender: Str, subject: Str, at: Hour) {
  <span class="heading"><b>{sender}</b><small class="when">{moment_text(at)}</small></span>
  <span class="subject">{subject}</span>
}
