// One customer's month, with the controls that choose whose it is.
import avatar
import ../month/people
import ../rules/calendar { month_hours, moment_text }
import ../state/player
import ./trays { Trays }

pub view Inboxes() {
  <div class="stack">
    <div class="who"><Portrait/><Cast/></div>
    <input
      type="range"
      aria-label="Hour of the month"
      aria-valuetext={moment_text(player.now)}
      min="0"
      max={month_hours}
      value={player.now}
      on.input={player.seek(value)}
    />
    <Trays/>
  </div>
}

view Portrait() {
  customer = player.run.customer

  <div class="portrait">
    <avatar.Avatar name={customer.name}/>
    <div>
      <h2>{customer.name}" "<span class="badge">{customer.segment.label}</span></h2>
      if people.cast.get(player.customer) is some(person) { <p class="muted">{person.story}</p> }
    </div>
  </div>
}

view Cast() {
  <div class="segmented" role="group" aria-label="Customer">
    for index, person in people.cast key index {
      <button
        aria-pressed={index == player.customer}
        data-tip={person.story}
        on.click={player.watch(index)}
      >
        {person.name.cut(' ').0}
      </button>
    }
  </div>
}
