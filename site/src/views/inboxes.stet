// One customer's month, with the controls that choose whose it is.
import avatar
import ../month/people
import ../state/player
import ./timeline { Timeline }
import ./trays { Trays }

pub view Inboxes() {
  <div class="stack">
    <div class="who"><Portrait/><Cast/></div>
    <Timeline/>
    <Trays/>
  </div>
}

view Portrait() {
  customer = player.watched.customer

  <div class="portrait">
    <avatar.Avatar name={customer.name}/>
    <div>
      <h2 id="watched" tabindex="-1">
        {customer.name}" "<span class="badge">{customer.segment.label}</span>
      </h2>
      if people.cast.get(player.customer) is some(person) { <p class="muted">{person.story}</p> }
    </div>
  </div>
}

view Cast() {
  <div class="segmented" role="group" aria-label="Customer">
    for index, person in people.cast key index {
      <button
        aria-pressed={index == player.customer}
        data-tip={person.story}
        on.click={player.watch(index)}
      >
        {person.name.cut(' ').0}
      </button>
    }
    <button aria-pressed={player.customer >= people.cast.size} on.click={player.show(:customers)}>
      "More…"
    </button>
  </div>
}
