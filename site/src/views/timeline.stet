// A customer's month as a chart, with a lane for each campaign and a clock that plays across it.
import icons { Icon }
import ../reports/runs { Outcome, outcome }
import ../reports/wording { trip_text }
import ../rules/calendar { Hour, march, moment_text, month_days, month_hours, weekday }
import ../rules/campaigns { Campaign }
import ../rules/customers { Activity, Customer }
import ../rules/trips { Trip }
import ../state/player
import ./team_icons { CampaignName }

fn percent(hours: Int) -> F64 { F64(hours) * 100.0 / F64(month_hours) }

table activity_icon(activity: Activity) -> icons.Drawing {
  :purchase  => icons.receipt_text
  :visit     => icons.eye
  :complaint => icons.message_circle_warning
}

pub view Timeline() {
  <section class="timeline" aria-label="Timeline">
    <Controls/>
    <div class="chart">
      <Ruler/>
      <Deeds customer={player.watched.customer}/>
      for campaign in Campaign.all { <Lane campaign={campaign} key={player.customer}/> }
      <div class="overlay"><div class="future" style.left="{percent(player.now)}%"></div></div>
    </div>
  </section>
}

view Controls() {
  <div class="controls">
    <button class="primary play" on.click={player.play_or_pause()}>
      if player.is_playing {
        <Icon name={icons.pause}/>"Pause"
      } else {
        <Icon name={icons.play}/>"Play"
      }
    </button>
    <Jump
      label="Start of the month"
      icon={icons.skip_back}
      to={if player.now > 0 { 0 } else { none }}
    />
    <Jump label="Previous event" icon={icons.chevron_left} to={player.previous_moment}/>
    <Jump label="Next event" icon={icons.chevron_right} to={player.next_moment}/>
    <strong class="clock">{moment_text(player.now)}</strong>
    <ul class="legend">
      for kind in Outcome.all {
        <li class="{kind.name}"><span class="mark"></span>{kind.label}</li>
      }
    </ul>
  </div>
}

view Jump(label: Str, icon: icons.Drawing, to: Hour?) {
  <button
    class="icon ghost"
    aria-label={label}
    data-tip={label}
    disabled={to is none}
    on.click={player.seek(to else return)}
  >
    <Icon name={icon}/>
  </button>
}

// The slider lies over the dates, so that its thumb is the head of the clock's line.
view Ruler() {
  <div class="lane ruler">
    <span class="name">"March"</span>
    <div class="track">
      for day in 1..=month_days {
        <span class="day" aria-hidden="true">
          <small>{weekday(march(day, 0)).first_bytes(1)}</small>{day}
        </span>
      }
      <input
        type="range"
        aria-label="Hour of the month"
        aria-valuetext={moment_text(player.now)}
        min="0"
        max={month_hours}
        value={player.now}
        on.input={player.seek(value)}
      />
    </div>
  </div>
}

view Deeds(customer: Customer) {
  <div class="lane deeds">
    <span class="name">"What {customer.name.cut(' ').0} does"</span>
    <div class="track">
      for index, deed in customer.events key index {
        <Deed icon={activity_icon(deed.activity)} at={deed.at} words={deed.activity.past}/>
      }
      if customer.unsubscribed_at is some(at) {
        <Deed icon={icons.bell_off} at={at} words="unsubscribed"/>
      }
    </div>
  </div>
}

view Deed(icon: icons.Drawing, at: Hour, words: Str) {
  label = "{moment_text(at)}: {words}"

  <span
    class="deed"
    role="img"
    tabindex="0"
    aria-label={label}
    data-tip={label}
    style.left="{percent(at)}%"
  >
    <Icon name={icon}/>
  </span>
}

// Marks that are fewer hours apart than this would hide each other on a phone.
const close_hours = 12

type Level = upper | middle | lower

// Two marks that are close share the height of their lane. The month never brings three together.
fn level_in(lane: [Trip], trip: Trip) -> Level {
  neighbor = lane.first_where(
    other => other.email != trip.email and (other.ended_at() - trip.ended_at()).abs() < close_hours
  ) else return :middle
  if trip.email.id < neighbor.email.id { :upper } else { :lower }
}

view Lane(campaign: Campaign) {
  live trips = player.watched.trips.filter(trip => trip.email.campaign == campaign)

  <div class="lane">
    <span class="name"><CampaignName campaign={campaign}/></span>
    <div class="track">
      for trip in @trips key trip.email.id { <TripBar trip={trip} level={level_in(@trips, trip)}/> }
    </div>
  </div>
}

// The bar runs for as long as the email waited, and the mark at its end says what became of it.
view TripBar(trip: Trip, level: Level) {
  <button
    class="plain trip {outcome(trip).name} {level.name}"
    aria-label={trip_text(trip)}
    data-tip={trip_text(trip)}
    style.left="{percent(trip.email.due)}%"
    style.width="{percent(trip.ended_at() - trip.email.due)}%"
    on.click={player.open_email(player.customer, trip.email.id)}
  >
    <span class="mark"></span>
  </button>
}
