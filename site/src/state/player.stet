// Which report is showing, whose month is being watched, and how far its clock has got.
import ../month/schedule
import ../rules/calendar { Hour, month_hours }
import ./played

pub table Report | label: Str {
  inboxes        | "Inboxes"
  crowding       | "Crowding out"
  campaigns      | "Campaigns"
  customers      | "Customers"
}

pub var report = Report.inboxes
pub var customer: Size = 0
pub var now: Hour = schedule.busy_friday
pub var is_playing = false

// The customer and the id of the email whose story is being read.
pub var opened: (Size, Int)? = none

pub live watched = played.runs[@customer]
live moments = @watched.moments()
pub live previous_moment = @moments.last_where(hour => hour < @now)
pub live next_moment = @moments.first_where(hour => hour > @now)

pub fn show(chosen: Report) { (@report, @is_playing) = (chosen, false) }

pub fn watch(index: Size) { @customer = index }

pub fn seek(hour: Hour) { (@now, @is_playing) = (hour, false) }

pub fn go_to(index: Size, hour: Hour) {
  show(:inboxes)
  watch(index)
  seek(hour)
  close_email()
  Window.focus("watched")
}

pub fn open_email(owner: Size, email_id: Int) {
  (@opened, @is_playing) = ((owner, email_id), false)
}

pub fn close_email() { @opened = none }

pub fn play_or_pause() {
  if not @is_playing and @now == month_hours { @now = 0 }
  @is_playing = not @is_playing
}

// The clock slows down while anything is waiting, since that's when there's something to watch.
task keep_time {
  run while @is_playing

  while @now < month_hours {
    is_busy = @watched.trips.any(trip => trip.is_waiting_at(@now))
    await sleep(if is_busy { 80ms } else { 25ms })
    @now += 1
  }

  @is_playing = false
}
