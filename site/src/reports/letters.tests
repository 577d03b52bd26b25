// Looks up what became of emails in the page's own month.
import ../month/people
import ../rules/calendar { Hour }
import ../rules/campaigns { Campaign }
import ../rules/clauses { Clause }
import ../rules/trips { Fate, Trip }
import ./runs { Run, play_all }
import ./wording { obstacle_text, rival_text }

pub data Letter { fate: Fate, holds: List<(Hour, Int, Text)>, closing: Text? }

pub fn look_up(clauses: [Clause], name: Str, campaign: Campaign, due: Hour) -> (Run, Trip) {
  run = play_all(clauses, people.everyone().filter(customer => customer.name == name))[0]
  trip = run.trips.first_where(it => it.email.campaign == campaign and it.email.due == due)
    else panic("there's no such email")
  (run, trip)
}

pub fn letter(clauses: [Clause], name: Str, campaign: Campaign, due: Hour) -> Letter {
  (run, trip) = look_up(clauses, name, campaign, due)
  Letter {
    fate: trip.fate,
    holds: trip.holds.map(hold => (hold.from, hold.hours, obstacle_text(run, hold.obstacle))),
    closing: rival_text(run, trip),
  }
}

pub fn all_trips(clauses: [Clause]) -> List<Trip> {
  play_all(clauses, people.everyone()).flat_map(run => run.trips)
}
