// Everyone's month, played under the rulebook. Every result on the page comes from `runs`.
import ../month/people
import ../reports/runs { Tally, play_all, tally }
import ../rules/clauses { Clause }
import ./shelf

live crowd = people.everyone()

pub live runs = play_all(shelf.book.clauses, @crowd)
pub live trips = @runs.flat_map(run => run.trips)
pub live totals = tally(@trips)

// What the totals would be with this clause in the rulebook.
pub fn totals_with(clause: Clause) -> Tally {
  var trial = copy shelf.book
  trial.put(clause)
  tally(play_all(trial.clauses, @crowd).flat_map(run => run.trips))
}
