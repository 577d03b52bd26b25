// The coordinator's rulebook, which is saved in the browser, and the month that follows from it.
import storage
import ../month/people
import ../month/presets { Preset }
import ../reports/runs { play_all }
import ../rules/clauses { Clause }
import ../rules/rulebook { Rulebook }

live saved = storage.slot("rulebook", Preset.house.rulebook())

pub live book = @saved.value
pub live crowd = people.everyone()
pub live played = play_all(@book.clauses, @crowd)
pub live all_trips = @played.flat_map(run => run.trips)

fn amend(make_change: pure fn(edit Rulebook)) { @saved.change(make_change) }

pub fn put(clause: Clause) { amend(book => book.put(clause)) }

pub fn remove(id: Int) { amend(book => book.remove(id)) }

pub fn move(id: Int, before: Int?) { amend(book => book.move(id, before)) }
