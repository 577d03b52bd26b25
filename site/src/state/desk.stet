// The coordinator's rulebook, and the month that follows from it.
import ../month/people
import ../month/presets { Preset }
import ../reports/runs { play_all }

pub live rulebook = Preset.house.rulebook()
pub live crowd = people.everyone()
pub live played = play_all(@rulebook.clauses, @crowd)
