// The coordinator's rulebook, which is saved in the browser, and the month that follows from it.
import storage
import extra/undo
import ../month/people
import ../month/presets { Preset }
import ../reports/runs { Tally, play_all, tally }
import ../rules/clauses { Clause }
import ../rules/rulebook { Rulebook }

// This area outlasts a crash. A slot doesn't save the value that it already shows, so its default
// is none, which differs from every rulebook.
live saved = storage.slot<Rulebook?>(
  "rulebook",
  none,
  area: :unsent,
  shows_notice: false,
  on.outside_change: forget_history(),
)

// What older versions of the page saved stands in until there's something in `saved`. It's never
// copied there as the page opens, since that could replace later clauses that a crash has hidden.
live inherited = storage.slot(
  "rulebook",
  Preset.house.rulebook(),
  on.outside_change: if @is_inherited { forget_history() },
)

live is_inherited = @saved.value is none and not @saved.is_unreadable

var history = undo.History<Rulebook>.new()

// The totals as they were before the latest change, which show what that change did.
pub var totals_before: Tally? = none

// Whether the latest change was refused, because it was meant for clauses that had since changed.
pub var was_refused = false

pub live book = if @is_inherited {
  @inherited.value
} else {
  @saved.value else Preset.house.rulebook()
}

pub live is_unreadable = if @is_inherited { @inherited.is_unreadable } else { @saved.is_unreadable }
pub live is_unsaved = @saved.has_failed
pub live can_undo = @history.can_undo()
pub live can_redo = @history.can_redo()

pub live crowd = people.everyone()
pub live played = play_all(@book.clauses, @crowd)
pub live all_trips = @played.flat_map(run => run.trips)
pub live totals = tally(@all_trips)

// What the totals would be with this clause in the rulebook.
pub fn totals_with(clause: Clause) -> Tally {
  var trial = copy @book
  trial.put(clause)
  tally(play_all(trial.clauses, @crowd).flat_map(run => run.trips))
}

pub fn put(clause: Clause) { amend(book => book.put(clause)) }

pub fn remove(id: Int) { amend(book => book.remove(id)) }

pub fn move(id: Int, before: Int?) { amend(book => book.move(id, before)) }

// Whether the saved clauses are a preset's, and so can always be had again.
pub fn is_ready_made() -> Bool {
  catch_up()
  Preset.all.any(preset => preset.rulebook() == @book)
}

pub fn start_from(preset: Preset) {
  amend(book => book = preset.rulebook())

  // The house rules are no change from those that stand in for unreadable text, but replace it too.
  if @is_unreadable and not @was_refused { @saved.set(preset.rulebook()) }
}

pub fn undo_change() {
  if not may_change() { return }
  var next = copy @book
  if @history.undo(edit next) { adopt(next) }
}

pub fn redo_change() {
  if not may_change() { return }
  var next = copy @book
  if @history.redo(edit next) { adopt(next) }
}

// A tab that was frozen, or in the back/forward cache, hasn't heard what other tabs have saved.
pub fn catch_up() {
  @saved.read_again()
  @inherited.read_again()
}

// A change is meant for the clauses on the screen, and an id may stand for another in newer ones.
fn may_change() -> Bool {
  shown = copy @book
  catch_up()
  @was_refused = @book != shown
  not @was_refused
}

fn amend(make_change: fn(edit Rulebook)) {
  if not may_change() { return }
  var next = copy @book
  make_change(edit next)
  if next == @book { return }
  @history.record(@book)
  adopt(next)
}

fn adopt(take next: Rulebook) {
  @totals_before = @totals
  @saved.set(next)
}

// After another tab has changed the rulebook, an undo here would erase its work.
fn forget_history() {
  @history.clear()
  @totals_before = none
}
