// Makes the coordinator's changes to the rulebook, and remembers them for Undo.
import extra/undo
import ../month/presets { Preset }
import ../reports/runs { Tally }
import ../rules/clauses { Clause }
import ../rules/rulebook { Rulebook }
import ./played
import ./shelf

type Change =
  | put(Clause)
  | remove(id: Int)
  | move(id: Int, before: Int?)
  | start_from(Preset)
  | undo
  | redo

var history = undo.History<Rulebook>.new()

// The totals as they were before the latest change, which show what that change did.
pub var totals_before: Tally? = none

// Whether the latest change was refused, because it was meant for clauses that had since changed.
pub var was_refused = false

pub live can_undo = @history.can_undo()
pub live can_redo = @history.can_redo()

pub fn put(clause: Clause) { make(:put(clause)) }

pub fn remove(id: Int) { make(:remove(id)) }

pub fn move(id: Int, before: Int?) { make(:move(id, before)) }

pub fn start_from(preset: Preset) { make(:start_from(preset)) }

pub fn undo_change() { make(:undo) }

pub fn redo_change() { make(:redo) }

// Every change is made and saved here.
fn make(change: Change) {
  if not may_change() { return }
  var next = copy shelf.book
  match change {
    :put(clause) => @history.change(edit next, book => book.put(clause))
    :remove(id) => @history.change(edit next, book => book.remove(id))
    :move(id, before) => @history.change(edit next, book => book.move(id, before))
    :start_from(preset) => @history.change(edit next, book => book = preset.rulebook())
    :undo => @history.undo(edit next)
    :redo => @history.redo(edit next)
  }

  // A preset replaces unreadable text even if it's the house rules, which were standing in for it.
  is_different = next != shelf.book
  replaces_unreadable = change is :start_from(_) and shelf.is_unreadable
  if is_different { @totals_before = played.totals }
  if is_different or replaces_unreadable { shelf.save(next) }
}

// A change is meant for the clauses on the screen, and an id may stand for another in newer ones.
fn may_change() -> Bool {
  shown = copy shelf.book
  shelf.catch_up()
  @was_refused = shelf.book != shown
  not @was_refused
}

// Whether the saved clauses are a preset's, and so can always be had again.
pub fn is_ready_made() -> Bool {
  shelf.catch_up()
  Preset.all.any(preset => preset.rulebook() == shelf.book)
}

// After another tab has changed the rulebook, an undo here would erase its work.
pub fn forget_history() {
  @history.clear()
  @totals_before = none
}
